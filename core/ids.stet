// The ids that callers keep for types and fields.
//
// After an undo, a new declaration takes an undone one's place in the tables. So an id has that
// index in its low half, and the generation that it was declared in above that. An undo that
// follows a declaration begins a new generation, so no two declarations ever get the same id.
//
// An id from another heap can name the wrong thing, but can't get a pointer past the declared
// types.

part of schema

pub type TypeId = distinct u64
pub type PointerField = distinct u64
pub type NumberField = distinct u64
pub type WeakPointerField = distinct u64

const index_count = 1 << 32

pub inline fn id_for(index: u32, generation: u32) -> u64 {
  claim index_in(result) == index and generation_in(result) == generation

  u64(generation) * index_count + index
}

pub inline fn index_in(id: u64) -> u32 { u32(id % index_count) }
pub inline fn generation_in(id: u64) -> u32 { u32(id / index_count) }

pub inline fn type_index(id: TypeId) -> TypeIndex { TypeIndex(index_in(u64(id))) }

pub inline fn Schema.has_type(self, id: TypeId) -> Bool {
  @layouts.get(index_in(u64(id))) is some(layout) and layout.generation == generation_in(u64(id))
}

pub inline fn Schema.index_of(self, id: TypeId) -> TypeIndex? {
  if @has_type(id) { type_index(id) } else { none }
}

pub fn Schema.id_at(self, index: TypeIndex) -> TypeId {
  claim @has_type(result) and type_index(result) == index

  TypeId(id_for(u32(index), @layout(index).generation))
}

pub fn Schema.ids_at(self, indexes: [TypeIndex]) -> List<TypeId> {
  claim @has_types(result) and type_indexes(result) == indexes

  indexes.map(index => @id_at(index))
}

// Makes a saved schema ready for use, in a heap that has declared this many types by now.
pub fn Schema.resume(edit self, declared_count: Size) {
  @declared_count = max(@declared_count, declared_count)
  @generation = u32(@declared_count)
}
