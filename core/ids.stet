// The ids that callers keep for types and fields. No other code packs one or takes one apart.
//
// An id means the same after any undo, and an index, which is a place in the tables, doesn't. So
// nothing that's only an index is called an id.
//
// After an undo, a new declaration takes an undone one's place in the tables. So an id has that
// index in its low half, and the generation that it was declared in above that. An undo that
// follows a declaration begins a new generation, so no two declarations ever get the same id.
//
// An id from another heap can name the wrong thing, but can't get a pointer past the declared
// types.

part of schema

pub type TypeId = distinct u64
pub type PointerField = distinct u64
pub type NumberField = distinct u64
pub type WeakPointerField = distinct u64

// The id of a field of any kind. Each kind has its own table, and so its own indexes.
pub type FieldId = number(NumberField) | pointer(PointerField) | weak_pointer(WeakPointerField)

const index_count = 1 << 32

inline fn pack(index: u32, generation: u32) -> u64 {
  claim index_in(result) == index and generation_in(result) == generation

  u64(generation) * index_count + index
}

inline fn index_in(id: u64) -> u32 { u32(id % index_count) }
inline fn generation_in(id: u64) -> u32 { u32(id / index_count) }

pub inline fn type_id(index: TypeIndex, generation: u32) -> TypeId {
  TypeId(pack(u32(index), generation))
}

pub inline fn type_index(id: TypeId) -> TypeIndex { TypeIndex(index_in(u64(id))) }

inline fn FieldId.packed(self) -> u64 {
  match self {
    :number(id) => u64(id)
    :pointer(id) => u64(id)
    :weak_pointer(id) => u64(id)
  }
}

pub inline fn FieldId.index(self) -> u32 { index_in(@packed()) }
pub inline fn FieldId.generation(self) -> u32 { generation_in(@packed()) }

// The id that the next field of this kind gets.
fn Schema.next_field_id(self, content: Content) -> FieldId {
  match content {
    :number => :number(NumberField(pack(u32(@number_fields.size), @generation)))
    :pointer(_) => :pointer(PointerField(pack(u32(@pointer_fields.size), @generation)))
    :weak_pointer(_) => :weak_pointer(WeakPointerField(pack(u32(@weak_fields.size), @generation)))
  }
}

pub inline fn Schema.has_type(self, id: TypeId) -> Bool {
  @layouts.get(index_in(u64(id))) is some(layout) and layout.generation == generation_in(u64(id))
}

pub inline fn Schema.index_of(self, id: TypeId) -> TypeIndex? {
  if @has_type(id) { type_index(id) } else { none }
}

pub fn Schema.id_at(self, index: TypeIndex) -> TypeId {
  claim @has_type(result) and type_index(result) == index

  type_id(index, @layout(index).generation)
}

pub fn Schema.ids_at(self, indexes: [TypeIndex]) -> List<TypeId> {
  claim @has_types(result) and type_indexes(result) == indexes

  indexes.map(index => @id_at(index))
}

// Makes a saved schema ready for use, in a heap that has declared this many types by now.
pub fn Schema.resume(edit self, declared_count: Size) {
  @declared_count = max(@declared_count, declared_count)
  @generation = u32(@declared_count)
}
