// What an id stands for, in the terms that the claims use. Each is none for an id that's refused.

part of schema

pub spec fn Schema.layout_of(self, id: TypeId) -> Layout? {
  if @has_type(id) { @layouts.get(Int(type_index(id))) } else { none }
}

pub spec fn Schema.number_slot(self, field: NumberField) -> NumberSlot? {
  slot = try @number_fields.get(index_in(u64(field)))
  if @is_generation_of(slot.owner, u64(field)) { slot } else { none }
}

pub spec fn Schema.pointer_slot(self, field: PointerField) -> PointerSlot? {
  slot = try @pointer_fields.get(index_in(u64(field)))
  if @is_generation_of(slot.owner, u64(field)) { slot } else { none }
}

pub spec fn Schema.weak_slot(self, field: WeakPointerField) -> PointerSlot? {
  slot = try @weak_fields.get(index_in(u64(field)))
  if @is_generation_of(slot.owner, u64(field)) { slot } else { none }
}

spec fn Schema.is_generation_of(self, owner: TypeIndex, id: u64) -> Bool {
  @layouts.get(Int(owner))?.generation == generation_in(id)
}

pub spec fn Schema.has_types(self, ids: [TypeId]) -> Bool {
  every id in ids { @has_type(id) }
}

pub spec fn type_indexes(ids: [TypeId]) -> [TypeIndex] { ids.map(id => type_index(id)) }

// The two differ at most in the ids that they have yet to give out.
pub spec fn Schema.has_declarations_of(self, other: Schema) -> Bool {
  identical(@layouts, other.layouts)
    and identical(@indexes, other.indexes)
    and @pointer_fields == other.pointer_fields
    and @number_fields == other.number_fields
    and @weak_fields == other.weak_fields
}

// So the generation that an undo would begin is later than every type's.
pub spec fn Schema.counts_declarations(self) -> Bool {
  @layouts.size <= @declared_count
    and @generation <= @declared_count
    and every layout in @layouts { layout.generation < @declared_count }
}

// Each new type is of this generation, and each new field belongs to a new type.
spec fn Schema.adds_in_generation(self, before: Schema) -> Bool {
  first = before.layouts.size
  (every index in first..@layouts.size { @layouts[index].generation == @generation })
    and (every index in before.number_fields.size..@number_fields.size {
      Int(@number_fields[index].owner) >= first
    })
    and (every index in before.pointer_fields.size..@pointer_fields.size {
      Int(@pointer_fields[index].owner) >= first
    })
    and every index in before.weak_fields.size..@weak_fields.size {
      Int(@weak_fields[index].owner) >= first
    }
}

// No later declaration can get this id.
spec fn Schema.is_past(self, id: u64) -> Bool { generation_in(id) < @generation }

// Each id that stood for something stands for the same, and each past one that didn't still
// doesn't.
pub spec fn Schema.keeps_ids_of(self, before: Schema) -> Bool {
  @generation == before.generation and every id: u64 {
    (declared, number) = (TypeId(id), NumberField(id))
    (pointer, weak) = (PointerField(id), WeakPointerField(id))
    (if @is_past(id) or before.has_type(declared) {
      identical(@layout_of(declared), before.layout_of(declared))
    })
      and (if @is_past(id) or before.number_slot(number) is not none {
        @number_slot(number) == before.number_slot(number)
      })
      and (if @is_past(id) or before.pointer_slot(pointer) is not none {
        @pointer_slot(pointer) == before.pointer_slot(pointer)
      })
      and if @is_past(id) or before.weak_slot(weak) is not none {
        @weak_slot(weak) == before.weak_slot(weak)
      }
  }
}

// Each id that the other schema has, or that's past there, is past here.
pub spec fn Schema.comes_after(self, other: Schema) -> Bool {
  other.generation <= @generation
    and every layout in other.layouts { layout.generation < @generation }
}
