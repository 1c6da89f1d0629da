// What the heap holds at one moment: its objects, their pointers, and what the roots lead to. Only
// the claims use this. It goes by the declared layouts, and knows nothing of ranks or partitions.

part proofs/snapshot

import ./roots { Roots }
import ./schema { Schema, TypeIndex }
import ./space { Space, null }

pub spec data Snapshot { types: Schema, memory: Space, roots: Roots }

pub spec fn Snapshot.length(self, address: Int) -> Int {
  layout = @types.layouts.get(@memory.type_at(address)) else return 0
  if layout.items is :absent { 0 } else { @memory.value(address + layout.fixed_words) }
}

// Where an object's items begin, or else where it ends.
pub spec fn Snapshot.first_item(self, address: Int) -> Int {
  layout = @types.layouts.get(@memory.type_at(address)) else return address
  address + layout.fixed_words + Int(layout.items is not :absent)
}

// Where an item begins.
pub spec fn Snapshot.item(self, address: Int, index: Int) -> Int {
  is_weak = @types.layouts.get(@memory.type_at(address))?.items is some(:weak_pointers(_))
  @first_item(address) + if is_weak { 2 * index } else { index }
}

pub spec fn Snapshot.end(self, address: Int) -> Int { @item(address, @length(address)) }

// All of its fields and items are 0, which is also an empty pointer.
pub spec fn Snapshot.is_blank(self, address: Int) -> Bool {
  layout = @types.layouts.get(@memory.type_at(address)) else return false
  every at in address + 1..@end(address) {
    at == address + layout.fixed_words or @memory.value(at) == 0
  }
}

// The declared type of the word at `at`, if that's one of this object's ordinary pointers.
pub spec fn Snapshot.declared(self, address: Int, at: Int) -> TypeIndex? {
  layout = try @types.layouts.get(@memory.type_at(address))
  is_inside = @memory.is_object(address) and address < at < @end(address)
  if is_inside { layout.target_at(at - address) } else { none }
}

// One of this object's weak pointers begins at `at`.
pub spec fn Snapshot.is_weak(self, address: Int, at: Int) -> Bool {
  layout = @types.layouts.get(@memory.type_at(address)) else return false
  first = @first_item(address)
  is_item = first <= at < @end(address) and (at - first) % 2 == 0
  @memory.is_object(address)
    and ((layout.items is :weak_pointers(_) and is_item) or any slot in @types.weak_fields {
      schema.is_in(layout.lineage, Int(slot.owner)) and at == address + slot.offset
    })
}

// An object fits its slot, and each of its ordinary pointers is empty or leads to an object of a
// type that's allowed there. That's true of garbage too.
pub spec fn Snapshot.is_sound_object(self, address: Int) -> Bool {
  @memory.type_at(address) < @types.layouts.size
    and @length(address) >= 0
    and @end(address) <= address + @memory.slot_words(address)
    and every at: Int {
      if @declared(address, at) is some(declared) { @allows(declared, @memory.value(at)) }
    }
}

pub spec fn Snapshot.allows(self, declared: TypeIndex, target: Int) -> Bool {
  target == null
    or (@memory.is_object(target) and @types.is_a(@memory.type_at(target), Int(declared)))
}

pub spec fn Snapshot.is_sound(self) -> Bool {
  every address: Int {
    if @memory.is_object(address) { @is_sound_object(address) } else { @roots.count(address) == 0 }
  }
}

// The word is one of the object's fields or items, and the value suits it.
pub spec fn Snapshot.can_store(self, address: Int, at: Int, value: Int) -> Bool {
  layout = @types.layouts.get(@memory.type_at(address)) else return false
  @memory.is_object(address)
    and address < at < @end(address)
    and at != address + layout.fixed_words
    and if @declared(address, at) is some(declared) { @allows(declared, value) } else { true }
}

pub spec fn Snapshot.points_to(self, from: Int, to: Int) -> Bool {
  to != null and any at: Int { @declared(from, at) is not none and @memory.value(at) == to }
}

// A held object leads here by at most this many pointers, through objects of any type.
pub spec fn Snapshot.is_within(self, steps: Int, address: Int) -> Bool {
  decreases max(steps, 0)

  @roots.count(address) > 0
    or (steps > 0 and any from: Int { @is_within(steps - 1, from) and @points_to(from, address) })
}

pub spec data Steps { count: Int }

pub spec fn Snapshot.is_reachable(self, address: Int) -> Bool {
  opaque
  any steps: Steps { steps.count >= 0 and @is_within(steps.count, address) }
}
