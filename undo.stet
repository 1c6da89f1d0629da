// Saving a heap's state, and going back to it.

part of partitions

// What a heap held at one moment. It never changes, so its copies share their memory.
pub type SavedHeap { heap: Frozen<ObjectHeap> }

// This copies the whole heap.
pub fn ObjectHeap.save(self) -> SavedHeap {
  claim identical(result.heap.value, self)

  SavedHeap { heap: Frozen.of(@duplicate()) }
}

// Goes back to one of this heap's saved states, which can be used again. Its objects, types and
// fields work, and all the others are refused.
pub fn ObjectHeap.restore(edit self, saved: SavedHeap) fails Misuse {
  claim succeeds == (saved.heap.id == @id)
  claim if succeeds { @has_state_of(saved.heap.value) } else { identical(self, old self) }
  claim if succeeds { @types.comes_after(old @types) }
  claim every at: Int {
    every stored: Ref? {
      if succeeds and saved.heap.value.remembers(at, stored) { @remembers(at, stored) }
    }
  }

  if saved.heap.id != @id { fail :wrong_heap }

  // Only the counts of collections and of declarations don't go back. So nothing new can have the
  // reference or the id of something that's being undone.
  (counted, declared_count) = (@memory.collection_count, @types.declared_count)
  self = saved.heap.value.duplicate()
  @types.resume(declared_count)
  count_collection(edit @regions, edit @memory, counted)
}

// The two have the same id, so at most one of them may ever allocate again.
fn ObjectHeap.duplicate(self) -> ObjectHeap {
  claim identical(result, self)

  ObjectHeap {
    id: @id,
    options: @options,
    types: @types,
    rules: @rules,
    order: @order,
    chooser: @chooser,
    memory: @memory,
    roots: @roots,
    regions: @regions,
    census: @census,
    last_choice_at: @last_choice_at,
    holds: @holds,
  }
}
