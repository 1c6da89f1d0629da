// Saving a heap's state, and going back to it.

part of partitions

// What a heap held at one moment. It never changes, so its copies share their memory.
pub type SavedHeap { state: Frozen<SavedState> }

type SavedState {
  id: HeapId,
  rules: Access,
  regions: List<Region>,
  ledger: HeapLedger,
  memory: SavedSpace,
  roots: SavedRoots,
  original: ProofOnly<ObjectHeap>,
}
  claim identical((@id, @rules, @regions), (@original.id, @original.rules, @original.regions))
  claim identical(@ledger, @original.ledger)
  claim identical(@memory.original, @original.memory)
    and identical(@roots.original, @original.roots)

// This copies the types and the pages that are in use.
pub fn ObjectHeap.save(self) -> SavedHeap {
  claim identical(result.state.original, self)

  state = SavedState {
    id: @id,
    rules: @rules,
    regions: @regions,
    ledger: @ledger,
    memory: @memory.save(),
    roots: @roots.save(@memory.used_runs()),
    original: proof_only(self),
  }

  SavedHeap { state: Frozen.of(state) }
}

// Goes back to one of this heap's saved states, which can be used again. Its objects, types and
// fields work, and all the others are refused.
pub fn ObjectHeap.restore(edit self, saved: SavedHeap) fails Misuse {
  claim succeeds == (saved.state.id == @id)
  claim if succeeds { @has_state_of(saved.state.original) } else { identical(self, old self) }
  spec original = saved.state.original
  spec all_declared = max((old @ledger.types).declared_count, original.ledger.types.declared_count)
  claim if succeeds {
    @ledger.types.comes_after(old @ledger.types) and @ledger.types.declared_count == all_declared
  }

  claim every at: Int {
    every stored: Ref? {
      if succeeds and original.has_weak_pointer(at) and original.remembers(at, stored) {
        @remembers(at, stored)
      }
    }
  }

  if saved.state.id != @id { fail :wrong_heap }

  // Only the epoch and the count of declarations don't go back. So nothing new can have the
  // reference or the id of something that's being undone.
  (undone_epoch, declared_count) = (@memory.ledger.epoch, @ledger.types.declared_count)
  self = saved.state.expand()
  @ledger.types.resume(declared_count)
  begin_epoch_after(undone_epoch, edit @regions, edit @memory)
}

// It has the id of the heap that was saved, so at most one of the two may ever allocate again.
fn SavedState.expand(self) -> ObjectHeap {
  claim identical(result, ObjectHeap { ..@original, memory: result.memory })
  claim result.memory.is_copy_of(@original.memory)

  (memory, roots) = (@memory.expand(), @roots.expand())
  proof snapshot.objects_stay_sound(@original.snapshot(), Snapshot {
    types: @ledger.types,
    memory,
    roots,
  })

  ObjectHeap {
    id: @id,
    rules: @rules,
    regions: @regions,
    ledger: @ledger,
    memory,
    roots,
    holds: proof_only(@original.holds),
  }
}
