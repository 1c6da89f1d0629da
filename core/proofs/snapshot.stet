// Lemmas on what a change to the heap leaves alone, and on what is reachable.

part of snapshot

pub proof fn objects_stay_sound(before: Snapshot, after: Snapshot) {
  require before.is_sound()
  require before.memory.is_part_of(after.memory) and after.types.extends(before.types)
  claim every address: Int {
    if before.memory.is_object(address) { after.is_sound_object(address) }
  }
}

pub proof fn root_is_reachable(heap: Snapshot, address: Int) {
  require heap.roots.count(address) > 0
  claim heap.is_reachable(address)
}

pub proof fn target_is_reachable(heap: Snapshot, from: Int, to: Int) {
  require 0 <= from <= 1 << 56
  claim if heap.is_reachable(from) and heap.points_to(from, to) { heap.is_reachable(to) }

  prove every steps: Steps {
    if steps.count >= 0 and heap.is_within(steps.count, from) and heap.points_to(from, to) {
      heap.is_reachable(to)
    }
  } by {
    reachable_by(heap, Steps { count: steps.count + 1 }, to)
  }
}

proof fn reachable_by(heap: Snapshot, steps: Steps, address: Int) {
  require steps.count >= 0 and heap.is_within(steps.count, address)
  claim heap.is_reachable(address)
}

// Only holds on these types have been released, and no pointer can lead from them to another type.
spec fn Snapshot.releases_among(self, before: Snapshot, indexes: [TypeIndex]) -> Bool {
  identical(@types, before.types)
    and identical(@memory, before.memory)
    and @types.has_no_way_out(indexes)
    and every root: Int {
      @roots.count(root) == before.roots.count(root) or schema.is_in(indexes, @memory.type_at(root))
    }
}

pub proof fn others_stay_reachable(before: Snapshot, after: Snapshot, indexes: [TypeIndex]) {
  require before.is_sound() and after.releases_among(before, indexes)
  claim every address: Int {
    if before.is_reachable(address) {
      after.is_reachable(address) or schema.is_in(indexes, after.memory.type_at(address))
    }
  }

  prove every address: Int {
    every steps: Steps {
      if before.is_within(steps.count, address) {
        after.is_within(steps.count, address)
          or schema.is_in(indexes, after.memory.type_at(address))
      }
    }
  } by {
    other_stays_within(before, after, indexes, steps.count, address)
  }
}

proof fn other_stays_within(
  before: Snapshot,
  after: Snapshot,
  indexes: [TypeIndex],
  steps: Int,
  address: Int,
) {
  require before.is_sound() and after.releases_among(before, indexes)
  require before.is_within(steps, address)
  decreases max(steps, 0)
  claim after.is_within(steps, address) or schema.is_in(indexes, after.memory.type_at(address))

  prove every from: Int {
    if steps > 0 and before.is_within(steps - 1, from) and before.points_to(from, address) {
      after.is_within(steps, address) or schema.is_in(indexes, after.memory.type_at(address))
    }
  } by {
    other_stays_within(before, after, indexes, steps - 1, from)
  }
}

// A weak pointer's words are inside its object, and a trace doesn't follow them.
pub proof fn weak_words_are_inside(heap: Snapshot) {
  require heap.is_sound() and heap.types.is_sound()
  claim every address: Int {
    every at: Int {
      if heap.is_weak(address, at) {
        heap.can_store(address, at, null)
          and heap.can_store(address, at + 1, null)
          and heap.declared(address, at) is none
          and heap.declared(address, at + 1) is none
      }
    }
  }
}

pub proof fn weak_pointers_are_apart(heap: Snapshot, owner: Int, at: Int) {
  require heap.is_sound() and heap.types.is_sound() and heap.memory.is_sound()
  require heap.is_weak(owner, at)
  claim every address: Int {
    every other: Int {
      if heap.is_weak(address, other) { other == at or other + 2 <= at or at + 2 <= other }
    }
  }

  weak_words_are_inside(heap)
  space.objects_are_apart(heap.memory)
}
