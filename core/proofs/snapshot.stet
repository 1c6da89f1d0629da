// Lemmas on what a change to the heap leaves alone.

part of snapshot

proof fn object_is_kept(before: Snapshot, after: Snapshot, address: Int) {
  require before.memory.is_object(address) and before.is_sound_object(address)
  require before.memory.has_same_object(after.memory, address) and after.types.extends(before.types)
  claim after.length(address) == before.length(address)
    and after.end(address) == before.end(address)
  claim every at: Int { after.declared(address, at) == before.declared(address, at) }
  claim every at: Int {
    before.declared(address, at) is none or after.memory.value(at) == before.memory.value(at)
  }
}

proof fn target_is_kept(before: Snapshot, after: Snapshot, declared: TypeId, target: Int) {
  require after.types.extends(before.types) and before.allows(declared, target)
  require target == null or before.memory.is_same_at(after.memory, target)
  claim after.allows(declared, target)
}

pub proof fn object_stays_sound(before: Snapshot, after: Snapshot, address: Int) {
  require before.memory.is_object(address) and before.is_sound_object(address)
  require before.memory.has_same_object(after.memory, address) and after.types.extends(before.types)
  require every at: Int {
    target = before.memory.value(at)
    before.declared(address, at) is none
      or target == null
      or before.memory.is_same_at(after.memory, target)
  }

  claim after.is_sound_object(address)

  object_is_kept(before, after, address)
  prove every at: Int {
    if after.declared(address, at) is some(declared) {
      after.allows(declared, after.memory.value(at))
    }
  } by {
    if before.declared(address, at) is some(id) {
      target_is_kept(before, after, id, before.memory.value(at))
    }
  }
}

pub proof fn objects_stay_sound(before: Snapshot, after: Snapshot) {
  require before.is_sound()
  require before.memory.is_part_of(after.memory) and after.types.extends(before.types)
  claim every address: Int {
    if before.memory.is_object(address) { after.is_sound_object(address) }
  } by {
    object_stays_sound(before, after, address)
  }
}

pub proof fn root_is_reachable(heap: Snapshot, address: Int) {
  require heap.roots.count(address) > 0
  claim heap.is_reachable(address)

  reachable_by(heap, Steps { count: 0 }, address)
}

pub proof fn target_is_reachable(heap: Snapshot, from: Int, to: Int) {
  require 0 <= from <= 1 << 56
  claim if heap.is_reachable(from) and heap.points_to(from, to) { heap.is_reachable(to) }

  prove every steps: Steps {
    if steps.count >= 0 and heap.is_within(steps.count, from) and heap.points_to(from, to) {
      heap.is_reachable(to)
    }
  } by {
    reachable_by(heap, Steps { count: steps.count + 1 }, to)
  }
}

proof fn reachable_by(heap: Snapshot, steps: Steps, address: Int) {
  require steps.count >= 0 and heap.is_within(steps.count, address)
  claim heap.is_reachable(address)
}
