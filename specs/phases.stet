// What holds between the phases of a collection.

part of partitions

spec fn are_alike(regions: [Region], others: [Region]) -> Bool {
  regions.size == others.size and every index, region in regions {
    region.type_index == others[index].type_index
      and region.hold_count == others[index].hold_count
      and region.has_sizes_of(others[index])
  }
}

// The regions of these types are ready to be swept, and the rest are ready to allocate.
spec fn are_ready(regions: [Region], memory: Space, unswept: [TypeIndex]) -> Bool {
  every index, region in regions {
    Int(region.type_index) == index
      and if is_in(unswept, index) { region.is_counted(memory) } else { region.is_sound(memory) }
  }
}

spec fn is_among(types: [TypeIndex], memory: Space, at: Int) -> Bool {
  memory.is_used(at) and is_in(types, memory.type_at(at))
}

spec fn has_unmarked(before: Space, after: Space, types: [TypeIndex]) -> Bool {
  every at: Int {
    after.has_mark(at) == (before.has_mark(at) and not is_among(types, after, at))
  }
}

spec fn marks_roots(memory: Space, roots: Roots, types: [TypeIndex]) -> Bool {
  every at: Int {
    if is_among(types, memory, at) and roots.count(at) > 0 { memory.has_mark(at) }
  }
}

spec fn has_swept(before: Space, after: Space, types: [TypeIndex]) -> Bool {
  after.is_part_of(before) and every at: Int {
    if is_among(types, after, at) { after.is_object(at) == after.has_mark(at) }
  }
}

spec fn counts_roots(regions: [Region], roots: Roots, memory: Space) -> Bool {
  every at: Int {
    if roots.count(at) > 0 and regions.get(memory.type_at(at)) is some(region) {
      region.hold_count > 0
    }
  }
}

proof fn roots_are_counted(regions: [Region], holds: [Hold], roots: Roots, memory: Space) {
  require counts_holds(regions, holds) and lists_holds(holds, roots, memory)
  claim counts_roots(regions, roots, memory)
}
