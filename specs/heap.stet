// The terms that the heap's claims use. core/snapshot.stet has those for objects and pointers.

part of partitions

spec fn ObjectHeap.snapshot(self) -> Snapshot {
  Snapshot { types: @ledger.types, memory: @memory, roots: @roots }
}

spec fn ObjectHeap.contains(self, object: Ref) -> Bool {
  object.heap == @id
    and @memory.is_used(object.address)
    and @memory.word(object.address) == :stamp(object.stamp)
    and @memory.tag(object.address) == object.tag
}

// It was made before some collection or undo, and isn't here now.
spec fn ObjectHeap.has_freed(self, object: Ref) -> Bool {
  not @contains(object) and space.birth_of(object.stamp, object.tag) < @memory.ledger.epoch
}

spec fn ObjectHeap.is_taken(self, object: Ref) -> Bool { @contains(object) or @has_freed(object) }

// The two have the same types, objects, holds, sizes and estimates.
spec fn ObjectHeap.has_state_of(self, saved: ObjectHeap) -> Bool {
  identical(self, ObjectHeap { ..saved, regions: @regions, ledger: @ledger, memory: @memory })
    and identical(@ledger, HeapLedger { ..saved.ledger, types: @ledger.types })
    and @ledger.types.has_declarations_of(saved.ledger.types)
    and @memory.has_used_words_of(saved.memory)
    and @memory.ledger.allocated_words == saved.memory.ledger.allocated_words
    and (every ref: Ref { @contains(ref) == saved.contains(ref) })
    and have_same_totals(@regions, saved.regions)
}

spec fn have_same_totals(regions: [Region], others: [Region]) -> Bool {
  regions.size == others.size and every index, region in regions {
    region.words == others[index].words and identical(region.forecast, others[index].forecast)
  }
}

spec fn ObjectHeap.can_reach(self, object: Ref) -> Bool {
  @contains(object) and @snapshot().is_reachable(object.address)
}

// The object would be reachable if these were the holds.
spec fn ObjectHeap.can_reach_from(self, roots: Roots, object: Ref) -> Bool {
  @contains(object) and Snapshot { ..@snapshot(), roots }.is_reachable(object.address)
}

spec fn ObjectHeap.has_collected(self, before: ObjectHeap, types: [TypeId]) -> Bool {
  identical(@roots, before.roots) and @has_freed_garbage(before, types)
}

// Nothing else could point into these types. Their garbage has been freed, going by the holds that
// there are now, and every other object is as it was.
spec fn ObjectHeap.has_freed_garbage(self, before: ObjectHeap, types: [TypeId]) -> Bool {
  indexes = type_indexes(types)
  @ledger.types.has_types(types)
    and @ledger.types.is_closed(indexes)
    and @memory.is_part_of(before.memory)
    and every ref: Ref {
      is_garbage = indexes.has(ref.type_index()) and not before.can_reach_from(@roots, ref)
      not before.contains(ref) or if is_garbage { @has_freed(ref) } else { @contains(ref) }
    }
}

spec fn ObjectHeap.has_freed_all_garbage(self, before: ObjectHeap) -> Bool {
  every ref: Ref {
    if before.contains(ref) and not before.can_reach(ref) { @has_freed(ref) }
  }
}

spec fn ObjectHeap.contains_a(self, declared: TypeIndex, object: Ref) -> Bool {
  @contains(object) and @ledger.types.is_a(Int(object.type_index()), Int(declared))
}

// Each earlier object is still here, word for word.
spec fn ObjectHeap.keeps_objects_of(self, before: ObjectHeap) -> Bool {
  before.memory.is_part_of(@memory)
}

spec fn has_ranks(memory: Space, rules: Access) -> Bool {
  memory.ledger.ranks.size == rules.families.size
    and every index, family in rules.families { memory.ledger.ranks[index] == family.first }
}

spec fn has_regions(regions: [Region], types: Schema) -> Bool {
  regions.size == types.layouts.size and every index, region in regions {
    Int(region.type_index) == index and region.suits(types.layouts[index])
  }
}

spec data Hold { address: Int, type_index: Int }

// A region that counts no holds has no roots.
spec fn counts_holds(regions: [Region], holds: [Hold]) -> Bool {
  (every index, region in regions {
    region.hold_count == holds.count(hold => hold.type_index == index)
  }) and every hold in holds { hold.type_index < regions.size }
}

spec fn lists_holds(holds: [Hold], roots: Roots, memory: Space) -> Bool {
  every address: Int {
    roots.count(address) <= holds.count_of(Hold { address, type_index: memory.type_at(address) })
  }
}

spec fn ObjectHeap.admits(self, declared: TypeIndex, target: Ref?) -> Bool {
  if target is some(object) { @contains_a(declared, object) } else { true }
}

spec fn ObjectHeap.items(self, object: Ref) -> schema.Items {
  @ledger.types.layouts.get(Int(object.type_index()))?.items else :absent
}

spec fn ObjectHeap.has_item(self, object: Ref, index: Int) -> Bool {
  @contains(object) and 0 <= index < @snapshot().length(object.address)
}

spec fn ObjectHeap.item(self, object: Ref, index: Int) -> Int {
  @snapshot().item(object.address, index)
}

// Only an object with items is rounded up.
spec fn ObjectHeap.has_best_slot(self, address: Int) -> Bool {
  layout = @ledger.types.layouts.get(@memory.type_at(address)) else return false
  needed = @snapshot().end(address) - address
  taken = @memory.slot_words(address)
  if layout.items is :absent { taken == needed } else { space.is_best_slot(taken, needed) }
}

// There's a new, blank object at this address, and each earlier one is as it was.
spec fn ObjectHeap.has_added(
  self,
  before: ObjectHeap,
  address: Int,
  index: TypeIndex,
  length: Int,
) -> Bool {
  @keeps_objects_of(before)
    and not before.memory.is_object(address)
    and @memory.is_used(address)
    and @memory.word(address) == :stamp(@memory.ledger.stamp)
    and @memory.tag(address) == @memory.tag_for(index)
    and @snapshot().length(address) == length
    and @snapshot().is_blank(address)
    and @has_best_slot(address)
}

// The word at `at` is a pointer to this target, which hasn't been freed.
spec fn ObjectHeap.leads_to(self, at: Int, target: Ref?) -> Bool {
  @memory.value(at) == (target?.address else space.null)
    and if target is some(object) {
      @contains(object) and @ledger.types.has_type(object.type_id())
    } else {
      true
    }
}

// One word has a new value, and nothing else in the heap has changed.
spec fn ObjectHeap.has_stored(self, before: ObjectHeap, at: Int, value: Int) -> Bool {
  identical(self, ObjectHeap { ..before, memory: @memory })
    and @memory.has_stored(before.memory, at, value)
}

spec fn hold_on(object: Ref) -> Hold {
  Hold { address: object.address, type_index: Int(object.type_index()) }
}

spec fn ObjectHeap.adds_holds(self, before: ObjectHeap, object: Ref, count: Int) -> Bool {
  identical(@memory, before.memory) and @has_holds(before.roots, object, count)
}

// The holds are the earlier ones, with this many more on the object.
spec fn ObjectHeap.has_holds(self, earlier: Roots, object: Ref, count: Int) -> Bool {
  every address: Int {
    @roots.count(address)
      == earlier.count(address) + if address == object.address { count } else { 0 }
  }
}

spec fn links_of(steps: [Step]) -> [chains.Link] {
  steps.map(step => chains.Link {
    from: type_index(step.from),
    via: step.via,
    to: type_index(step.to),
  })
}
