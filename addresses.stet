// Finding the word that a load or a store names, with the checks that every kind of them shares.

part of partitions

// The number of items that the object was allocated with.
pub inline fn ObjectHeap.length(self, object: Ref) -> Size fails Misuse {
  claim succeeds == @contains(object)
  claim if succeeds { result == @snapshot().length(object.address) }

  if not @has(object) { fail @why_missing(object) }
  shape = @rules.shape(object.type_index())
  if shape.items is :absent {
    0
  } else {
    @memory.words.get_size(object.address + shape.fixed_words)
  }
}

inline fn ObjectHeap.field_address(self, object: Ref, rule: FieldRule) -> Int fails Misuse {
  claim every index, family in @rules.families {
    family != rule.owners
      or succeeds == (@contains(object) and @ledger.types.is_a(Int(object.type_index()), index))
  }

  claim if succeeds { result == object.address + rule.offset }
  claim if rule.is_undone() { fails :no_such_field }

  // An undone field comes ahead of any other failure. No object has one, so asking only after a
  // refusal is enough, and saves each load and store a branch.
  @check_member(object, rule.owners, :no_such_field) catch problem {
    fail if rule.is_undone() { :no_such_field } else { problem }
  }

  object.address + rule.offset
}

// Checks that the object is in the heap, and that its type is one of the family.
inline fn ObjectHeap.check_member(self, object: Ref, family: Family, if_outside: Misuse)
    fails Misuse {
  claim every index, each in @rules.families {
    each != family
      or succeeds == (@contains(object) and @ledger.types.is_a(Int(object.type_index()), index))
  }

  proof space.page_is_sound(@memory, object.address)
  if not @matches(object) { fail @why_missing(object) }
  rank = @memory.rank_at(object.address)
  if not family.has(rank) {
    fail if rank == space.free_rank { :freed } else { if_outside }
  }
}

// In a caller's loop, the processor can only fetch as many objects at once as fit in its window of
// instructions. So the tests here share branches, and leave the rare cases to calls.
inline fn ObjectHeap.item_address(self, object: Ref, items: ItemKind, index: Int) -> Int
    fails Misuse {
  proved require items is not :absent
  claim succeeds
    == (@has_item(object, index) and match @items(object) {
      :absent => false
      :numbers => items is :numbers
      :pointers(_) => items is :pointers
      :weak_pointers(_) => items is :weak_pointers
    })

  claim if succeeds { result == @item(object, index) }

  proof space.objects_are_apart(@memory)
  shape = @rules.shape(object.type_index())
  mismatch = @memory.mismatch(object.address, object.stamp, object.tag)
  is_unfit = (object.heap != @id) | (shape.items != items)
  if (mismatch | u32(Int(is_unfit))) != 0 {
    fail item_refusal(object.items == items, index, @why_missing(object))
  }

  length_at = object.address + shape.fixed_words
  if index < 0 or not @memory.words.is_above(length_at, index) { fail :index_out_of_range }
  length_at + 1 + items.words(index)
}

simd fn item_refusal(is_right_kind: Bool, index: Int, why_missing: Misuse) -> Misuse {
  if not is_right_kind { return :no_such_items }
  if index < 0 { :index_out_of_range } else { why_missing }
}

inline fn ObjectHeap.write(edit self, owner: ProofOnly<Size>, at: Int, value: Int) {
  proved require @snapshot().can_store(owner, at, value)
  claim @has_stored(old self, at, value)

  proof space.objects_are_in_range(@memory)
  @memory.store(owner, at, value)
}
