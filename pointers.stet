// Reading and writing ordinary pointers.

part of partitions

const items_ahead = 4

pub inline fn ObjectHeap.pointer(self, object: Ref, field: PointerField) -> Ref? fails Misuse {
  claim if @ledger.types.pointer_slot(field) is some(slot) {
    succeeds == @contains_a(slot.owner, object)
      and if succeeds { @leads_to(object.address + slot.offset, result) }
  } else {
    fails :no_such_field
  }

  rule = @rules.rule(:pointer(field))
  @load(proof_only(object.address), @field_address(object, rule))
}

pub inline fn ObjectHeap.set_pointer(edit self, object: Ref, field: PointerField, target: Ref?)
    fails Misuse {
  claim if (old @ledger.types).pointer_slot(field) is some(slot) {
    succeeds
        == ((old self).contains_a(slot.owner, object) and (old self).admits(slot.target, target))
      and if succeeds {
        @has_stored(old self, object.address + slot.offset, target?.address else 0)
      }
  } else {
    fails :no_such_field
  }

  claim if fails { identical(self, old self) }

  rule = @rules.rule(:pointer(field))
  @store(proof_only(object.address), @field_address(object, rule), rule.targets, target)
}

pub inline fn ObjectHeap.pointer_at(self, object: Ref, index: Int) -> Ref? fails Misuse {
  claim succeeds == (@has_item(object, index) and @items(object) is :pointers(_))
  claim if succeeds { @leads_to(@item(object, index), result) }

  at = @item_address(object, :pointers, index)

  // Items are often read in order, and their targets are usually read next.
  @memory.words.prefetch_target(at + items_ahead)
  target = try @load(proof_only(object.address), at)
  @memory.words.prefetch(target.address)
  target
}

pub inline fn ObjectHeap.set_pointer_at(edit self, object: Ref, index: Int, target: Ref?)
    fails Misuse {
  claim succeeds
    == ((old self).has_item(object, index)
      and @items(object) is :pointers(declared)
      and (old self).admits(declared, target))
  claim if succeeds {
    @has_stored(old self, @item(object, index), target?.address else 0)
  }

  claim if fails { identical(self, old self) }

  @store(
    proof_only(object.address),
    @item_address(object, :pointers, index),
    @rules.shape(object.type_index()).targets,
    target,
  )
}

inline fn ObjectHeap.load(self, owner: ProofOnly<Size>, at: Int) -> Ref? {
  proved require @snapshot().declared(owner, at) is not none
  claim @leads_to(at, result)

  proof {
    space.objects_are_apart(@memory)
    space.objects_are_in_range(@memory)
  }

  address = try @memory.words.get_pointer(at)
  @ref_to(address, @memory.words.stamp_at(address), @memory.tag_at(address))
}

// There's no barrier here. The tests keep the heap true to the declared types, which already tell
// the collector all that it needs to know about this pointer.
inline fn ObjectHeap.store(
  edit self,
  owner: ProofOnly<Size>,
  at: Int,
  targets: Family,
  target: Ref?,
) fails Misuse {
  spec declared = (old self).snapshot().declared(owner, at)
  proved require declared is some(index) and @rules.families.get(Int(index)) == targets
  claim succeeds == (declared is some(index) and (old self).admits(index, target))
  claim if succeeds { @has_stored(old self, at, target?.address else 0) }
  claim if fails { identical(self, old self) }

  proof snapshot.weak_words_are_inside(@snapshot())
  if target is some(object) { @check_member(object, targets, :wrong_target) }
  @write(owner, at, target?.address else space.null)
}
