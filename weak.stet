// Reading and writing weak pointers.
//
// One holds its target's address and birth, which no other object ever shares. A collection treats
// those as numbers, and never clears them. Instead, each read asks whether that object is there.

part of partitions

// This is none if the pointer is empty, or its target has been freed. Garbage that hasn't been
// collected yet is returned, and can be kept by holding it or pointing at it.
pub inline fn ObjectHeap.weak_pointer(self, object: Ref, field: WeakPointerField) -> Ref?
    fails Misuse {
  claim if @ledger.types.weak_slot(field) is some(slot) {
    succeeds == @contains_a(slot.owner, object)
      and if succeeds { @reads_as(object.address + slot.offset, result) }
  } else {
    fails :no_such_field
  }

  rule = @rules.rule(:weak_pointer(field))
  @load_weak(proof_only(object.address), @field_address(object, rule))
}

pub inline fn ObjectHeap.set_weak_pointer(
  edit self,
  object: Ref,
  field: WeakPointerField,
  target: Ref?,
) fails Misuse {
  claim if (old @ledger.types).weak_slot(field) is some(slot) {
    succeeds
        == ((old self).contains_a(slot.owner, object) and (old self).admits(slot.target, target))
      and if succeeds {
        @has_stored_weak(old self, object.address + slot.offset, target)
      }
  } else {
    fails :no_such_field
  }

  claim if fails { identical(self, old self) }

  rule = @rules.rule(:weak_pointer(field))
  @store_weak(proof_only(object.address), @field_address(object, rule), rule.targets, target)
}

pub inline fn ObjectHeap.weak_pointer_at(self, object: Ref, index: Int) -> Ref? fails Misuse {
  claim succeeds == (@has_item(object, index) and @items(object) is :weak_pointers(_))
  claim if succeeds { @reads_as(@item(object, index), result) }

  @load_weak(proof_only(object.address), @item_address(object, :weak_pointers, index))
}

pub inline fn ObjectHeap.set_weak_pointer_at(edit self, object: Ref, index: Int, target: Ref?)
    fails Misuse {
  claim succeeds
    == ((old self).has_item(object, index)
      and @items(object) is :weak_pointers(declared)
      and (old self).admits(declared, target))
  claim if succeeds { @has_stored_weak(old self, @item(object, index), target) }
  claim if fails { identical(self, old self) }

  @store_weak(
    proof_only(object.address),
    @item_address(object, :weak_pointers, index),
    @rules.shape(object.type_index()).weak_targets,
    target,
  )
}

inline fn Ref.birth(self) -> Size { space.birth(@stamp, @tag) }

inline fn ObjectHeap.load_weak(self, owner: ProofOnly<Size>, at: Int) -> Ref? {
  proved require @snapshot().is_weak(owner, at)
  claim @reads_as(at, result)

  proof {
    snapshot.weak_words_are_inside(@snapshot())
    space.objects_are_apart(@memory)
    space.objects_are_in_range(@memory)
  }

  address = try @memory.words.get_pointer(at)
  birth = @memory.words.get_size(at + 1)

  // The address may be inside another object by now, so the stamp mustn't be read from there.
  target = @ref_to(address, words.stamp(birth % words.stamp_count), @memory.tag_at(address))
  if @has(target) and target.birth() == birth { target } else { none }
}

inline fn ObjectHeap.store_weak(
  edit self,
  owner: ProofOnly<Size>,
  at: Int,
  targets: Family,
  target: Ref?,
) fails Misuse {
  proved require @snapshot().is_weak(owner, at) and @rules.families.has(targets)
  claim every index: TypeIndex {
    @rules.families.get(Int(index)) != targets or succeeds == (old self).admits(index, target)
  }

  claim if succeeds { @has_stored_weak(old self, at, target) }
  claim if fails { identical(self, old self) }

  proof {
    snapshot.weak_words_are_inside(@snapshot())
    snapshot.weak_pointers_are_apart(@snapshot(), owner, at)
    space.objects_are_apart(@memory)
  }

  if target is some(object) { @check_member(object, targets, :wrong_target) }
  @write(owner, at, target?.address else space.null)
  @write(owner, at + 1, target?.birth() else 0)

  // No stamp or length was overwritten, so every weak pointer is still where it was.
  prove @memory.has_stored_pair(old @memory, at)
  prove every address: Int {
    @memory.is_object(address) == (old @memory).is_object(address)
  }

  prove every address: Int {
    if @memory.is_object(address) {
      @snapshot().length(address) == (old self).snapshot().length(address)
    }
  }

  prove @keeps_weak_pointers_of(old self, at)
}
