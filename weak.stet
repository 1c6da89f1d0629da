// Reading and writing weak pointers.
//
// One holds its target's address and birth, which no other object ever shares. A collection treats
// those as numbers, and never clears them. Instead, each read asks whether that object is there.

part of partitions

// This is none if the pointer is empty, or its target has been freed. Garbage that hasn't been
// collected yet is returned, and can be kept by holding it or pointing at it.
pub inline fn ObjectHeap.weak_pointer(self, object: Ref, field: WeakPointerField) -> Ref?
    fails Misuse {
  rule = @rules.weak_rule(field)
  @load_weak(@field_address(object, rule.owners, rule.offset))
}

pub inline fn ObjectHeap.set_weak_pointer(
  edit self,
  object: Ref,
  field: WeakPointerField,
  target: Ref?,
) fails Misuse {
  rule = @rules.weak_rule(field)
  @store_weak(
    proof_only(object.address),
    @field_address(object, rule.owners, rule.offset),
    rule.targets,
    target,
  )
}

pub inline fn ObjectHeap.weak_pointer_at(self, object: Ref, index: Int) -> Ref? fails Misuse {
  @load_weak(@item_address(object, :weak_pointers, index))
}

pub inline fn ObjectHeap.set_weak_pointer_at(edit self, object: Ref, index: Int, target: Ref?)
    fails Misuse {
  @store_weak(
    proof_only(object.address),
    @item_address(object, :weak_pointers, index),
    @rules.shape(object.type_id()).weak_targets,
    target,
  )
}

inline fn Ref.birth(self) -> Size { space.birth(@stamp, @tag) }

inline fn ObjectHeap.load_weak(self, at: Int) -> Ref? {
  address = try @memory.words.get_pointer(at)
  birth = @memory.words.get_size(at + 1)

  // The address may be inside another object by now, so the stamp mustn't be read from there.
  (stamp, tag) = (words.stamp(birth % words.stamp_count), @memory.tag_at(address))
  target = Ref { heap: @id, address, stamp, tag, items: @rules.shape(type_in(tag)).items }
  if @has(target) and target.birth() == birth { target } else { none }
}

inline fn ObjectHeap.store_weak(
  edit self,
  owner: ProofOnly<Size>,
  at: Int,
  targets: Family,
  target: Ref?,
) fails Misuse {
  if target is some(object) { @check_target(object, targets) }
  @write(owner, at, target?.address else space.null)
  @write(owner, at + 1, target?.birth() else 0)
}
