// Making objects.

part of partitions

// Returns an object whose numbers are 0 and whose pointers are empty. It never starts a collection,
// so after `:out_of_memory` it may be worth calling `close` or `collect_all`, and trying again.
pub inline fn ObjectHeap.allocate(edit self, id: TypeId, length: Int = 0) -> Ref fails Misuse {
  spec declared = type_index(id)
  spec has_no_items =
    length > 0 and (old @ledger.types).layouts.get(Int(declared))?.items == :absent
  claim if not @ledger.types.has_type(id) {
    fails :no_such_type
  } else if length < 0 {
    fails :negative_length
  } else if has_no_items {
    fails :no_such_items
  } else if not (old self).has_room(declared, length) {
    fails :out_of_memory
  } else {
    succeeds
  }

  claim if @ledger.options.limit_bytes is none and @ledger.types.has_type(id) and not has_no_items {
    (fails :out_of_memory) == (length >= 1 << 40)
  }

  // Both of the sizes that `fits` goes by are true, with or without a limit.
  claim if succeeds {
    length <= @memory.words.count() == (old self).words_after(declared, length)
  }

  claim if fails { identical(self, old self) }
  claim @keeps_objects_of(old self) and identical(@roots, old @roots)
  claim if succeeds {
    @contains(result)
      and not (old @memory).is_object(result.address)
      and not (old self).is_taken(result)
  }

  claim if succeeds {
    result.type_id() == id and @snapshot().length(result.address) == length
  }

  claim if succeeds {
    @snapshot().is_blank(result.address) and @has_best_slot(result.address)
  }

  claim every at: Int {
    if succeeds and @snapshot().is_weak(result.address, at) { @remembers(at, none) }
  }

  index = @index_of(id)
  if length < 0 { fail :negative_length }
  shape = @rules.shape(index)
  if length > 0 and shape.items is :absent { fail :no_such_items }
  if not @has_room(index, length) { fail :out_of_memory }

  address = if shape.items is :absent { @add_fixed(index) } else { @add_sized(index, length) }
  proof {
    space.slot_is_reserved(@memory, address)
    snapshot.weak_words_are_inside(@snapshot())
  }

  @ref_to(address, @memory.ledger.stamp, @memory.tag_for(index))
}

inline fn ObjectHeap.add_fixed(edit self, index: TypeIndex) -> Size {
  proved require @ledger.types.layouts.get(Int(index))?.items == :absent and @has_room(index, 0)
  claim @has_added(old self, result, index, 0)
  claim @memory.words.count() == (old self).words_after(index, 0)

  address = @regions[Int(index)].allocate_fixed(edit @memory)
  proof {
    other_regions_are_spared(index, old @memory, @memory)
    now = Snapshot { types: @ledger.types, memory: @memory, roots: @roots }
    snapshot.objects_stay_sound((old self).snapshot(), now)
    snapshot.weak_words_are_inside((old self).snapshot())
  }

  address
}

simd fn ObjectHeap.add_sized(edit self, index: TypeIndex, length: Int) -> Size {
  proved require @ledger.types.layouts.get(Int(index)) is some(layout)
    and layout.items is not :absent
  proved require length >= 0 and @has_room(index, length)
  claim @has_added(old self, result, index, length)
  claim @memory.words.count() == (old self).words_after(index, length)

  shape = @rules.shape(index)
  address = @regions[Int(index)].allocate_sized(shape.sized_words(length), edit @memory)
  @memory.store(proof_only(address), address + shape.fixed_words, length)
  proof {
    other_regions_are_spared(index, old @memory, @memory)
    now = Snapshot { types: @ledger.types, memory: @memory, roots: @roots }
    snapshot.objects_stay_sound((old self).snapshot(), now)
  }

  address
}
