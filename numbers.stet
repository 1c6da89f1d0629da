// Reading and writing numbers.

part of partitions

pub inline fn ObjectHeap.number(self, object: Ref, field: NumberField) -> Int fails Misuse {
  claim if @ledger.types.number_slot(field) is some(slot) {
    succeeds == @contains_a(slot.owner, object)
      and if succeeds { result == @memory.value(object.address + slot.offset) }
  } else {
    fails :no_such_field
  }

  proof space.objects_are_apart(@memory)
  rule = @rules.rule(:number(field))
  @memory.words.get(@field_address(object, rule))
}

pub inline fn ObjectHeap.set_number(edit self, object: Ref, field: NumberField, value: Int)
    fails Misuse {
  claim if (old @ledger.types).number_slot(field) is some(slot) {
    succeeds == (old self).contains_a(slot.owner, object)
      and if succeeds { @has_stored(old self, object.address + slot.offset, value) }
  } else {
    fails :no_such_field
  }

  claim if fails { identical(self, old self) }

  rule = @rules.rule(:number(field))
  address = @field_address(object, rule)
  @write(proof_only(object.address), address, value)
}

pub inline fn ObjectHeap.number_at(self, object: Ref, index: Int) -> Int fails Misuse {
  claim succeeds == (@has_item(object, index) and @items(object) is :numbers)
  claim if succeeds { result == @memory.value(@item(object, index)) }

  @memory.words.get(@item_address(object, :numbers, index))
}

pub inline fn ObjectHeap.set_number_at(edit self, object: Ref, index: Int, value: Int)
    fails Misuse {
  claim succeeds == ((old self).has_item(object, index) and @items(object) is :numbers)
  claim if succeeds { @has_stored(old self, @item(object, index), value) }
  claim if fails { identical(self, old self) }

  address = @item_address(object, :numbers, index)
  @write(proof_only(object.address), address, value)
}
