// Allocating objects, and reading and writing their fields and items.

part of partitions

const items_ahead = 4

// Refers to an object, but doesn't keep it alive. Use it only with the heap that it came from.
pub type Ref { address: Size, stamp: Stamp, tag: Tag }

Ref is Equal

pub fn Ref.type_id(self) -> TypeId { type_in(@tag) }

// A call that fails with one of these has changed nothing.
pub type Misuse =
  | freed
  | no_such_field
  | no_such_items
  | index_out_of_range
  | wrong_target
  | not_held

Misuse is Shown {
  fn text(self) -> Text {
    match self {
      :freed => "the object has been freed"
      :no_such_field => "the object's type doesn't have that field"
      :no_such_items => "the object's type doesn't have that kind of items"
      :index_out_of_range => "the object has no item at that index"
      :wrong_target => "the pointer's declared type doesn't allow that target"
      :not_held => "the object isn't held"
    }
  }
}

// Returns an object whose numbers are 0 and whose pointers are empty. It never starts a collection.
pub inline fn ObjectHeap.allocate(edit self, id: TypeId, length: Size = 0) -> Ref fails Misuse {
  shape = @rules.shape(id)
  edit region = @regions[Int(id)]
  var address: Size = 0
  if shape.items is :absent {
    if length > 0 { fail :no_such_items }
    address = region.allocate_fixed(edit @memory)
  } else {
    address = region.allocate_sized(length + shape.fixed_words + 1, edit @memory)
    @memory.words.set(address + shape.fixed_words, length)
  }

  Ref { address, stamp: @memory.stamp, tag: @memory.tag_for(id) }
}

// Whether the object is still in the heap. Garbage is, until its partition is collected.
pub inline fn ObjectHeap.has(self, object: Ref) -> Bool {
  @memory.mismatch(object.address, object.stamp, object.tag) == 0
}

pub inline fn ObjectHeap.number(self, object: Ref, field: NumberField) -> Int fails Misuse {
  rule = @rules.number_rule(field)
  @memory.words.get(@field_address(object, rule.owners, rule.offset))
}

pub inline fn ObjectHeap.set_number(edit self, object: Ref, field: NumberField, value: Int)
    fails Misuse {
  rule = @rules.number_rule(field)
  address = @field_address(object, rule.owners, rule.offset)
  @memory.words.set(address, value)
}

pub inline fn ObjectHeap.pointer(self, object: Ref, field: PointerField) -> Ref? fails Misuse {
  rule = @rules.pointer_rule(field)
  @load(@field_address(object, rule.owners, rule.offset))
}

pub inline fn ObjectHeap.set_pointer(edit self, object: Ref, field: PointerField, target: Ref?)
    fails Misuse {
  rule = @rules.pointer_rule(field)
  @store(@field_address(object, rule.owners, rule.offset), rule.targets, target)
}

// The number of items that the object was allocated with.
pub inline fn ObjectHeap.length(self, object: Ref) -> Size fails Misuse {
  if not @has(object) { fail :freed }
  shape = @rules.shape(object.type_id())
  if shape.items is :absent {
    0
  } else {
    @memory.words.get_size(object.address + shape.fixed_words)
  }
}

pub inline fn ObjectHeap.number_at(self, object: Ref, index: Int) -> Int fails Misuse {
  @memory.words.get(@item_address(object, :numbers, index))
}

pub inline fn ObjectHeap.set_number_at(edit self, object: Ref, index: Int, value: Int)
    fails Misuse {
  address = @item_address(object, :numbers, index)
  @memory.words.set(address, value)
}

pub inline fn ObjectHeap.pointer_at(self, object: Ref, index: Int) -> Ref? fails Misuse {
  at = @item_address(object, :pointers, index)

  // Items are often read in order, and their targets are usually read next.
  @memory.words.prefetch_target(at + items_ahead)
  target = try @load(at)
  @memory.words.prefetch(target.address)
  target
}

pub inline fn ObjectHeap.set_pointer_at(edit self, object: Ref, index: Int, target: Ref?)
    fails Misuse {
  @store(@item_address(object, :pointers, index), @rules.shape(object.type_id()).targets, target)
}

inline fn ObjectHeap.field_address(self, object: Ref, owners: Family, offset: u32) -> Int
    fails Misuse {
  if not @has(object) { fail :freed }
  if not owners.has(@memory.rank_at(object.address)) { fail :no_such_field }
  object.address + offset
}

// In a caller's loop, the processor can only fetch as many objects at once as fit in its window of
// instructions. So the tests here share branches, and leave the rare cases to calls.
inline fn ObjectHeap.item_address(self, object: Ref, items: access.Items, index: Int) -> Int
    fails Misuse {
  shape = @rules.shape(object.type_id())
  mismatch = @memory.mismatch(object.address, object.stamp, object.tag)
  if (mismatch | u32(Int(shape.items != items))) != 0 {
    if shape.items != items { fail :no_such_items }
    fail if index < 0 { :index_out_of_range } else { :freed }
  }

  length_at = object.address + shape.fixed_words
  if index < 0 or not @memory.words.is_above(length_at, index) { fail :index_out_of_range }
  length_at + 1 + index
}

inline fn ObjectHeap.load(self, at: Int) -> Ref? {
  address = try @memory.words.get_pointer(at)
  Ref { address, stamp: @memory.words.stamp_at(address), tag: @memory.tag_at(address) }
}

// There's no barrier here. The tests keep the heap true to the declared types, which already tell
// the collector all that it needs to know about this pointer.
inline fn ObjectHeap.store(edit self, at: Int, targets: Family, target: Ref?) fails Misuse {
  if target is some(object) {
    if not @has(object) { fail :freed }
    if not targets.has(@memory.rank_at(object.address)) { fail :wrong_target }
  }

  @memory.words.set(at, target?.address else space.null)
}
