// Allocating objects, and reading and writing their fields and items.

part of partitions

const items_ahead = 4

// A heap with no limit refuses this length, and any above it. `Misuse`'s text says so too.
const damaged_length = 1 << 40

// Refers to an object, but doesn't keep it alive. Only the heap that it came from accepts it.
pub type Ref {
  heap: HeapId,
  address: Size,
  stamp: Stamp,
  tag: Tag,
  // With the index that's in the tag, this makes its type's id.
  generation: u32,
  // This only decides how a call fails, in a heap that may not have the object's type.
  items: ItemKind,
}
  claim words.is_stamp(@stamp)

Ref is Equal

pub fn Ref.type_id(self) -> TypeId { schema.type_id(@type_index(), @generation) }

inline fn Ref.type_index(self) -> TypeIndex { type_in(@tag) }

// A call that fails with one of these has changed nothing.
pub type Misuse =
  | freed
  | wrong_heap
  | no_such_field
  | no_such_items
  | index_out_of_range
  | wrong_target
  | not_held
  | out_of_memory
  | negative_length
  | no_such_type

Misuse is Shown {
  fn text(self) -> Text {
    match self {
      :freed => "the object has been freed"
      :wrong_heap => "that belongs to another heap"
      :no_such_field => "the object's type doesn't have that field"
      :no_such_items => "the object's type doesn't have that kind of items"
      :index_out_of_range => "the object has no item at that index"
      :wrong_target => "the pointer's declared type doesn't allow that target"
      :not_held => "the object isn't held"
      :out_of_memory =>
        "the object would take the heap past its limit_bytes, or its length is 2^40 or more"
      :negative_length => "an object's length can't be negative"
      :no_such_type => "the type's declaration has been undone"
    }
  }
}

// Returns an object whose numbers are 0 and whose pointers are empty. It never starts a collection,
// so after `:out_of_memory` it may be worth calling `close` or `collect_all`, and trying again.
pub inline fn ObjectHeap.allocate(edit self, id: TypeId, length: Int = 0) -> Ref fails Misuse {
  spec declared = type_index(id)
  spec has_no_items = length > 0 and (old @types).layouts.get(Int(declared))?.items == :absent
  claim if not @types.has_type(id) {
    fails :no_such_type
  } else if length < 0 {
    fails :negative_length
  } else if has_no_items {
    fails :no_such_items
  } else if not (old self).has_room(declared, length) {
    fails :out_of_memory
  } else {
    succeeds
  }

  claim if @options.limit_bytes is none and @types.has_type(id) and not has_no_items {
    (fails :out_of_memory) == (length >= 1 << 40)
  }

  // Both of the sizes that `fits` goes by are true, with or without a limit.
  claim if succeeds {
    length <= @memory.words.count() == (old self).words_after(declared, length)
  }

  claim if fails { identical(self, old self) }
  claim @keeps_objects_of(old self) and identical(@roots, old @roots)
  claim if succeeds {
    @contains(result)
      and not (old @memory).is_object(result.address)
      and not (old self).is_taken(result)
  }

  claim if succeeds {
    result.type_id() == id and @snapshot().length(result.address) == length
  }

  claim if succeeds {
    @snapshot().is_blank(result.address) and @has_best_slot(result.address)
  }

  claim every at: Int {
    if succeeds and @snapshot().is_weak(result.address, at) { @remembers(at, none) }
  }

  index = @index_of(id)
  if length < 0 { fail :negative_length }
  shape = @rules.shape(index)
  if length > 0 and shape.items is :absent { fail :no_such_items }
  if not @has_room(index, length) { fail :out_of_memory }

  address = if shape.items is :absent { @add_fixed(index) } else { @add_sized(index, length) }
  proof {
    space.slot_is_reserved(@memory, address)
    snapshot.weak_words_are_inside(@snapshot())
  }

  @ref_to(address, @memory.stamp, @memory.tag_for(index))
}

inline fn ObjectHeap.ref_to(self, address: Size, stamp: Stamp, tag: Tag) -> Ref {
  proved require words.is_stamp(stamp)

  shape = @rules.shape(type_in(tag))
  Ref { heap: @id, address, stamp, tag, generation: shape.generation, items: shape.items }
}

inline fn ObjectHeap.add_fixed(edit self, index: TypeIndex) -> Size {
  proved require @types.layouts.get(Int(index))?.items == :absent and @has_room(index, 0)
  claim @has_added(old self, result, index, 0)
  claim @memory.words.count() == (old self).words_after(index, 0)

  address = @regions[Int(index)].allocate_fixed(edit @memory)
  proof {
    other_regions_are_spared(index, old @memory, @memory)
    now = Snapshot { types: @types, memory: @memory, roots: @roots }
    snapshot.objects_stay_sound((old self).snapshot(), now)
  }

  address
}

// In this file, `simd` only keeps a function out of the caller's code, which the compiler tunes
// less well as it grows.
simd fn ObjectHeap.add_sized(edit self, index: TypeIndex, length: Int) -> Size {
  proved require @types.layouts.get(Int(index)) is some(layout) and layout.items is not :absent
  proved require length >= 0 and @has_room(index, length)
  claim @has_added(old self, result, index, length)
  claim @memory.words.count() == (old self).words_after(index, length)

  shape = @rules.shape(index)
  address = @regions[Int(index)].allocate_sized(shape.sized_words(length), edit @memory)
  @memory.store(proof_only(address), address + shape.fixed_words, length)
  proof {
    other_regions_are_spared(index, old @memory, @memory)
    now = Snapshot { types: @types, memory: @memory, roots: @roots }
    snapshot.objects_stay_sound((old self).snapshot(), now)
  }

  address
}

inline fn ObjectHeap.has_room(self, index: TypeIndex, length: Int) -> Bool {
  if @options.limit_bytes is some(limit) {
    @fits(index, length, limit)
  } else {
    length < damaged_length
  }
}

// The first test keeps a huge length from overflowing in the second.
simd fn ObjectHeap.fits(self, index: TypeIndex, length: Int, limit_bytes: Size) -> Bool {
  limit = limit_bytes / word_bytes
  length <= limit and @words_after(index, length) <= limit
}

// How many words the heap would reserve, once it had this object.
inline fn ObjectHeap.words_after(self, index: TypeIndex, length: Int) -> Size {
  shape = @rules.shape(index)
  region = @regions[Int(index)]
  if shape.items is :absent { return region.words_after_fixed(@memory) }
  region.words_after_sized(shape.sized_words(length), @memory)
}

// Whether the object is still in the heap. Garbage is, until its partition is collected.
pub inline fn ObjectHeap.has(self, object: Ref) -> Bool {
  claim result == @contains(object)
  claim never panics

  @matches(object) and Int(object.type_index()) < @regions.size
}

// A free page may match too, but only if the object's type isn't declared here. A caller that goes
// on to test the page's rank has no need of the test that `has` adds for that.
inline fn ObjectHeap.matches(self, object: Ref) -> Bool {
  claim result
    == (object.heap == @id
      and @memory.word(object.address) == :stamp(object.stamp)
      and @memory.tag(object.address) == object.tag)

  // `mismatch` allows for any address, but is quicker when it's known to be in range.
  object.heap == @id
    and object.address < @memory.words.count()
    and @memory.mismatch(object.address, object.stamp, object.tag) == 0
}

inline fn ObjectHeap.why_missing(self, object: Ref) -> Misuse {
  if object.heap == @id { :freed } else { :wrong_heap }
}

pub inline fn ObjectHeap.number(self, object: Ref, field: NumberField) -> Int fails Misuse {
  claim if @types.number_slot(field) is some(slot) {
    succeeds == @contains_a(slot.owner, object)
      and if succeeds { result == @memory.value(object.address + slot.offset) }
  } else {
    fails :no_such_field
  }

  proof space.objects_are_apart(@memory)
  rule = @rules.rule(:number(field))
  @memory.words.get(@field_address(object, rule.owners, rule.offset))
}

pub inline fn ObjectHeap.set_number(edit self, object: Ref, field: NumberField, value: Int)
    fails Misuse {
  claim if (old @types).number_slot(field) is some(slot) {
    succeeds == (old self).contains_a(slot.owner, object)
      and if succeeds { @has_stored(old self, object.address + slot.offset, value) }
  } else {
    fails :no_such_field
  }

  claim if fails { identical(self, old self) }

  rule = @rules.rule(:number(field))
  address = @field_address(object, rule.owners, rule.offset)
  @write(proof_only(object.address), address, value)
}

pub inline fn ObjectHeap.pointer(self, object: Ref, field: PointerField) -> Ref? fails Misuse {
  claim if @types.pointer_slot(field) is some(slot) {
    succeeds == @contains_a(slot.owner, object)
      and if succeeds { @leads_to(object.address + slot.offset, result) }
  } else {
    fails :no_such_field
  }

  rule = @rules.rule(:pointer(field))
  @load(proof_only(object.address), @field_address(object, rule.owners, rule.offset))
}

pub inline fn ObjectHeap.set_pointer(edit self, object: Ref, field: PointerField, target: Ref?)
    fails Misuse {
  claim if (old @types).pointer_slot(field) is some(slot) {
    succeeds
        == ((old self).contains_a(slot.owner, object) and (old self).admits(slot.target, target))
      and if succeeds {
        @has_stored(old self, object.address + slot.offset, target?.address else 0)
      }
  } else {
    fails :no_such_field
  }

  claim if fails { identical(self, old self) }

  rule = @rules.rule(:pointer(field))
  @store(
    proof_only(object.address),
    @field_address(object, rule.owners, rule.offset),
    rule.targets,
    target,
  )
}

// The number of items that the object was allocated with.
pub inline fn ObjectHeap.length(self, object: Ref) -> Size fails Misuse {
  claim succeeds == @contains(object)
  claim if succeeds { result == @snapshot().length(object.address) }

  if not @has(object) { fail @why_missing(object) }
  shape = @rules.shape(object.type_index())
  if shape.items is :absent {
    0
  } else {
    @memory.words.get_size(object.address + shape.fixed_words)
  }
}

pub inline fn ObjectHeap.number_at(self, object: Ref, index: Int) -> Int fails Misuse {
  claim succeeds == (@has_item(object, index) and @items(object) is :numbers)
  claim if succeeds { result == @memory.value(@item(object, index)) }

  proof space.objects_are_apart(@memory)
  @memory.words.get(@item_address(object, :numbers, index))
}

pub inline fn ObjectHeap.set_number_at(edit self, object: Ref, index: Int, value: Int)
    fails Misuse {
  claim succeeds == ((old self).has_item(object, index) and @items(object) is :numbers)
  claim if succeeds { @has_stored(old self, @item(object, index), value) }
  claim if fails { identical(self, old self) }

  address = @item_address(object, :numbers, index)
  @write(proof_only(object.address), address, value)
}

pub inline fn ObjectHeap.pointer_at(self, object: Ref, index: Int) -> Ref? fails Misuse {
  claim succeeds == (@has_item(object, index) and @items(object) is :pointers(_))
  claim if succeeds { @leads_to(@item(object, index), result) }

  at = @item_address(object, :pointers, index)

  // Items are often read in order, and their targets are usually read next.
  @memory.words.prefetch_target(at + items_ahead)
  target = try @load(proof_only(object.address), at)
  @memory.words.prefetch(target.address)
  target
}

pub inline fn ObjectHeap.set_pointer_at(edit self, object: Ref, index: Int, target: Ref?)
    fails Misuse {
  claim succeeds
    == ((old self).has_item(object, index)
      and @items(object) is :pointers(declared)
      and (old self).admits(declared, target))
  claim if succeeds {
    @has_stored(old self, @item(object, index), target?.address else 0)
  }

  claim if fails { identical(self, old self) }

  @store(
    proof_only(object.address),
    @item_address(object, :pointers, index),
    @rules.shape(object.type_index()).targets,
    target,
  )
}

inline fn ObjectHeap.field_address(self, object: Ref, owners: Family, offset: u32) -> Int
    fails Misuse {
  claim every index, family in @rules.families {
    family != owners
      or succeeds == (@contains(object) and @types.is_a(Int(object.type_index()), index))
  }

  claim if succeeds { result == object.address + offset }
  claim if owners.size == 0 { fails :no_such_field }  // Its declaration has been undone.

  proof space.page_is_sound(@memory, object.address)
  if not @matches(object) {
    fail if owners.size > 0 { @why_missing(object) } else { :no_such_field }
  }

  rank = @memory.rank_at(object.address)
  if not owners.has(rank) {
    fail if owners.size > 0 and rank == space.free_rank { :freed } else { :no_such_field }
  }

  object.address + offset
}

// In a caller's loop, the processor can only fetch as many objects at once as fit in its window of
// instructions. So the tests here share branches, and leave the rare cases to calls.
inline fn ObjectHeap.item_address(self, object: Ref, items: ItemKind, index: Int) -> Int
    fails Misuse {
  proved require items is not :absent
  claim succeeds
    == (@has_item(object, index) and match @items(object) {
      :absent => false
      :numbers => items is :numbers
      :pointers(_) => items is :pointers
      :weak_pointers(_) => items is :weak_pointers
    })

  claim if succeeds { result == @item(object, index) }

  proof space.objects_are_apart(@memory)
  shape = @rules.shape(object.type_index())
  mismatch = @memory.mismatch(object.address, object.stamp, object.tag)
  is_unfit = (object.heap != @id) | (shape.items != items)
  if (mismatch | u32(Int(is_unfit))) != 0 {
    fail item_refusal(object.items == items, index, @why_missing(object))
  }

  length_at = object.address + shape.fixed_words
  if index < 0 or not @memory.words.is_above(length_at, index) { fail :index_out_of_range }
  length_at + 1 + items.words(index)
}

simd fn item_refusal(is_right_kind: Bool, index: Int, why_missing: Misuse) -> Misuse {
  if not is_right_kind { return :no_such_items }
  if index < 0 { :index_out_of_range } else { why_missing }
}

inline fn ObjectHeap.load(self, owner: ProofOnly<Size>, at: Int) -> Ref? {
  proved require @snapshot().declared(owner, at) is not none
  claim @leads_to(at, result)

  proof {
    space.objects_are_apart(@memory)
    space.objects_are_in_range(@memory)
  }

  address = try @memory.words.get_pointer(at)
  @ref_to(address, @memory.words.stamp_at(address), @memory.tag_at(address))
}

// There's no barrier here. The tests keep the heap true to the declared types, which already tell
// the collector all that it needs to know about this pointer.
inline fn ObjectHeap.store(
  edit self,
  owner: ProofOnly<Size>,
  at: Int,
  targets: Family,
  target: Ref?,
) fails Misuse {
  spec declared = (old self).snapshot().declared(owner, at)
  proved require declared is some(index) and @rules.families.get(Int(index)) == targets
  claim succeeds == (declared is some(index) and (old self).admits(index, target))
  claim if succeeds { @has_stored(old self, at, target?.address else 0) }
  claim if fails { identical(self, old self) }

  if target is some(object) { @check_target(object, targets) }
  @write(owner, at, target?.address else space.null)
}

inline fn ObjectHeap.check_target(self, object: Ref, targets: Family) fails Misuse {
  claim every index, family in @rules.families {
    family != targets
      or succeeds == (@contains(object) and @types.is_a(Int(object.type_index()), index))
  }

  proof space.page_is_sound(@memory, object.address)
  if not @matches(object) { fail @why_missing(object) }
  rank = @memory.rank_at(object.address)
  if not targets.has(rank) {
    fail if rank == space.free_rank { :freed } else { :wrong_target }
  }
}

inline fn ObjectHeap.write(edit self, owner: ProofOnly<Size>, at: Int, value: Int) {
  proved require @snapshot().can_store(owner, at, value)
  claim @has_stored(old self, at, value)

  proof space.objects_are_in_range(@memory)
  @memory.store(owner, at, value)
}
