// References to objects, and the test that one's object is still in the heap.

part of partitions

// Refers to an object, but doesn't keep it alive. Only the heap that it came from accepts it.
pub type Ref {
  heap: HeapId,
  address: Size,
  stamp: Stamp,
  tag: Tag,
  // With the index that's in the tag, this makes its type's id.
  generation: u32,
  // This only decides how a call fails, in a heap that may not have the object's type.
  items: ItemKind,
}
  claim words.is_stamp(@stamp)

Ref is Equal

pub fn Ref.type_id(self) -> TypeId { schema.type_id(@type_index(), @generation) }

inline fn Ref.type_index(self) -> TypeIndex { type_in(@tag) }

inline fn ObjectHeap.ref_to(self, address: Size, stamp: Stamp, tag: Tag) -> Ref {
  proved require words.is_stamp(stamp)

  shape = @rules.shape(type_in(tag))
  Ref { heap: @id, address, stamp, tag, generation: shape.generation, items: shape.items }
}

// Whether the object is still in the heap. Garbage is, until its partition is collected.
pub inline fn ObjectHeap.has(self, object: Ref) -> Bool {
  claim result == @contains(object)
  claim never panics

  @matches(object) and Int(object.type_index()) < @regions.size
}

// A free page may match too, but only if the object's type isn't declared here. A caller that goes
// on to test the page's rank has no need of the test that `has` adds for that.
inline fn ObjectHeap.matches(self, object: Ref) -> Bool {
  claim result
    == (object.heap == @id
      and @memory.word(object.address) == :stamp(object.stamp)
      and @memory.tag(object.address) == object.tag)

  // `mismatch` allows for any address, but is quicker when it's known to be in range.
  object.heap == @id
    and object.address < @memory.words.count()
    and @memory.mismatch(object.address, object.stamp, object.tag) == 0
}

inline fn ObjectHeap.why_missing(self, object: Ref) -> Misuse {
  if object.heap == @id { :freed } else { :wrong_heap }
}
