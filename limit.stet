// Whether the heap has room for another object.

part of partitions

// A heap with no limit refuses this length, and any above it. `Misuse`'s text says so too.
const damaged_length = 1 << 40

inline fn ObjectHeap.has_room(self, index: TypeIndex, length: Int) -> Bool {
  if @ledger.options.limit_bytes is some(limit) {
    @fits(index, length, limit)
  } else {
    length < damaged_length
  }
}

// The first test keeps a huge length from overflowing in the second.
simd fn ObjectHeap.fits(self, index: TypeIndex, length: Int, limit_bytes: Size) -> Bool {
  limit = limit_bytes / word_bytes
  length <= limit and @words_after(index, length) <= limit
}

// How many words the heap would reserve, once it had this object.
inline fn ObjectHeap.words_after(self, index: TypeIndex, length: Int) -> Size {
  shape = @rules.shape(index)
  region = @regions[Int(index)]
  if shape.items is :absent { return region.words_after_fixed(@memory) }
  region.words_after_sized(shape.sized_words(length), @memory)
}
