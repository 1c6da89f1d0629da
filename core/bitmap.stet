// A bit for each word of the heap. The library's BitSet won't do, since a proof can't know what its
// counts give, or that a visit to a range misses nothing.

part proofs/bitmap

import ./sparse { PageRun, Sparse }
import ./words { page_words }

pub type Bitmap { blocks: List<u64> = [] }

pub spec fn Bitmap.has(self, at: Int) -> Bool {
  opaque

  claim if result { 0 <= at < 64 * @blocks.size }

  0 <= at < 64 * @blocks.size and ((@blocks[at / 64] >> (at % 64)) & 1) == 1
}

pub spec fn Bitmap.count(self, from: Int, to: Int) -> Int {
  decreases to - from
  claim result >= 0

  if from >= to { 0 } else { Int(@has(from)) + @count(from + 1, to) }
}

pub fn Bitmap.new() -> Bitmap {
  claim every at: Int { not result.has(at) }

  Bitmap {}
}

pub inline fn Bitmap.size(self) -> Size { 64 * @blocks.size }

// The 64 bits from `64 * index` on, lowest first.
pub inline fn Bitmap.block(self, index: Int) -> u64 { @blocks[index] }

pub fn Bitmap.grow_to(edit self, size: Size) {
  claim every at: Int { @has(at) == (old self).has(at) }

  @blocks.grow_to(size.ceil_div(64), 0)
}

pub inline fn Bitmap.is_set(self, at: Int) -> Bool {
  claim result == @has(at)

  ((@blocks[at >> 6] >> (at & 63)) & 1) == 1
}

pub inline fn Bitmap.set(edit self, at: Int) {
  claim every other: Int { @has(other) == (other == at or (old self).has(other)) }

  @blocks[at >> 6] |= u64(1) << (at & 63)
}

pub inline fn Bitmap.clear(edit self, at: Int) {
  claim every other: Int { @has(other) == (other != at and (old self).has(other)) }

  @blocks[at >> 6] &= ~(u64(1) << (at & 63))
}

// Returns the first bit that's set from `from` on, or `end` if none comes before that.
pub fn Bitmap.next_set(self, from: Size, end: Size) -> Size {
  claim result == end or (from <= result < end and @has(result))
  claim every at in from..result { not @has(at) }

  var at = from
  while at < end {
    invariant every passed in from..at { not @has(passed) }

    bits = @blocks[at >> 6] >> (at & 63)
    if bits != 0 { return min(at + bits.trailing_zeros(), end) }
    at = (at | 63) + 1
  }

  end
}

pub fn Bitmap.count_range(self, from: Size, end: Size) -> Size {
  proved require from % 64 == 0 and end % 64 == 0
  claim result == @count(from, end)

  blocks = @blocks[from / 64..end / 64]
  proof ones_in(self, from / 64, end / 64)
  blocks.sum(bits => bits.count_ones())
}

pub fn Bitmap.clear_range(edit self, from: Size, end: Size) {
  proved require from % 64 == 0 and end % 64 == 0
  claim every at: Int { @has(at) == ((old self).has(at) and not from <= at < end) }

  @blocks[from / 64..end / 64].fill(0)
}

pub type SavedBitmap { blocks: Sparse<u64>, pub readonly original: ProofOnly<Bitmap> }
  claim @blocks.original == @original.blocks
  claim every index, bits in @original.blocks { bits == 0 or @blocks.keeps(index) }

pub fn Bitmap.save(self, runs: [PageRun]) -> SavedBitmap {
  proved require every at: Int { sparse.covers(runs, page_words, at) or not @has(at) }
  claim identical(result.original, self)

  SavedBitmap { blocks: Sparse.of(@blocks, runs, page_words / 64), original: proof_only(self) }
}

pub fn SavedBitmap.expand(self) -> Bitmap {
  claim identical(result, @original)

  Bitmap { blocks: @blocks.expand(0) }
}
