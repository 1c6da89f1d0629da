// What a sound space and a sound pool are, in the terms that the claims use.

part of space

// How many collections there had been when an object with this stamp and tag was made.
pub spec fn birth_of(stamp: Stamp, tag: Tag) -> Int {
  (u32(tag) >> type_bits) * stamp_count + u32(stamp) - u32(words.stamp(0))
}

spec fn Space.birth(self) -> Int { birth_of(@stamp, Tag(@era)) }

spec fn bit_at(bitmap: [u64], at: Int) -> Bool {
  opaque
  0 <= at < 64 * bitmap.size and ((bitmap[at / 64] >> (at % 64)) & 1) == 1
}

pub spec fn Space.has_mark(self, at: Int) -> Bool { bit_at(@starts, at) }

spec fn bit_count(bitmap: [u64], from: Int, to: Int) -> Int {
  decreases to - from
  claim result >= 0

  if from >= to { 0 } else { Int(bit_at(bitmap, from)) + bit_count(bitmap, from + 1, to) }
}
