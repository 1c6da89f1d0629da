// Lemmas on counting marks, which is how a sweep knows that all or none of a span has survived.

part of space

proof fn counts_add_up(bitmap: [u64], from: Int, middle: Int, to: Int) {
  require from <= middle <= to
  decreases middle - from
  claim bit_count(bitmap, from, to)
    == bit_count(bitmap, from, middle) + bit_count(bitmap, middle, to)

  if from < middle { counts_add_up(bitmap, from + 1, middle, to) }
}

proof fn lowest_one(bits: u64) {
  claim bits.count_ones() == (bits >> 1).count_ones() + Int((bits & 1) == 1) by bits
}

proof fn ones_from(bitmap: [u64], index: Int, bit: Int) {
  require 0 <= index < bitmap.size, 0 <= bit < 64
  decreases 64 - bit
  claim (bitmap[index] >> bit).count_ones() == bit_count(bitmap, 64 * index + bit, 64 * index + 64)

  lowest_one(bitmap[index] >> bit)
  unfold bit_at(bitmap, 64 * index + bit)
  if bit < 63 {
    ones_from(bitmap, index, bit + 1)
    prove (bitmap[index] >> bit) >> 1 == bitmap[index] >> (bit + 1)
  }
}

proof fn ones_in(bitmap: [u64], from: Int, to: Int) {
  require 0 <= from <= to <= bitmap.size
  decreases to - from
  claim bitmap[from..to].sum(bits => bits.count_ones()) == bit_count(bitmap, 64 * from, 64 * to)

  if from < to {
    ones_in(bitmap, from + 1, to)
    ones_from(bitmap, from, 0)
    counts_add_up(bitmap, 64 * from, 64 * from + 64, 64 * to)
  }
}

proof fn none_are_set(bitmap: [u64], from: Int, to: Int) {
  decreases to - from
  claim if bit_count(bitmap, from, to) == 0 {
    every at in from..to { not bit_at(bitmap, at) }
  }

  if from < to { none_are_set(bitmap, from + 1, to) }
}

// A subset that's as large as the whole has left nothing out.
proof fn all_are_set(part: [u64], whole: [u64], from: Int, to: Int) {
  require every at in from..to { bit_at(whole, at) or not bit_at(part, at) }
  decreases to - from
  claim bit_count(part, from, to) <= bit_count(whole, from, to)
  claim if bit_count(part, from, to) == bit_count(whole, from, to) {
    every at in from..to { bit_at(part, at) == bit_at(whole, at) }
  }

  if from < to { all_are_set(part, whole, from + 1, to) }
}
