// Lemmas on counting marks, which is how a sweep knows that all or none of a span has survived.

part of bitmap

proof fn counts_add_up(marks: Bitmap, from: Int, middle: Int, to: Int) {
  require from <= middle <= to
  decreases middle - from
  claim marks.count(from, to) == marks.count(from, middle) + marks.count(middle, to)

  if from < middle { counts_add_up(marks, from + 1, middle, to) }
}

proof fn ones_from(marks: Bitmap, index: Int, bit: Int) {
  require 0 <= index < marks.blocks.size, 0 <= bit < 64
  decreases 64 - bit
  claim (marks.blocks[index] >> bit).count_ones() == marks.count(64 * index + bit, 64 * index + 64)

  if bit < 63 { ones_from(marks, index, bit + 1) }
}

proof fn ones_in(marks: Bitmap, from: Int, to: Int) {
  require 0 <= from <= to <= marks.blocks.size
  decreases to - from
  claim marks.blocks[from..to].sum(bits => bits.count_ones()) == marks.count(64 * from, 64 * to)

  if from < to {
    ones_in(marks, from + 1, to)
    ones_from(marks, from, 0)
    counts_add_up(marks, 64 * from, 64 * from + 64, 64 * to)
  }
}

pub proof fn none_are_set(marks: Bitmap, from: Int, to: Int) {
  decreases to - from
  claim if marks.count(from, to) == 0 {
    every at in from..to { not marks.has(at) }
  }

  if from < to { none_are_set(marks, from + 1, to) }
}

// A subset that's as large as the whole has left nothing out.
pub proof fn all_are_set(part: Bitmap, whole: Bitmap, from: Int, to: Int) {
  require every at in from..to { whole.has(at) or not part.has(at) }
  decreases to - from
  claim part.count(from, to) <= whole.count(from, to)
  claim if part.count(from, to) == whole.count(from, to) {
    every at in from..to { part.has(at) == whole.has(at) }
  }

  if from < to { all_are_set(part, whole, from + 1, to) }
}
