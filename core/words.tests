fn two_pages() -> Words {
  var words = Words.new()
  words.grow_to(2 * page_words)
  words
}

fn looks_like_stamp(cell: Stamp) -> Bool { not first_marker <= i32.wrap(u32(cell)) < narrow_end }

fn expect_kept(values: [Int]) {
  var words = two_pages(), plain = List.filled(2 * page_words, 0)
  for index, value in values {
    at = page_words - 2 + index % 4
    words.set(at, value)
    plain[at] = value
    expect not looks_like_stamp(words.stamp_at(at))
    if value >= 0 and Size.of(value) is some(size) {
      expect words.get_size(at) == size and (words.get_pointer(at) else 0) == size
      expect (words.get_pointer(at) is none) == (size == 0)
      expect not words.is_above(at, size) and (size == 0 or words.is_above(at, size - 1))
    }

    for near in at - 2..=at + 2 { expect words.get(near) == plain[near] }
  }
}

test "a word keeps any value, and never looks like a stamp" (values: List<Int>) {
  expect_kept(values)
}

test "the values at the edges of each range are kept" {
  edges = [0, first_marker, first_narrow, narrow_end, 1 << 31, -(1 << 31), 1 << 32, 1 << 55]
  expect_kept(edges.flat_map(edge => [edge - 1, edge, edge + 1].list()))
  expect_kept([Int.min_value(), Int.max_value(), -1, 0, Int.max_value(), Int.min_value()])
}

test "stamps fill the rest of a cell's range" {
  for number in [0, (1 << 30) - 1, 1 << 30, stamp_count - 1] {
    expect looks_like_stamp(stamp(number))
  }

  expect (i32.wrap(u32(stamp(0))), i32.wrap(u32(stamp(stamp_count - 1))))
    == (narrow_end, first_marker - 1)
}

test "a page takes four bytes a word, and nine while it has a row" {
  var words = two_pages()
  words.set(0, narrow_end - 1)
  words.set(1, first_narrow)
  expect words.stored_bytes() == (4 + 4) * page_words

  words.set(page_words, narrow_end)
  expect words.stored_bytes() == (4 + 9) * page_words

  words.drop_rows(1, 2)
  expect words.stored_bytes() == (4 + 4) * page_words
}
