import random

// A page past the end counts as free.
fn plain_find(is_free: [Bool], count: Size) -> Size {
  var first = 0
  for page, is_usable in is_free {
    if page == first + count { break }
    if not is_usable { first = page + 1 }
  }

  first
}

test "the run that's found is the lowest that fits" (seed: u32) {
  var rng = random.new(seed), free = FreePages.new()
  var is_free = List<Bool>(), spans = List<(Size, Size)>()
  scale = 1 + rng.below(9)
  for _ in 0..8 {
    for _ in 0..rng.below(80) {
      count = 1 + rng.below(1 << rng.below(scale))
      first = free.find(count, is_free.size)
      expect first == plain_find(is_free, count)

      free.remove(first, first + count)
      is_free.grow_to(first + count, false)
      is_free[first..first + count].fill(false)
      spans.push((first, first + count))
    }

    for _ in 0..rng.below(spans.size + 1) {
      (first, end) = spans.swap_remove(rng.below(spans.size))
      free.add(first, end)
      is_free[first..end].fill(true)
    }
  }
}

test "a run that only just fits is found, wherever the blocks divide it" {
  (first, count) = (each(0, 1, 63, 64, 65, 128), each(1, 63, 64, 65, 128, 256))
  var free = FreePages.new()
  free.add(first, first + count)
  expect free.find(count, 1000) == first
  expect free.find(count + 1, 1000) == 1000
  expect free.find(count + 1, first + count) == first
}
