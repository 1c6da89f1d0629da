import random

fn space_for_one_type() -> Space {
  var space = Space.new()
  space.set_ranks([0])
  space
}

test "a size's class is the smallest that fits, and wastes under a quarter" {
  for words in List.filled_by(5000, n => n + 2) + [1 << 40, (1 << 40) + 1] {
    class = size_class(words)
    expect class_words(class - 1) < words <= class_words(class)
    expect 4 * class_words(class) < 5 * words
  }
}

test "slots are zeroed, and never overlap what survived" (seed: u32) {
  var rng = random.new(seed), space = space_for_one_type(), objects = List<(Int, Size)>()
  var pools = [1, 3, 64, 200, 512, 700, 1536].map(words => Pool.new(TypeIndex(0), words))
  for _ in 0..8 {
    for _ in 0..rng.below(60) {
      index = rng.below(pools.size)
      address = pools[index].allocate(edit space)
      expect space.words.stamp_at(address) == space.ledger.stamp
      for at in address + 1..address + pools[index].slot_words {
        expect space.words.get(at) == 0
        space.words.set(at, address)
      }

      objects.push((index, address))
    }

    swept = rng.below(pools.size)
    survival = rng.below(3)
    pools[swept].unmark(edit space)
    objects.retain(((index, _)) => index != swept or rng.below(3) < survival)
    for (index, address) in objects {
      if index == swept { space.mark(address) }
    }

    pools[swept].sweep(edit space)
    expect pools[swept].object_count == objects.count(((index, _)) => index == swept)
    expect space.starts.count_range(0, space.starts.size()) == objects.size + 1
  }

  for (index, address) in objects {
    expect space.is_marked(address) and space.words.stamp_at(address) == space.ledger.stamp
    for at in address + 1..address + pools[index].slot_words {
      expect space.words.get(at) == address
    }
  }
}

test "the gaps between survivors are filled before the space grows" {
  var space = space_for_one_type(), pool = Pool.new(TypeIndex(0), 4)
  addresses = List.filled_by(256, _ => pool.allocate(edit space))
  pool.unmark(edit space)
  for address in addresses {
    if address % 12 == 0 { space.mark(address) }
  }

  pool.sweep(edit space)
  for address in addresses {
    if address % 12 != 0 { expect pool.allocate(edit space) == address }
  }
}

test "freed pages join up for a larger slot, which skips a gap that's too short" {
  var space = space_for_one_type()
  var small = Pool.new(TypeIndex(0), page_words)
  var large = Pool.new(TypeIndex(0), 3 * page_words)
  for _ in 0..8 { _ = small.allocate(edit space) }
  small.unmark(edit space)
  for page in [3, 7] { space.mark(page * page_words) }
  small.sweep(edit space)

  expect large.allocate(edit space) == 4 * page_words
  expect large.allocate(edit space) == 8 * page_words  // This takes the last page, and two more.
  expect small.allocate(edit space) == 1 * page_words
  expect space.words.count() == 11 * page_words
}

test "the last type of the last era has the free pages' tag, and its freed objects are refused" {
  var space = Space.new()
  space.set_ranks(List.filled(1 << 24, 0))
  skip_to_epoch(edit space, (1 << 39) - 3)
  _ = space.begin_epoch_after(space.ledger.epoch)

  last_type = TypeIndex((1 << 24) - 1)
  (stamp, tag) = (space.ledger.stamp, space.tag_for(last_type))
  expect tag == free_tag and type_in(tag) == last_type

  // A span of the larger slots has several pages.
  var pool = Pool.new(last_type, each(4, 700))
  addresses = List.filled_by(200, _ => pool.allocate(edit space))
  expect addresses.all(address => space.mismatch(address, stamp, tag) == 0)

  _ = space.begin_epoch_after(space.ledger.epoch)
  pool.unmark(edit space)
  space.mark(addresses[0])
  pool.sweep(edit space)
  expect addresses.filter(address => space.mismatch(address, stamp, tag) == 0) == [addresses[0]]
}

test "the stamps in free pages are erased when the last type is declared" {
  var space = space_for_one_type(), pool = Pool.new(TypeIndex(0), 4)
  (address, stamp) = (pool.allocate(edit space), space.ledger.stamp)
  pool.unmark(edit space)
  pool.sweep(edit space)

  space.set_ranks(List.filled(1 << 24, 0))
  expect space.mismatch(address, stamp, free_tag) != 0
}
