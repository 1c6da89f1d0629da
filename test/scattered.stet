// Checks that walls which aren't being collected don't slow the quotes down, however their free
// pages lie.
import partitions { Declaration, ObjectHeap }
import random

const page_count = 40_000
const items_in_a_page = 510

// This leaves room for a busy machine. A search that visits each gap is far slower still.
const max_slowdown = 8

fn main() {
  check_pace("every other page", List.filled_by(page_count, page => page % 2 == 0), [1000])

  for seed in 0..12 {
    var rng = random.new(seed)
    lengths = List.filled_by(4, _ => rng.below(100 << rng.below(8)))
    check_pace("seed {seed}", any_survivors(edit rng), lengths)
  }
}

// Some heaps begin with a longer gap, which the quotes fill and free again and again.
fn any_survivors(edit rng: random.Rng) -> List<Bool> {
  longest_gap = 1 + rng.below(5)
  var is_kept = List.filled(rng.below(12), false)
  while is_kept.size < page_count {
    is_kept.grow_by(1 + rng.below(3), true)
    is_kept.grow_by(1 + rng.below(longest_gap), false)
  }

  is_kept
}

fn check_pace(name: Str, is_kept: [Bool], lengths: [Int]) {
  usual = time_quotes(heap_with_walls([]), lengths)
  scattered = time_quotes(heap_with_walls(is_kept), lengths)
  Console.print("{name}: {usual} with no walls, and {scattered} among their gaps")
  if scattered > usual * max_slowdown { panic("the gaps between walls slow the quotes down") }
}

// Each wall fills a page.
fn heap_with_walls(is_kept: [Bool]) -> ObjectHeap {
  var heap = ObjectHeap.new()
  heap.declare(["Wall", "Quote"].map(name => Declaration { name, items: :number }))
  for is_held in is_kept {
    wall = heap.allocate(heap.type_named("Wall"), items_in_a_page)
    if is_held { heap.hold(wall) }
  }

  heap.collect_all()
  heap
}

// Returns the best of many short tries, since the machine may be busy during any one of them.
fn time_quotes(take heap: ObjectHeap, lengths: [Int]) -> Duration {
  quote = heap.type_named("Quote")
  var best = 24h
  for _ in 0..30 {
    start = Clock.monotonic()
    for _ in 0..50 {
      for length in lengths { _ = heap.allocate(quote, length) }
      heap.collect_types([quote])
    }

    best = min(best, Clock.monotonic() - start)
  }

  best
}
