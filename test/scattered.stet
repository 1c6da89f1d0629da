// Checks that walls which aren't being collected don't slow the quotes down, however their free
// pages lie.
import partitions { Declaration, ObjectHeap }

const page_count = 40_000
const items_in_a_page = 510

// This leaves room for a busy machine. A search that visits each gap is far slower still.
const max_slowdown = 8

fn main() {
  usual = time_quotes(heap_with_walls(0))
  scattered = time_quotes(heap_with_walls(page_count))
  Console.print("{usual} with no walls, and {scattered} among their gaps")
  if scattered > usual * max_slowdown { panic("the gaps between walls slow the quotes down") }
}

// Each wall fills a page, and every other one has been freed.
fn heap_with_walls(count: Size) -> ObjectHeap {
  var heap = ObjectHeap.new()
  heap.declare(["Wall", "Quote"].map(name => Declaration { name, items: :number }))
  for page in 0..count {
    wall = heap.allocate(heap.type_named("Wall"), items_in_a_page)
    if page % 2 == 0 { heap.hold(wall) }
  }

  heap.collect_all()
  heap
}

// Returns the best of many short tries, since the machine may be busy during any one of them.
fn time_quotes(take heap: ObjectHeap) -> Duration {
  quote = heap.type_named("Quote")
  var best = 24h
  for _ in 0..30 {
    start = Clock.monotonic()
    for _ in 0..50 {
      _ = heap.allocate(quote, 1000)
      heap.collect_types([quote])
    }

    best = min(best, Clock.monotonic() - start)
  }

  best
}
