// Checks that walls which remember their last quotes add nothing to a collection of the quotes.
import partitions { Collection, Declaration, ObjectHeap }

const quote_count = 10_000_000
const batch = 100_000

// This leaves room for a busy machine. A visit to each wall would be far slower still.
const max_slowdown = 4

fn main() {
  (few, many) = (median_pause(20_000), median_pause(2_000_000))
  if many > few * max_slowdown { panic("the pause grows with the number of weak pointers") }
}

fn median_pause(wall_count: Size) -> Duration {
  var heap = ObjectHeap.new()
  heap.declare([
    Declaration { name: "Wall", fields: [("height", :number), ("last", :weak_pointer("Quote"))] },
    Declaration { name: "Quote", fields: [("cents", :number), ("wall", :pointer("Wall"))] },
    Declaration { name: "Cache", items: :weak_pointer("Quote") },
  ])

  (wall_type, quote_type) = (heap.type_named("Wall"), heap.type_named("Quote"))
  last = heap.weak_pointer_field(wall_type, "last")
  quoted_wall = heap.pointer_field(quote_type, "wall")
  walls = List.filled_by(wall_count, _ => heap.allocate(wall_type))
  for wall in walls { heap.hold(wall) }

  expected = Collection { types: [quote_type], freed_objects: batch, freed_bytes: 24 * batch }
  var pauses = List<Duration>()
  for number in 0..quote_count {
    (wall, quote) = (walls[number % wall_count], heap.allocate(quote_type))
    heap.set_pointer(quote, quoted_wall, wall)
    heap.set_weak_pointer(wall, last, quote)
    if heap.weak_pointer(wall, last) != quote { panic("a wall has lost its quote") }
    if (number + 1) % batch != 0 { continue }

    start = Clock.monotonic()
    done = heap.collect_types([quote_type])
    pauses.push(Clock.monotonic() - start)
    if done != expected { panic("a collection didn't just free the quotes") }
  }

  if walls.any(wall => heap.weak_pointer(wall, last) is not none) {
    panic("a wall still has a freed quote")
  }

  median = pauses.sorted()[pauses.size / 2]
  Console.print(
    "{wall_count.with_commas()} walls: {median} a pause, in {heap.reserved_bytes() >> 20} MiB"
  )
  median
}
