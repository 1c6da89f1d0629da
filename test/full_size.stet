// Times the collector at full size. It also checks the results, and panics if one is wrong.
import partitions { Content, Declaration, ObjectHeap, Ref }
import random

const wall_count = 2_000_000
const quote_count = 30_000_000
const kept_quotes = 1000

// The heap is collected by partitions, or as a whole each time that it has doubled.
type Policy = partitioned | whole_heap

fn main() {
  for policy in Policy.all { time_quotes(policy) }
  time_scattered_trace(5_000_000)
  time_many_types(10_000)
}

fn time_quotes(policy: Policy) {
  var heap = ObjectHeap.new()
  heap.declare([
    Declaration { name: "Part", fields: [("cents", :number)] },
    Declaration { name: "Wall", fields: [("stud", :pointer("Part")), ("next", :pointer("Wall"))] },
    Declaration { name: "CutList", items: :pointer("Wall") },
    Declaration { name: "Quote", fields: [("cuts", :pointer("CutList")), ("draft", :number)] },
    Declaration { name: "Folder", items: :pointer("Quote") },
  ])

  (cut_list, quote_type) = (heap.type_named("CutList"), heap.type_named("Quote"))
  quote_cuts = heap.pointer_field(quote_type, "cuts")
  quote_draft = heap.number_field(quote_type, "draft")
  walls = build_walls(edit heap)
  folder = heap.allocate(heap.type_named("Folder"), kept_quotes)
  heap.hold(folder)
  heap.collect_all()

  var pauses = List<Duration>(), traced = 0, live_bytes = heap.used_bytes()
  start = Clock.monotonic()
  for draft in 0..quote_count {
    cuts = heap.allocate(cut_list, 4)
    for index in 0..4 {
      heap.set_pointer_at(cuts, index, walls[(draft + index) % wall_count])
    }

    quote = heap.allocate(quote_type)
    heap.set_pointer(quote, quote_cuts, cuts)
    heap.set_number(quote, quote_draft, draft)
    heap.set_pointer_at(folder, draft % kept_quotes, quote)
    if draft % 1024 != 0 { continue }

    before = Clock.monotonic()
    done = try_collect(edit heap, policy, live_bytes) else continue
    pauses.push(Clock.monotonic() - before)
    traced += done
    live_bytes = heap.used_bytes()
  }

  elapsed = Clock.monotonic() - start
  for draft in quote_count - kept_quotes..quote_count {
    quote = heap.pointer_at(folder, draft % kept_quotes) else panic("a quote is lost")
    cuts = heap.pointer(quote, quote_cuts) else panic("a cut list is lost")
    if heap.number(quote, quote_draft) != draft { panic("a quote has changed") }
    if heap.pointer_at(cuts, 0) != walls[draft % wall_count] { panic("a cut list has changed") }
  }

  if not walls.all(wall => heap.has(wall)) { panic("a wall is lost") }

  pauses.sort()
  var paused = 0s
  for pause in pauses { paused += pause }
  Console.print("{policy.name}: {elapsed}, of which {paused} in {pauses.size} collections")
  Console.print("  median pause {pauses[pauses.size / 2]}, longest {pauses[pauses.size - 1]}")
  Console.print(
    "  {traced.with_commas()} objects traced, {heap.reserved_bytes() >> 20} MiB of pages"
  )
}

// Returns how many objects were traced, if a collection was due.
fn try_collect(edit heap: ObjectHeap, policy: Policy, live_bytes: Size) -> Size? {
  match policy {
    :partitioned => heap.collect_if_due()?.traced_objects
    :whole_heap if heap.used_bytes() >= 2 * live_bytes => heap.collect_all().traced_objects
    :whole_heap => none
  }
}

fn build_walls(edit heap: ObjectHeap) -> List<Ref> {
  (part, wall_type) = (heap.type_named("Part"), heap.type_named("Wall"))
  (stud, next) = (heap.pointer_field(wall_type, "stud"), heap.pointer_field(wall_type, "next"))
  walls = List.filled_by(wall_count, _ => heap.allocate(wall_type))
  for index, wall in walls {
    heap.set_pointer(wall, stud, heap.allocate(part))
    heap.set_pointer(wall, next, walls[(index + 1) % wall_count])
  }

  heap.hold(walls[0])
  walls
}

// A tree whose nodes are in no order, so that nearly every one misses the cache.
fn time_scattered_trace(count: Size) {
  var heap = ObjectHeap.new(), rng = random.new(1)
  heap.declare([Declaration { name: "Node", items: :pointer("Node") }])
  node = heap.type_named("Node")
  var nodes = List.filled_by(count, _ => heap.allocate(node, 2))
  rng.shuffle(edit nodes)
  for index in 1..count {
    heap.set_pointer_at(nodes[(index - 1) / 2], index % 2, nodes[index])
  }

  heap.hold(nodes[0])

  start = Clock.monotonic()
  if heap.collect_all().traced_objects != count { panic("a node is lost") }
  Console.print("tracing {count.with_commas()} scattered objects: {Clock.monotonic() - start}")
}

// Each type points at three of the hundred before it. About half of them have only garbage.
fn time_many_types(count: Size) {
  var heap = ObjectHeap.new(), rng = random.new(2)
  declarations = List.filled_by(count, index => {
    fields = List.filled_by(min(index, 3), field => {
      ("{field}", Content.pointer("{index - 1 - rng.below(min(index, 100))}"))
    })

    Declaration { name: "{index}", fields }
  })

  start = Clock.monotonic()
  heap.declare(declarations)
  declared = Clock.monotonic() - start

  types = declarations.map(declaration => heap.type_named(declaration.name))
  for id in types {
    for _ in 0..rng.below(20) { heap.hold(heap.allocate(id)) }
  }

  heap.collect_all()
  for id in types {
    if rng.below(2) == 0 {
      for _ in 0..rng.below(45) { _ = heap.allocate(id) }
    }
  }

  before = Clock.monotonic()
  chosen = heap.plan().count(estimate => estimate.is_chosen)
  planned = Clock.monotonic() - before
  Console.print("{count.with_commas()} types: {declared} to declare, {planned} to choose {chosen}")
}
