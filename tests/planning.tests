import partitions { ObjectHeap, Options, Ref }
import ./helpers { names }
import ./houses { Houses }

// Returns the first of a chain of walls, each with a part, and holds it.
fn build_walls(edit heap: ObjectHeap, ids: Houses, count: Int) -> Ref {
  var first = heap.allocate(ids.wall)
  for _ in 1..count {
    wall = heap.allocate(ids.wall)
    heap.set_pointer(wall, ids.next, first)
    heap.set_pointer(wall, ids.stud, heap.allocate(ids.part))
    first = wall
  }

  heap.hold(first)
  first
}

fn discard_quote(edit heap: ObjectHeap, ids: Houses, wall: Ref) {
  cuts = heap.allocate(ids.cut_list, 3)
  heap.set_pointer_at(cuts, 0, wall)
  heap.set_pointer(heap.allocate(ids.quote), ids.cuts, cuts)
}

test "a heap with no types or no objects has nothing worth collecting" {
  var heap = ObjectHeap.new()
  if each(false, true) { _ = houses.declare(edit heap) }
  expect heap.collect().types.is_empty()
}

test "discarded quotes and cut lists are collected without tracing anything" {
  var heap = ObjectHeap.new()
  ids = houses.declare(edit heap)
  wall = build_walls(edit heap, ids, 1000)
  heap.collect()
  for _ in 0..100 { discard_quote(edit heap, ids, wall) }

  plan = heap.plan().filter(each => each.types != [ids.mesh])
  expect plan.map(each => (each.bytes, each.garbage_bytes, each.cost, each.is_chosen)) == [
    (2400, 2400, 37, true),
    (4000, 4000, 62, true),
    (24_000, 128, 24_247, false),
    (15_984, 80, 16_153, false),
  ]

  done = heap.collect()
  expect names(heap, done.types) == "Quote CutList"
  expect (done.traced_objects, done.freed_objects) == (0, 200)
}

test "garbage behind live objects waits until it pays for tracing them" {
  (trace_cost, too_few, enough) = each((u16(100), 2400, 2450), (u16(300), 6770, 6820))
  var heap = ObjectHeap.new(Options { trace_cost })
  ids = houses.declare(edit heap)
  _ = build_walls(edit heap, ids, 1000)
  heap.collect_all()
  _ = heap.allocate(ids.part)
  heap.collect_all()  // This shows the heap that parts have stopped surviving.

  for _ in 0..too_few { _ = heap.allocate(ids.part) }
  expect heap.collect().types.is_empty()

  for _ in too_few..enough { _ = heap.allocate(ids.part) }
  done = heap.collect()
  expect names(heap, done.types) == "Quote CutList Wall Part" and done.freed_objects == enough
}

test "walls that no root could lead to are collected at once" {
  var heap = ObjectHeap.new()
  ids = houses.declare(edit heap)
  wall = build_walls(edit heap, ids, 1000)
  heap.collect()
  expect heap.collect().types.is_empty()

  heap.release(wall)
  expect heap.collect().freed_objects == 1999
}

test "old walls that die unnoticed are found in the end" {
  var heap = ObjectHeap.new(Options { interval_bytes: 4096 })
  ids = houses.declare(edit heap)
  wall = build_walls(edit heap, ids, 200)
  heap.collect()
  heap.set_pointer(wall, ids.next, none)

  for _ in 0..2500 {
    discard_quote(edit heap, ids, wall)
    heap.collect_if_due()
  }

  expect heap.object_count(ids.wall) == 1 and heap.object_count(ids.part) == 1
}

test "a type that once always survived doesn't fill the heap when it stops" {
  var heap = ObjectHeap.new(Options { interval_bytes: 4096 })
  ids = houses.declare(edit heap)
  _ = build_walls(edit heap, ids, 500)
  heap.collect()

  live_bytes = heap.used_bytes()
  for _ in 0..20_000 {
    _ = heap.allocate(ids.wall)
    if heap.collect_if_due() is not none { expect heap.used_bytes() <= 4 * live_bytes }
  }
}

test "a collection is due each time that the interval has been allocated" {
  var heap = ObjectHeap.new(Options { interval_bytes: 48 })
  ids = houses.declare(edit heap)
  freed = List.filled_by(6, _ => {
    _ = heap.allocate(ids.part)
    heap.collect_if_due()?.freed_objects else -1
  })

  expect freed == [-1, -1, 3, -1, -1, 3]
}
