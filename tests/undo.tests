import partitions { Declaration, ObjectHeap }
import ./designs { build_wall }

test "an undone wall is refused, and doesn't stand for the next one" {
  var heap = ObjectHeap.new()
  ids = designs.declare(edit heap)
  saved = heap.save()
  undone = heap.allocate(ids.wall)
  heap.restore(saved)
  next = build_wall(edit heap, ids, 2700)
  expect heap.set_number(undone, ids.height, 1) fails :freed
  expect not heap.has(undone) and heap.number(next, ids.height) == 2700

  heap.restore(saved)
  third = heap.allocate(ids.wall)
  expect heap.number(each(undone, next), ids.height) fails :freed
  expect heap.has(third)
}

test "an undo gives back the pages, and a reference past their end is refused without a panic" {
  var heap = ObjectHeap.new()
  ids = designs.declare(edit heap)
  saved = heap.save()
  walls = List.filled_by(100_000, _ => heap.allocate(ids.wall))
  heap.restore(saved)
  expect not heap.has(walls[99_999])
  expect heap.number(walls[99_999], ids.height) fails :freed
  expect (heap.used_bytes(), heap.reserved_bytes()) == (0, 4096)
}

test "each saved state has its own objects, even if they were freed in between" {
  var heap = ObjectHeap.new()
  ids = designs.declare(edit heap)
  wall = build_wall(edit heap, ids, 2400)
  quote = heap.allocate(ids.quote)
  heap.set_pointer(quote, ids.quoted_wall, wall)
  heap.hold(quote)
  first = heap.save()

  quoted = heap.pointer(quote, ids.quoted_wall) else panic("the quote has a wall")
  heap.release(quote)
  expect heap.collect_all().freed_objects == 2
  later = build_wall(edit heap, ids, 2700)
  heap.hold(later)
  second = heap.save()

  for _ in 0..2 {
    heap.restore(first)
    expect wall == quoted and heap.pointer(quote, ids.quoted_wall) == wall
    expect heap.number(wall, ids.height) == 2400 and heap.number(quoted, ids.height) == 2400
    expect heap.number(later, ids.height) fails :freed
    expect heap.collect_all().freed_objects == 0

    heap.restore(second)
    expect heap.number(later, ids.height) == 2700
    expect heap.number(wall, ids.height) fails :freed
    expect heap.number(quoted, ids.height) fails :freed
  }
}

test "an object of an undone type is refused as freed, whatever type takes its number" {
  var heap = ObjectHeap.new()
  saved = heap.save()
  heap.declare([Declaration { name: "Roof", items: :number }])
  roof = heap.allocate(heap.type_named("Roof"), 1)
  heap.restore(saved)
  expect heap.type_named("Roof") fails :unknown_type("Roof")
  if each(false, true) {
    ids = designs.declare(edit heap)
    expect heap.allocate(ids.wall) != roof
  }

  expect not heap.has(roof)
  expect heap.number_at(roof, 0) fails :freed
  expect heap.length(roof) fails :freed
  expect heap.hold(roof) fails :freed
}

test "a heap can't go to another heap's saved state" {
  var other = ObjectHeap.new(), heap = ObjectHeap.new()
  (other_ids, ids) = (designs.declare(edit other), designs.declare(edit heap))
  (foreign, wall) = (other.allocate(other_ids.wall), heap.allocate(ids.wall))
  expect heap.restore(other.save()) fails :wrong_heap
  expect heap.has(wall) and not heap.has(foreign)
}
