import partitions { ObjectHeap }
import ./designs { build_wall }

test "an undone wall is refused, and doesn't stand for the next one" {
  var heap = ObjectHeap.new()
  ids = designs.declare(edit heap)
  saved = heap
  undone = heap.allocate(ids.wall)
  heap = copy saved
  next = build_wall(edit heap, ids, 2700)
  expect heap.set_number(undone, ids.height, 1) fails :freed
  expect not heap.has(undone) and heap.number(next, ids.height) == 2700

  heap = copy saved
  third = heap.allocate(ids.wall)
  expect heap.number(each(undone, next), ids.height) fails :freed
  expect heap.has(third)
}

test "an undo gives back the pages, and a reference past their end is refused without a panic" {
  var heap = ObjectHeap.new()
  ids = designs.declare(edit heap)
  saved = heap
  walls = List.filled_by(100_000, _ => heap.allocate(ids.wall))
  heap = copy saved
  expect not heap.has(walls[99_999])
  expect heap.number(walls[99_999], ids.height) fails :freed
  expect (heap.used_bytes(), heap.reserved_bytes()) == (0, 4096)
}
