// Which objects and references a heap has after an undo or a redo.
import partitions { Declaration, ObjectHeap }
import ../houses { make_part }

test "an undone part is refused, and doesn't stand for the next one" {
  var heap = ObjectHeap.new()
  ids = houses.declare(edit heap)
  saved = heap.save()
  undone = heap.allocate(ids.part)
  heap.restore(saved)
  next = make_part(edit heap, ids, 2700)
  expect heap.set_number(undone, ids.price, 1) fails :freed
  expect not heap.has(undone) and heap.number(next, ids.price) == 2700

  heap.restore(saved)
  third = heap.allocate(ids.part)
  expect heap.number(each(undone, next), ids.price) fails :freed
  expect heap.has(third)
}

test "an undo gives back the pages, and a reference past their end is refused without a panic" {
  var heap = ObjectHeap.new()
  ids = houses.declare(edit heap)
  saved = heap.save()
  parts = List.filled_by(100_000, _ => heap.allocate(ids.part))
  heap.restore(saved)
  expect not heap.has(parts[99_999])
  expect heap.number(parts[99_999], ids.price) fails :freed
  expect (heap.used_bytes(), heap.reserved_bytes()) == (0, 4096)
}

test "each saved state has its own objects, even if they were freed in between" {
  var heap = ObjectHeap.new()
  ids = houses.declare(edit heap)
  part = make_part(edit heap, ids, 2400)
  wall = heap.allocate(ids.wall)
  heap.set_pointer(wall, ids.stud, part)
  heap.hold(wall)
  first = heap.save()

  stud = heap.pointer(wall, ids.stud) else panic("the wall has a part")
  heap.release(wall)
  expect heap.collect_all().freed_objects == 2
  later = make_part(edit heap, ids, 2700)
  heap.hold(later)
  second = heap.save()

  for _ in 0..2 {
    heap.restore(first)
    expect part == stud and heap.pointer(wall, ids.stud) == part
    expect heap.number(part, ids.price) == 2400 and heap.number(stud, ids.price) == 2400
    expect heap.number(later, ids.price) fails :freed
    expect heap.collect_all().freed_objects == 0

    heap.restore(second)
    expect heap.number(later, ids.price) == 2700
    expect heap.number(part, ids.price) fails :freed
    expect heap.number(stud, ids.price) fails :freed
  }
}

test "an object of an undone type is refused as freed, whatever type takes its number" {
  var heap = ObjectHeap.new()
  saved = heap.save()
  heap.declare([Declaration { name: "Roof", items: :number }])
  roof = heap.allocate(heap.type_named("Roof"), 1)
  heap.restore(saved)
  expect heap.type_named("Roof") fails :unknown_type("Roof")
  if each(false, true) {
    ids = houses.declare(edit heap)
    expect heap.allocate(ids.part) != roof
  }

  expect not heap.has(roof)
  expect heap.number_at(roof, 0) fails :freed
  expect heap.length(roof) fails :freed
  expect heap.hold(roof) fails :freed
}

test "a heap can't go to another heap's saved state" {
  var other = ObjectHeap.new(), heap = ObjectHeap.new()
  (other_ids, ids) = (houses.declare(edit other), houses.declare(edit heap))
  (foreign, part) = (other.allocate(other_ids.part), heap.allocate(ids.part))
  expect heap.restore(other.save()) fails :wrong_heap
  expect heap.has(part) and not heap.has(foreign)
}
