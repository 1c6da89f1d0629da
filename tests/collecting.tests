import partitions { Declaration, ObjectHeap }
import ./helpers { names }
import ./houses

test "collecting cut lists takes in quotes, and neither traces nor frees a wall" {
  var heap = ObjectHeap.new()
  ids = houses.declare(edit heap)
  wall = heap.allocate(ids.wall)
  lost_wall = heap.allocate(ids.wall)
  cuts = heap.allocate(ids.cut_list, 1)
  lost_cuts = heap.allocate(ids.cut_list, 1)
  quote = heap.allocate(ids.quote)
  heap.set_pointer_at(cuts, 0, wall)
  heap.set_pointer(quote, ids.cuts, cuts)
  heap.hold(quote)

  done = heap.collect_types([ids.cut_list])
  expect names(heap, done.types) == "Quote CutList"
  expect (done.traced_objects, done.freed_objects, done.freed_bytes) == (2, 1, 24)
  expect heap.has(cuts) and not heap.has(lost_cuts) and heap.has(lost_wall)

  expect heap.collect_all().freed_objects == 1
  expect heap.has(wall) and not heap.has(lost_wall)
}

test "an object that only a newly declared type points at survives" {
  var heap = ObjectHeap.new()
  ids = houses.declare(edit heap)
  wall = heap.allocate(ids.wall)
  quote = heap.allocate(ids.quote)
  heap.hold(wall)

  heap.declare([houses.special_order()])
  special = heap.allocate(heap.type_named("SpecialOrder"))
  heap.set_pointer(wall, ids.stud, special)
  heap.set_pointer(special, heap.pointer_field(special.type_id(), "quote"), quote)
  expect heap.collect_types([ids.quote]).freed_objects == 0

  heap.release(wall)
  expect heap.collect_types([ids.quote]).freed_objects == 3
}

test "the types to collect may be none, or be repeated" {
  var heap = ObjectHeap.new()
  ids = houses.declare(edit heap)
  (kept, lost) = (heap.allocate(ids.quote), heap.allocate(ids.quote))
  heap.hold(kept)
  expect heap.collect_types([]).types.is_empty() and heap.has(lost)

  done = heap.collect_types([ids.cut_list, ids.quote, ids.cut_list, ids.quote])
  expect names(heap, done.types) == "Quote CutList"
  expect heap.has(kept) and not heap.has(lost)
}

test "holds are counted" {
  var heap = ObjectHeap.new()
  ids = houses.declare(edit heap)
  part = heap.allocate(ids.part)
  heap.hold(part)
  heap.hold(part)
  heap.release(part)
  expect heap.collect_all().freed_objects == 0

  heap.release(part)
  expect heap.release(part) fails :not_held
  expect heap.collect_all().freed_objects == 1
}

test "a freed object is refused, even once another of its type has its slot" {
  var heap = ObjectHeap.new()
  ids = houses.declare(edit heap)
  wall = heap.allocate(ids.wall)
  freed = heap.allocate(ids.wall)
  freed_quote = heap.allocate(ids.quote, 1)
  heap.hold(wall)
  heap.collect_all()
  if each(false, true) { expect heap.allocate(ids.wall) != freed }

  expect heap.pointer(freed, ids.next) fails :freed
  expect heap.set_pointer(freed, ids.next, wall) fails :freed
  expect heap.set_pointer(wall, ids.next, freed) fails :freed
  expect heap.length(freed_quote) fails :freed
  expect heap.set_number_at(freed_quote, 0, 1) fails :freed
  expect heap.number_at(freed_quote, -1) fails :index_out_of_range
  expect heap.pointer_at(freed_quote, 0) fails :no_such_items
  expect heap.hold(freed) fails :freed
  expect heap.release(freed) fails :freed
}

test "a long ring survives whole, and then is freed whole" {
  var heap = ObjectHeap.new()
  ids = houses.declare(edit heap)
  walls = List.filled_by(100_000, _ => heap.allocate(ids.wall))
  for index, wall in walls {
    heap.set_pointer(wall, ids.next, walls[(index + 1) % walls.size])
  }

  heap.hold(walls[5])
  expect heap.collect_all().traced_objects == 100_000

  heap.release(walls[5])
  expect heap.collect_all().freed_objects == 100_000 and heap.used_bytes() == 0
}

test "pages that one type frees are used by another" {
  var heap = ObjectHeap.new()
  ids = houses.declare(edit heap)
  for _ in 0..10_000 { _ = heap.allocate(ids.wall) }
  reserved = heap.reserved_bytes()
  expect 240_000 <= reserved <= 250_000

  heap.collect_all()
  _ = heap.allocate(ids.cut_list, 20_000)
  for _ in 0..1000 { _ = heap.allocate(ids.part) }
  expect heap.reserved_bytes() == reserved
}

test "a reference can be a key, and a slot's next object is a different one" {
  var heap = ObjectHeap.new()
  ids = houses.declare(edit heap)
  seen = Set.of([heap.allocate(ids.part)])
  heap.collect_all()
  expect not seen.has(heap.allocate(ids.part))
}

test "another heap's field can't store a pointer that the declared types rule out" {
  var heap = ObjectHeap.new(), other = ObjectHeap.new()
  ids = houses.declare(edit heap)
  other.declare([Declaration { name: "Any", fields: [("link", :pointer("Any"))] }])
  link = other.pointer_field(other.type_named("Any"), "link")

  part = heap.allocate(ids.part)
  wall = heap.allocate(ids.wall)
  expect heap.set_pointer(part, link, part) fails :no_such_field
  expect heap.set_pointer(wall, link, wall) fails :wrong_target
}

test "objects that are already there keep their types when a declaration reorders the rest" {
  var heap = ObjectHeap.new()
  ids = houses.declare(edit heap)
  (part, wall) = (heap.allocate(ids.part), heap.allocate(ids.wall))
  heap.declare([houses.special_order()])

  heap.set_pointer(wall, ids.stud, part)
  expect heap.set_pointer(wall, ids.stud, wall) fails :wrong_target
  expect heap.number(wall, ids.price) fails :no_such_field
}

test "thousands of roots keep all that they lead to" {
  var heap = ObjectHeap.new()
  ids = houses.declare(edit heap)
  for index in 0..5000 {
    wall = heap.allocate(ids.wall)
    heap.set_pointer(wall, ids.stud, heap.allocate(ids.part))
    if index % 2 == 0 { heap.hold(wall) }
  }

  done = heap.collect_all()
  expect (done.traced_objects, done.freed_objects) == (5000, 5000)
}

test "the freed objects of a page are refused, however few of the others survive" {
  var heap = ObjectHeap.new()
  ids = houses.declare(edit heap)
  spacing = each(1, 2, 5, 200)
  parts = List.filled_by(600, _ => heap.allocate(ids.part))
  for index, part in parts {
    heap.set_number(part, ids.price, index)
    if index % spacing == 0 { heap.hold(part) }
  }

  heap.collect_all()
  for index, part in parts {
    expect heap.has(part) == (index % spacing == 0)
    if heap.has(part) { expect heap.number(part, ids.price) == index }
  }
}
