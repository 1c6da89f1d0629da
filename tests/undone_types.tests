import partitions { Declaration, ObjectHeap }
import ./catalogs

test "an undone type and its field are refused, and work again after a redo" {
  var heap = ObjectHeap.new()
  ids = catalogs.declare(edit heap)
  first = heap.save()
  heap.declare([Declaration { name: "Door", fields: [("width", :number)] }])
  door_type = heap.type_named("Door")
  width = heap.number_field(door_type, "width")
  door = heap.allocate(door_type)
  heap.set_number(door, width, 800)
  second = heap.save()

  heap.restore(first)
  expect heap.allocate(door_type) fails :no_such_type

  heap.declare([Declaration { name: "Invoice", fields: [("cents", :number)] }])
  invoice = heap.allocate(heap.type_named("Invoice"))
  cents = heap.number_field(invoice.type_id(), "cents")
  heap.set_number(invoice, cents, 500_000)
  expect heap.number(invoice, width) fails :no_such_field
  expect heap.set_number(invoice, width, 900) fails :no_such_field
  for length in [0, -1] { expect heap.allocate(door_type, length) fails :no_such_type }
  expect heap.name_of(door_type) fails :no_such_type
  expect heap.object_count(door_type) fails :no_such_type
  expect heap.number_field(door_type, "width") fails :no_such_type
  expect heap.chain(door_type, ids.wall) fails :no_such_type
  expect heap.collect_types([door_type]) fails :no_such_type
  expect heap.number(invoice, cents) == 500_000

  heap.restore(second)
  expect heap.number(door, width) == 800
  another = heap.allocate(door_type)
  expect heap.name_of(another.type_id()) == "Door"
  expect heap.number(door, cents) fails :no_such_field
}

test "declaring the same type again doesn't bring back the old one, or the fields that it added" {
  var heap = ObjectHeap.new()
  _ = catalogs.declare(edit heap)
  saved = heap.save()
  tall_wall = Declaration {
    name: "TallWall",
    parent: "Wall",
    fields: [("stud", :pointer("Part")), ("last", :weak_pointer("Part"))],
  }

  heap.declare([tall_wall])
  undone = heap.type_named("TallWall")
  height = heap.number_field(undone, "height")
  (stud, last) = (heap.pointer_field(undone, "stud"), heap.weak_pointer_field(undone, "last"))
  heap.restore(saved)
  heap.declare([tall_wall])
  wall = heap.allocate(heap.type_named("TallWall"))

  expect heap.pointer(wall, stud) fails :no_such_field
  expect heap.set_pointer(wall, stud, none) fails :no_such_field
  expect heap.weak_pointer(wall, last) fails :no_such_field
  expect heap.set_weak_pointer(wall, last, none) fails :no_such_field
  expect heap.allocate(undone) fails :no_such_type
  heap.set_number(wall, height, 3000)
  expect heap.number(wall, height) == 3000
}
