import partitions { Declaration, ObjectHeap }
import ./houses

test "an undone type and its field are refused, and work again after a redo" {
  var heap = ObjectHeap.new()
  ids = houses.declare(edit heap)
  first = heap.save()
  heap.declare([Declaration { name: "Door", fields: [("width", :number)] }])
  door_type = heap.type_named("Door")
  width = heap.number_field(door_type, "width")
  door = heap.allocate(door_type)
  heap.set_number(door, width, 800)
  second = heap.save()

  heap.restore(first)
  expect heap.allocate(door_type) fails :no_such_type

  heap.declare([Declaration { name: "Invoice", fields: [("cents", :number)] }])
  invoice = heap.allocate(heap.type_named("Invoice"))
  cents = heap.number_field(invoice.type_id(), "cents")
  heap.set_number(invoice, cents, 500_000)
  expect heap.number(invoice, width) fails :no_such_field
  expect heap.set_number(invoice, width, 900) fails :no_such_field
  for length in [0, -1] { expect heap.allocate(door_type, length) fails :no_such_type }
  expect heap.name_of(door_type) fails :no_such_type
  expect heap.object_count(door_type) fails :no_such_type
  expect heap.number_field(door_type, "width") fails :no_such_type
  expect heap.chain(door_type, ids.wall) fails :no_such_type
  expect heap.collect_types([door_type]) fails :no_such_type
  expect heap.number(invoice, cents) == 500_000

  heap.restore(second)
  expect heap.number(door, width) == 800
  another = heap.allocate(door_type)
  expect heap.name_of(another.type_id()) == "Door"
  expect heap.number(door, cents) fails :no_such_field
}

test "declaring the same type again doesn't bring back the old one, or the fields that it added" {
  var heap = ObjectHeap.new()
  _ = houses.declare(edit heap)
  saved = heap.save()
  trim = Declaration {
    name: "Trim",
    parent: "Part",
    fields: [("spare", :pointer("Part")), ("last", :weak_pointer("Part"))],
  }

  heap.declare([trim])
  undone = heap.type_named("Trim")
  price = heap.number_field(undone, "price")
  (spare, last) = (heap.pointer_field(undone, "spare"), heap.weak_pointer_field(undone, "last"))
  heap.restore(saved)
  heap.declare([trim])
  part = heap.allocate(heap.type_named("Trim"))

  expect heap.pointer(part, spare) fails :no_such_field
  expect heap.set_pointer(part, spare, none) fails :no_such_field
  expect heap.weak_pointer(part, last) fails :no_such_field
  expect heap.set_weak_pointer(part, last, none) fails :no_such_field
  expect heap.allocate(undone) fails :no_such_type
  heap.set_number(part, price, 3000)
  expect heap.number(part, price) == 3000
}
