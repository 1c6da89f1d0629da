import partitions { Declaration, ObjectHeap }
import ./houses { make_part }

test "another heap's part is refused, and doesn't stand for this heap's" {
  var other = ObjectHeap.new(), heap = ObjectHeap.new()
  (other_ids, ids) = (houses.declare(edit other), houses.declare(edit heap))
  foreign = other.allocate(other_ids.part)
  part = make_part(edit heap, ids, 2400)
  wall = heap.allocate(ids.wall)

  expect heap.set_number(foreign, ids.price, 1) fails :wrong_heap
  expect not heap.has(foreign) and foreign != part
  expect heap.number(foreign, ids.price) fails :wrong_heap
  expect heap.length(foreign) fails :wrong_heap
  expect heap.hold(foreign) fails :wrong_heap
  expect heap.release(foreign) fails :wrong_heap
  expect heap.set_pointer(wall, ids.stud, foreign) fails :wrong_heap
  expect heap.pointer(wall, ids.stud) is none and heap.number(part, ids.price) == 2400
}

test "a reference from a larger heap with more types is refused without a panic" {
  var other = ObjectHeap.new(), heap = ObjectHeap.new()
  _ = (houses.declare(edit other), houses.declare(edit heap))
  has_items = each(false, true)
  other.declare([Declaration { name: "Roof", items: if has_items { :number } else { none } }])
  roofs = List.filled_by(100_000, _ => other.allocate(other.type_named("Roof")))
  roof = roofs[99_999]

  expect not heap.has(roof)
  expect heap.hold(roof) fails :wrong_heap
  expect heap.length(roof) fails :wrong_heap
  if has_items {
    expect heap.number_at(roof, 0) fails :wrong_heap
  } else {
    expect heap.number_at(roof, 0) fails :no_such_items
  }
}

test "another heap's object ranks where a freed one does, whatever its type's number means here" {
  var other = ObjectHeap.new(), heap = ObjectHeap.new()
  other.declare([Declaration { name: "Mesh", items: :number }])
  mesh = other.allocate(other.type_named("Mesh"), 1)
  heap.declare([Declaration { name: "Folder", items: :pointer("Folder") }])
  folder = heap.allocate(heap.type_named("Folder"), 1)

  expect heap.pointer_at(mesh, -1) fails :no_such_items
  expect heap.number_at(mesh, -1) fails :index_out_of_range
  expect heap.number_at(mesh, each(0, 1)) fails :wrong_heap
  expect heap.set_pointer_at(folder, 1, mesh) fails :index_out_of_range
  expect heap.set_pointer_at(folder, 0, mesh) fails :wrong_heap
}
