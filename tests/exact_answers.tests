// Short sessions in a heap of just walls and houses, with each answer and message spelled out.
import partitions { Declaration, Misuse, ObjectHeap, Options, SchemaError, TypeId }

fn new_heap(options: Options = Options {}) -> ObjectHeap {
  var heap = ObjectHeap.new(options)
  heap.declare([
    Declaration { name: "Wall", fields: [("height", :number)] },
    Declaration { name: "House", items: :pointer("Wall") },
  ])

  heap
}

fn message(call: fn() fails Misuse | SchemaError) -> Text {
  call() catch problem { return "{problem}" }
  panic("the call was accepted")
}

// Makes a wall, and returns how many objects were freed if a collection was then due.
fn discard_wall(edit heap: ObjectHeap) -> Size? {
  _ = heap.allocate(heap.type_named("Wall"))
  heap.collect_if_due()?.freed_objects
}

test "each misuse of an object has its own message" {
  var heap = new_heap(), other = new_heap()
  (wall_type, house_type) = (heap.type_named("Wall"), heap.type_named("House"))
  height = heap.number_field(wall_type, "height")
  (freed, foreign) = (heap.allocate(wall_type), other.allocate(other.type_named("Wall")))
  heap.collect_all()
  (wall, house) = (heap.allocate(wall_type), heap.allocate(house_type, 1))

  expect message(() => heap.hold(freed)) == "the object has been freed"
  expect message(() => heap.hold(foreign)) == "that belongs to another heap"
  expect message(() => { _ = heap.number(house, height) })
    == "the object's type doesn't have that field"
  expect message(() => { _ = heap.pointer_at(wall, 0) })
    == "the object's type doesn't have that kind of items"
  expect message(() => { _ = heap.pointer_at(house, 1) }) == "the object has no item at that index"
  expect message(() => heap.set_pointer_at(house, 0, house))
    == "the pointer's declared type doesn't allow that target"
  expect message(() => heap.release(wall)) == "the object isn't held"
  expect message(() => { _ = heap.allocate(house_type, -1) })
    == "an object's length can't be negative"
}

test "each bad declaration or lookup has its own message" {
  var heap = new_heap()
  wall = heap.type_named("Wall")
  gable = Declaration { name: "Gable", parent: "Wall", fields: [("height", :number)] }
  villa = Declaration { name: "Villa", parent: "House", items: :number }

  expect message(() => { _ = heap.type_named("Door") }) == "no type is called Door"
  expect message(() => heap.declare([Declaration { name: "Wall" }]))
    == "the type Wall is declared twice"
  expect message(() => heap.declare([gable])) == "the field Gable.height is declared twice"
  expect message(() => heap.declare([villa])) == "Villa declares items, but already inherits them"
  expect message(() => heap.declare([Declaration { name: "Door", parent: "Door" }]))
    == "Door has to be declared after its parent"
  expect message(() => { _ = heap.pointer_field(wall, "width") })
    == "Wall.width isn't a pointer field"
  expect message(() => { _ = heap.number_field(wall, "width") })
    == "Wall.width isn't a number field"
  expect message(() => { _ = heap.weak_pointer_field(wall, "width") })
    == "Wall.width isn't a weak pointer field"
}

test "an undo puts the interval back, and collecting by name doesn't start it again" {
  var heap = new_heap(Options { interval_bytes: 48 })
  wall = heap.type_named("Wall")
  for _ in 0..2 { expect discard_wall(edit heap) is none }
  saved = heap.save()
  expect discard_wall(edit heap) == 3

  heap.restore(saved)
  expect heap.collect_if_due() is none and discard_wall(edit heap) == 3

  expect discard_wall(edit heap) is none and heap.collect_all().freed_objects == 1
  expect discard_wall(edit heap) is none and heap.collect_types([wall]).freed_objects == 1
  expect discard_wall(edit heap) == 1
}

test "a collection that's due to pressure starts the interval again" {
  var heap = new_heap(Options { interval_bytes: 12_000, limit_bytes: 16_384 })
  var reports = List<(Int, Int)>()
  for number in 1..=1600 {
    if discard_wall(edit heap) is some(freed) { reports.push((number, freed)) }
  }

  expect reports == [(513, 513), (1026, 513), (1539, 513)]
}

test "a type can add each kind of field to the weak items that it inherits" {
  var heap = new_heap()
  heap.declare([
    Declaration { name: "Recent", items: :weak_pointer("Wall") },
    Declaration {
      name: "Picks",
      parent: "Recent",
      fields: [("hits", :number), ("best", :pointer("Wall")), ("last", :weak_pointer("Wall"))],
    },
  ])

  (wall_type, picks_type) = (heap.type_named("Wall"), heap.type_named("Picks"))
  hits = heap.number_field(picks_type, "hits")
  best = heap.pointer_field(picks_type, "best")
  last = heap.weak_pointer_field(picks_type, "last")
  picks = heap.allocate(picks_type, 3)
  heap.hold(picks)
  expect heap.used_bytes() == 96

  walls = List.filled_by(3, _ => heap.allocate(wall_type))
  for index, wall in walls { heap.set_weak_pointer_at(picks, index, wall) }
  heap.set_number(picks, hits, 7)
  heap.set_pointer(picks, best, walls[0])
  heap.set_weak_pointer(picks, last, walls[1])

  done = heap.collect_types([wall_type])
  expect done.types.map(id => heap.name_of(id)).sorted() == ["House", "Picks", "Wall"]
  expect (done.traced_objects, done.freed_objects, done.freed_bytes) == (2, 2, 32)
  expect List.filled_by(3, index => heap.weak_pointer_at(picks, index)) == [walls[0], none, none]
  expect heap.number(picks, hits) == 7 and heap.pointer(picks, best) == walls[0]
  expect heap.weak_pointer(picks, last) is none
}

test "an undone type stays refused when it's declared again, even after a refused batch" {
  var heap = new_heap(), other = new_heap()
  door = Declaration { name: "Door", fields: [("twin", :pointer("Door"))] }
  saved = heap.save()
  heap.declare([door])
  old_twin = heap.pointer_field(heap.type_named("Door"), "twin")
  first = heap.allocate(heap.type_named("Door"))

  heap.restore(saved)
  expect message(() => heap.declare([door, Declaration { name: "Frame", parent: "Sill" }]))
    == "no type is called Sill"
  heap.declare([door])
  twin = heap.pointer_field(heap.type_named("Door"), "twin")
  second = heap.allocate(heap.type_named("Door"))

  undone = first.type_id()
  expect heap.name_of(undone) fails :no_such_type
  expect heap.pointer_field(undone, "twin") fails :no_such_type
  expect message(() => { _ = heap.name_of(undone) }) == "the type's declaration has been undone"
  expect message(() => { _ = heap.pointer_field(undone, "twin") })
    == "the type's declaration has been undone"
  expect heap.set_pointer(second, twin, first) fails :freed
  expect heap.set_pointer(second, old_twin, first) fails :no_such_field
  expect heap.pointer(other.allocate(other.type_named("Wall")), old_twin) fails :no_such_field

  heap.set_pointer(second, twin, second)
  expect heap.pointer(second, twin)?.type_id() == heap.type_named("Door")
}
