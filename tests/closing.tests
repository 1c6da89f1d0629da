import partitions { Collection, Declaration, ObjectHeap, Options, PointerField, Ref, TypeId }
import ./helpers { names }

data Ids { part: TypeId, wall: TypeId, house: TypeId, stroke: TypeId, stud: PointerField }

fn declare(edit heap: ObjectHeap) -> Ids {
  heap.declare([
    Declaration { name: "Part", fields: [("cents", :number)] },
    Declaration { name: "Wall", fields: [("stud", :pointer("Part"))] },
    Declaration { name: "House", items: :pointer("Wall") },
    Declaration { name: "Stroke", fields: [("x", :number)] },
    Declaration { name: "Drawing", items: :pointer("Stroke") },
  ])

  wall = heap.type_named("Wall")
  Ids {
    part: heap.type_named("Part"),
    wall,
    house: heap.type_named("House"),
    stroke: heap.type_named("Stroke"),
    stud: heap.pointer_field(wall, "stud"),
  }
}

fn declare_tall_wall(edit heap: ObjectHeap) -> TypeId {
  heap.declare([
    Declaration { name: "Beam" },
    Declaration {
      name: "TallWall",
      parent: "Wall",
      fields: [("beam", :pointer("Beam")), ("stroke", :weak_pointer("Stroke"))],
    },
  ])

  heap.type_named("TallWall")
}

fn hold_house(edit heap: ObjectHeap, ids: Ids, walls: [Ref]) -> Ref {
  house = heap.allocate(ids.house, walls.size)
  for index, wall in walls { heap.set_pointer_at(house, index, wall) }
  heap.hold(house)
  house
}

fn hold_small_house(edit heap: ObjectHeap, ids: Ids) -> Ref {
  walls = List.filled_by(3, _ => heap.allocate(ids.wall))
  for wall in walls { heap.set_pointer(wall, ids.stud, heap.allocate(ids.part)) }
  hold_house(edit heap, ids, walls)
}

fn small_house_report(ids: Ids) -> Collection {
  Collection { types: [ids.house, ids.wall, ids.part], freed_objects: 7, freed_bytes: 136 }
}

fn counts(done: Collection) -> (Int, Int, Int) {
  (done.traced_objects, done.freed_objects, done.freed_bytes)
}

// In the order of their declarations, since that of unrelated partitions isn't fixed.
fn type_names(heap: ObjectHeap, done: Collection) -> Text { names(heap, done.types.sorted()) }

test "closing a house frees its walls and parts, and leaves the strokes alone" {
  var heap = ObjectHeap.new()
  ids = declare(edit heap)
  (house, stroke) = (hold_small_house(edit heap, ids), heap.allocate(ids.stroke))
  expect heap.close(house) == small_house_report(ids)
  expect heap.length(house) fails :freed
  expect heap.has(stroke)
}

test "a shared wall stays, and garbage that the house never had goes" {
  var heap = ObjectHeap.new()
  ids = declare(edit heap)
  walls = List.filled_by(3, _ => heap.allocate(ids.wall))
  (closed, kept) = (hold_house(edit heap, ids, walls[..2]), hold_house(edit heap, ids, walls[1..]))
  part = heap.allocate(ids.part)

  expect counts(heap.close(closed)) == (3, 3, 64)
  expect not [closed, walls[0], part].any(object => heap.has(object))
  expect heap.pointer_at(kept, 0) == walls[1] and heap.pointer_at(kept, 1) == walls[2]
}

test "a close releases one hold, and collects even if there's another" {
  var heap = ObjectHeap.new()
  ids = declare(edit heap)
  wall = heap.allocate(ids.wall)
  house = hold_house(edit heap, ids, [wall])
  heap.hold(house)
  _ = heap.allocate(ids.wall)

  expect counts(heap.close(house)) == (2, 1, 16)
  expect counts(heap.close(house)) == (0, 2, 40)
  expect heap.close(house) fails :freed
}

test "a house that isn't held, or is another heap's, can't be closed" {
  var heap = ObjectHeap.new(), other = ObjectHeap.new()
  (ids, other_ids) = (declare(edit heap), declare(edit other))
  (house, other_house) = (heap.allocate(ids.house), hold_house(edit other, other_ids, []))

  expect heap.close(house) fails :not_held
  expect heap.close(other_house) fails :wrong_heap
  expect heap.has(house)
  expect counts(other.collect_all()) == (1, 0, 0)
}

test "a close goes through subtypes, and not through weak pointers" {
  var heap = ObjectHeap.new()
  ids = declare(edit heap)
  tall_wall = declare_tall_wall(edit heap)
  heap.declare([Declaration { name: "Recent", items: :weak_pointer("House") }])

  (wall, stroke) = (heap.allocate(tall_wall), heap.allocate(ids.stroke))
  beam = heap.allocate(heap.type_named("Beam"))
  heap.set_pointer(wall, heap.pointer_field(tall_wall, "beam"), beam)
  heap.set_weak_pointer(wall, heap.weak_pointer_field(tall_wall, "stroke"), stroke)
  house = hold_house(edit heap, ids, [wall])
  recent = heap.allocate(heap.type_named("Recent"), 1)
  heap.set_weak_pointer_at(recent, 0, house)
  heap.hold(recent)

  done = heap.close(house)
  expect type_names(heap, done) == "Part Wall House Beam TallWall" and counts(done) == (0, 3, 72)
  expect heap.weak_pointer_at(recent, 0) is none and heap.has(stroke)
}

test "a close starts from the object's exact type, with the fields that it inherits" {
  var heap = ObjectHeap.new()
  ids = declare(edit heap)
  tall_wall = declare_tall_wall(edit heap)
  (id, expected) =
    each((ids.wall, "Part Wall House TallWall"), (tall_wall, "Part Wall House Beam TallWall"))
  wall = heap.allocate(id)
  heap.set_pointer(wall, ids.stud, heap.allocate(ids.part))
  heap.hold(wall)

  done = heap.close(wall)
  expect type_names(heap, done) == expected and done.freed_objects == 2
}

test "a close takes in the quotes that could point at its walls, but not all that they lead to" {
  var heap = ObjectHeap.new()
  ids = declare(edit heap)
  heap.declare([
    Declaration {
      name: "Quote",
      fields: [("wall", :pointer("Wall")), ("sketch", :pointer("Drawing"))],
    },
  ])

  quote = heap.type_named("Quote")
  quoted_wall = heap.pointer_field(quote, "wall")
  house = hold_small_house(edit heap, ids)
  (kept, discarded) = (heap.allocate(quote), heap.allocate(quote))
  heap.set_pointer(kept, quoted_wall, heap.pointer_at(house, 0))
  heap.set_pointer(discarded, quoted_wall, heap.pointer_at(house, 1))
  heap.hold(kept)

  done = heap.close(house)
  expect type_names(heap, done) == "Part Wall House Quote" and counts(done) == (3, 6, 128)
  expect heap.pointer(kept, quoted_wall) is some(wall) and heap.pointer(wall, ids.stud) is not none
  expect not heap.has(discarded)
}

test "a close can be undone, and done again" {
  var heap = ObjectHeap.new()
  ids = declare(edit heap)
  house = hold_small_house(edit heap, ids)
  saved = heap.save()
  heap.close(house)

  heap.restore(saved)
  expect [ids.house, ids.wall, ids.part].map(id => heap.object_count(id)) == [1, 3, 3]
  expect heap.close(house) == small_house_report(ids)
}

test "a close doesn't put off the collection that's due" {
  var heap = ObjectHeap.new(Options { interval_bytes: 128 })
  ids = declare(edit heap)
  heap.close(hold_small_house(edit heap, ids))
  expect heap.collect_if_due() == Collection { types: [] }
  expect heap.collect_if_due() is none
}

test "the estimates learn from a close" {
  var heap = ObjectHeap.new()
  ids = declare(edit heap)
  (house, _) = (hold_small_house(edit heap, ids), hold_small_house(edit heap, ids))
  expect heap.plan().sum(estimate => estimate.garbage_bytes) == 272

  heap.close(house)
  expect heap.used_bytes() == 136 and heap.plan().all(estimate => estimate.garbage_bytes == 0)
}

test "at the limit, a close gives back the room that the best collection misses" {
  var heap = ObjectHeap.new(Options { limit_bytes: 5 * 4096 })
  ids = declare(edit heap)
  walls = List.filled_by(768, _ => heap.allocate(ids.wall))
  house = hold_house(edit heap, ids, walls[..3])
  for wall in walls[3..] { heap.hold(wall) }
  heap.collect_all()

  for wall in walls[4..] { heap.release(wall) }
  expect heap.collect().freed_objects == 0
  expect heap.allocate(ids.wall) fails :out_of_memory

  expect heap.close(house).freed_objects == 768
  expect heap.has(heap.allocate(ids.wall))
}
