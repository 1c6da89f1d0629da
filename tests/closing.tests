import partitions { Collection, Declaration, ObjectHeap, Options, Ref, TypeId }
import ./helpers { names }
import ./houses { Houses }

fn hold_list(edit heap: ObjectHeap, ids: Houses, walls: [Ref]) -> Ref {
  cuts = heap.allocate(ids.cut_list, walls.size)
  for index, wall in walls { heap.set_pointer_at(cuts, index, wall) }
  heap.hold(cuts)
  cuts
}

fn hold_short_list(edit heap: ObjectHeap, ids: Houses) -> Ref {
  walls = List.filled_by(3, _ => heap.allocate(ids.wall))
  for wall in walls { heap.set_pointer(wall, ids.stud, heap.allocate(ids.part)) }
  hold_list(edit heap, ids, walls)
}

fn short_list_report(ids: Houses) -> Collection {
  types: List<TypeId> = [ids.quote, ids.cut_list, ids.wall, ids.part]
  Collection { types, freed_objects: 7, freed_bytes: 40 + 3 * 24 + 3 * 16 }
}

fn counts(done: Collection) -> (Int, Int, Int) {
  (done.traced_objects, done.freed_objects, done.freed_bytes)
}

// In the order of their declarations, since that of unrelated partitions isn't fixed.
fn type_names(heap: ObjectHeap, done: Collection) -> Text { names(heap, done.types.sorted()) }

test "closing a cut list frees its walls and parts, and leaves the meshes alone" {
  var heap = ObjectHeap.new()
  ids = houses.declare(edit heap)
  (cuts, mesh) = (hold_short_list(edit heap, ids), heap.allocate(ids.mesh))
  expect heap.close(cuts) == short_list_report(ids)
  expect heap.length(cuts) fails :freed
  expect heap.has(mesh)
}

test "a shared wall stays, and garbage that the list never had goes" {
  var heap = ObjectHeap.new()
  ids = houses.declare(edit heap)
  walls = List.filled_by(3, _ => heap.allocate(ids.wall))
  (closed, kept) = (hold_list(edit heap, ids, walls[..2]), hold_list(edit heap, ids, walls[1..]))
  part = heap.allocate(ids.part)

  expect counts(heap.close(closed)) == (3, 3, 72)
  expect not [closed, walls[0], part].any(object => heap.has(object))
  expect heap.pointer_at(kept, 0) == walls[1] and heap.pointer_at(kept, 1) == walls[2]
}

test "a close releases one hold, and collects even if there's another" {
  var heap = ObjectHeap.new()
  ids = houses.declare(edit heap)
  wall = heap.allocate(ids.wall)
  cuts = hold_list(edit heap, ids, [wall])
  heap.hold(cuts)
  _ = heap.allocate(ids.wall)

  expect counts(heap.close(cuts)) == (2, 1, 24)
  expect counts(heap.close(cuts)) == (0, 2, 48)
  expect heap.close(cuts) fails :freed
}

test "a cut list that isn't held, or is another heap's, can't be closed" {
  var heap = ObjectHeap.new(), other = ObjectHeap.new()
  (ids, other_ids) = (houses.declare(edit heap), houses.declare(edit other))
  (cuts, other_cuts) = (heap.allocate(ids.cut_list), hold_list(edit other, other_ids, []))

  expect heap.close(cuts) fails :not_held
  expect heap.close(other_cuts) fails :wrong_heap
  expect heap.has(cuts)
  expect counts(other.collect_all()) == (1, 0, 0)
}

test "a close goes through subtypes, and not through weak pointers" {
  var heap = ObjectHeap.new()
  ids = houses.declare(edit heap)
  heap.declare([
    Declaration { name: "Beam" },
    Declaration {
      name: "TallWall",
      parent: "Wall",
      fields: [("beam", :pointer("Beam")), ("mesh", :weak_pointer("Mesh"))],
    },
    Declaration { name: "Recent", items: :weak_pointer("CutList") },
  ])

  tall_wall = heap.type_named("TallWall")
  (wall, mesh) = (heap.allocate(tall_wall), heap.allocate(ids.mesh))
  beam = heap.allocate(heap.type_named("Beam"))
  heap.set_pointer(wall, heap.pointer_field(tall_wall, "beam"), beam)
  heap.set_weak_pointer(wall, heap.weak_pointer_field(tall_wall, "mesh"), mesh)
  cuts = hold_list(edit heap, ids, [wall])
  recent = heap.allocate(heap.type_named("Recent"), 1)
  heap.set_weak_pointer_at(recent, 0, cuts)
  heap.hold(recent)

  done = heap.close(cuts)
  expect type_names(heap, done) == "Part Wall CutList Quote Beam TallWall"
  expect counts(done) == (0, 3, 80)
  expect heap.weak_pointer_at(recent, 0) is none and heap.has(mesh)
}

test "a close starts from the object's exact type, with the fields that it inherits" {
  var heap = ObjectHeap.new()
  ids = houses.declare(edit heap)
  heap.declare([
    Declaration { name: "Proposal", parent: "Quote", fields: [("view", :pointer("Mesh"))] },
  ])
  (name, expected) = each(
    ("Quote", "Part Wall CutList Quote Proposal"),
    ("Proposal", "Part Wall CutList Quote Mesh Proposal"),
  )

  quote = heap.allocate(heap.type_named(name))
  heap.set_pointer(quote, ids.cuts, heap.allocate(ids.cut_list))
  heap.hold(quote)

  done = heap.close(quote)
  expect type_names(heap, done) == expected and done.freed_objects == 2
}

test "a close takes in the invoices that could point at its walls, but not all that they lead to" {
  var heap = ObjectHeap.new()
  ids = houses.declare(edit heap)
  heap.declare([
    Declaration {
      name: "Invoice",
      fields: [("wall", :pointer("Wall")), ("sketch", :pointer("Mesh"))],
    },
  ])

  invoice = heap.type_named("Invoice")
  billed_wall = heap.pointer_field(invoice, "wall")
  cuts = hold_short_list(edit heap, ids)
  (kept, discarded) = (heap.allocate(invoice), heap.allocate(invoice))
  heap.set_pointer(kept, billed_wall, heap.pointer_at(cuts, 0))
  heap.set_pointer(discarded, billed_wall, heap.pointer_at(cuts, 1))
  heap.hold(kept)

  done = heap.close(cuts)
  expect type_names(heap, done) == "Part Wall CutList Quote Invoice" and counts(done) == (3, 6, 144)
  expect heap.pointer(kept, billed_wall) is some(wall) and heap.pointer(wall, ids.stud) is not none
  expect not heap.has(discarded)
}

test "a close can be undone, and done again" {
  var heap = ObjectHeap.new()
  ids = houses.declare(edit heap)
  cuts = hold_short_list(edit heap, ids)
  saved = heap.save()
  heap.close(cuts)

  heap.restore(saved)
  expect [ids.cut_list, ids.wall, ids.part].map(id => heap.object_count(id)) == [1, 3, 3]
  expect heap.close(cuts) == short_list_report(ids)
}

test "a close doesn't put off the collection that's due" {
  var heap = ObjectHeap.new(Options { interval_bytes: 128 })
  ids = houses.declare(edit heap)
  heap.close(hold_short_list(edit heap, ids))
  expect heap.collect_if_due() == Collection { types: [] }
  expect heap.collect_if_due() is none
}

test "the estimates learn from a close" {
  var heap = ObjectHeap.new()
  ids = houses.declare(edit heap)
  (cuts, _) = (hold_short_list(edit heap, ids), hold_short_list(edit heap, ids))
  expect heap.plan().sum(estimate => estimate.garbage_bytes) == 320

  heap.close(cuts)
  expect heap.used_bytes() == 160 and heap.plan().all(estimate => estimate.garbage_bytes == 0)
}

test "at the limit, a close gives back the room that the best collection misses" {
  var heap = ObjectHeap.new(Options { limit_bytes: 5 * 4096 })
  ids = houses.declare(edit heap)
  walls = List.filled_by(510, _ => heap.allocate(ids.wall))
  cuts = hold_list(edit heap, ids, walls[..3])
  for wall in walls[3..] { heap.hold(wall) }
  heap.collect_all()

  for wall in walls[4..] { heap.release(wall) }
  expect heap.collect().freed_objects == 0
  expect heap.allocate(ids.wall) fails :out_of_memory

  expect heap.close(cuts).freed_objects == 510
  expect heap.has(heap.allocate(ids.wall))
}
