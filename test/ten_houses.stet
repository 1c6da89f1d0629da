// Checks that closing the ninth of ten large houses frees nine, and doesn't trace the drawing.
import partitions { Declaration, ObjectHeap, Ref, TypeId }

const walls_per_house = 400_000
const stroke_count = 4_000_000

fn main() {
  var heap = ObjectHeap.new()
  heap.declare([
    Declaration { name: "Part", fields: [("cents", :number)] },
    Declaration { name: "Wall", fields: [("stud", :pointer("Part"))] },
    Declaration { name: "House", items: :pointer("Wall") },
    Declaration { name: "Stroke", fields: [("x", :number)] },
    Declaration { name: "Drawing", items: :pointer("Stroke") },
  ])

  (house, wall) = (heap.type_named("House"), heap.type_named("Wall"))
  (drawing, stroke) = (heap.type_named("Drawing"), heap.type_named("Stroke"))
  houses = List.filled_by(10, _ => hold_filled(edit heap, house, wall, walls_per_house))
  _ = hold_filled(edit heap, drawing, stroke, stroke_count)
  heap.collect_all()
  for each in houses[..8] { heap.release(each) }

  start = Clock.monotonic()
  done = heap.close(houses[8])
  closed = Clock.monotonic()
  if (done.traced_objects, done.freed_objects) != (400_001, 3_600_009) {
    panic("the close didn't just trace one house and free nine")
  }

  if (heap.object_count(wall), heap.object_count(stroke)) != (walls_per_house, stroke_count) {
    panic("the wrong objects are left")
  }

  if heap.collect_all().freed_objects > 0 { panic("the close left some garbage") }
  Console.print("{closed - start} to close, and {Clock.monotonic() - closed} to collect everything")
}

fn hold_filled(edit heap: ObjectHeap, owner: TypeId, item: TypeId, length: Size) -> Ref {
  object = heap.allocate(owner, length)
  for index in 0..length { heap.set_pointer_at(object, index, heap.allocate(item)) }
  heap.hold(object)
  object
}
