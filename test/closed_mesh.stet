// Checks that saves are cheap once a mesh of 100 million numbers has been closed.
import partitions { Declaration, ObjectHeap }
import unix { Process }

const length = 100_000_000
const sizes = (32, 805_318_656)

fn main() {
  var heap = ObjectHeap.new()
  heap.declare([
    Declaration { name: "Wall", fields: [("height", :number)] },
    Declaration { name: "Part", fields: [("cents", :number)] },
    Declaration { name: "Mesh", items: :number },
  ])

  wall = heap.allocate(heap.type_named("Wall"))
  height = heap.number_field(wall.type_id(), "height")
  heap.set_number(wall, height, 2400)
  heap.hold(wall)
  mesh = heap.allocate(heap.type_named("Mesh"), length)
  heap.hold(mesh)
  heap.set_number_at(mesh, length - 1, 7)
  heap.hold(heap.allocate(heap.type_named("Part")))
  heap.close(mesh)
  if (heap.used_bytes(), heap.reserved_bytes()) != sizes { panic("the close left the wrong sizes") }

  (start, before) = (Clock.monotonic(), peak_bytes())
  saves = List.filled_by(20, _ => heap.save())
  added = peak_bytes() - before
  Console.print("twenty saves took {Clock.monotonic() - start} and {added >> 20} MiB")
  if added >= 512 << 20 { panic("the saves take too much memory") }

  heap.restore(saves[7])
  if (heap.used_bytes(), heap.reserved_bytes()) != sizes { panic("the sizes have changed") }
  if heap.number(wall, height) != 2400 { panic("the wall has changed") }
  next = heap.allocate(mesh.type_id(), length)
  if heap.number_at(next, length - 1) != 0 { panic("a new mesh isn't empty") }
  if heap.reserved_bytes() != sizes.1 { panic("the free pages weren't reused") }
}

fn peak_bytes() -> Int {
  :ok(_, _, bytes) = Process.resource_usage() else panic("the memory can't be measured")
  bytes
}
