// Checks that a heap with 312 MiB live under a limit of 1 GiB can go on discarding meshes.
import partitions { Declaration, ObjectHeap, Options }

const kept_count = 2_400_000

fn main() {
  var heap = ObjectHeap.new(Options { limit_bytes: 1 << 30 })
  heap.declare([
    Declaration { name: "Mesh", items: :number },
    Declaration { name: "Scene", items: :pointer("Mesh") },
  ])

  mesh = heap.type_named("Mesh")
  scene = heap.allocate(heap.type_named("Scene"), kept_count)
  heap.hold(scene)
  for index in 0..kept_count {
    heap.set_pointer_at(scene, index, heap.allocate(mesh, 14))
    heap.collect_if_due()
  }

  var traced = 0
  for _ in 0..30_000_000 {
    _ = heap.allocate(mesh, 14)
    if heap.collect_if_due() is some(done) { traced += done.traced_objects }
  }

  Console.print("discarding 30 million meshes traced {traced.with_commas()} objects")
  if traced > 40_000_000 { panic("too much was traced") }
}
