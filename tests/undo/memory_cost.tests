// What a save costs, in a heap that has freed most of its pages.
import partitions { ObjectHeap, Ref }
import random
import sim
import ../houses

const page_bytes = 4096

// Whatever the pages hold, there's a record for each size of mesh, and a small table of holds.
const fixed_bytes = 6500

test "a save takes memory for the pages in use, and a small record for each free one" (seed: u32) {
  var rng = random.new(seed), heap = ObjectHeap.new()
  ids = houses.declare(edit heap)
  empty_cost = cost_of_save(heap)

  // Each kept mesh fills a page. What's between them has had every kind of record.
  var kept = List<Ref>(), dropped = List<Ref>()
  for _ in 0..1 + rng.below(6) {
    (length, hold_count) = (1 + rng.below(2 << rng.below(15)), rng.below(3))
    for _ in 0..50_000 / (length + 10) {
      mesh = heap.allocate(ids.mesh, length)
      heap.set_number_at(mesh, 0, 1 << rng.below(63))
      for _ in 0..hold_count {
        heap.hold(mesh)
        dropped.push(mesh)
      }
    }

    mesh = heap.allocate(ids.mesh, 510)
    heap.set_number_at(mesh, 509, kept.size << 40)
    for _ in 0..1 + rng.below(2) { heap.hold(mesh) }
    kept.push(mesh)
  }

  for mesh in dropped { heap.release(mesh) }
  heap.collect_all()
  free_pages = heap.reserved_bytes() / page_bytes - kept.size
  expect cost_of_save(heap) <= empty_cost + fixed_bytes + kept.size * 5000 + free_pages * 40

  sizes = (heap.used_bytes(), heap.reserved_bytes(), heap.stored_bytes())
  heap.restore(heap.save())
  expect (heap.used_bytes(), heap.reserved_bytes(), heap.stored_bytes()) == sizes
  expect heap.collect_all().freed_objects == 0
  for index, mesh in kept { expect heap.number_at(mesh, 509) == index << 40 }
}

fn cost_of_save(heap: ObjectHeap) -> Int {
  sim.bytes_allocated(() => { _ = heap.save() })
}
