import partitions { ObjectHeap, Options }
import ./catalogs { Catalogs }

const limit_bytes = 1_048_576

fn hold_walls(edit heap: ObjectHeap, ids: Catalogs, count: Int) {
  for _ in 0..count { heap.hold(heap.allocate(ids.wall)) }
  heap.collect_all()
}

fn planned_garbage(heap: ObjectHeap) -> Int { heap.plan().sum(estimate => estimate.garbage_bytes) }

test "a collection is due each time that the heap is over halfway to its limit" {
  var heap = ObjectHeap.new(Options { limit_bytes })
  ids = catalogs.declare(edit heap)
  hold_walls(edit heap, ids, 20_000)
  for _ in 0..2 {
    for _ in 0..22_768 {
      _ = heap.allocate(ids.wall)
      expect heap.collect_if_due() is none
    }

    _ = heap.allocate(ids.wall)
    expect (heap.used_bytes(), planned_garbage(heap)) == (684_304, 684_304)
    done = heap.collect_if_due() else panic("no collection is due")
    expect (done.traced_objects, done.freed_objects) == (20_000, 22_769)
  }
}

test "an undo puts the starting point back, and at the limit the best collection makes room" {
  var heap = ObjectHeap.new(Options { limit_bytes })
  ids = catalogs.declare(edit heap)
  hold_walls(edit heap, ids, 20_000)
  saved = heap.save()
  hold_walls(edit heap, ids, 40_000)
  heap.restore(saved)

  for _ in 0..22_769 { _ = heap.allocate(ids.wall) }
  expect planned_garbage(heap) == 684_304

  for _ in 22_769..45_280 { _ = heap.allocate(ids.wall) }
  expect heap.allocate(ids.wall) fails :out_of_memory
  expect heap.collect().freed_objects == 45_280
  _ = heap.allocate(ids.wall)
}
