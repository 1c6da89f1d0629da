import partitions { Collection, Misuse, ObjectHeap, Options, Ref }
import random
import ./houses { Houses }

const limit_bytes = 1_048_576

fn hold_parts(edit heap: ObjectHeap, ids: Houses, count: Int) {
  for _ in 0..count { heap.hold(heap.allocate(ids.part)) }
  heap.collect_all()
}

fn planned_garbage(heap: ObjectHeap) -> Int { heap.plan().sum(estimate => estimate.garbage_bytes) }

test "a collection is due each time that the heap is over halfway to its limit" {
  var heap = ObjectHeap.new(Options { limit_bytes })
  ids = houses.declare(edit heap)
  hold_parts(edit heap, ids, 20_000)
  for _ in 0..2 {
    for _ in 0..22_768 {
      _ = heap.allocate(ids.part)
      expect heap.collect_if_due() is none
    }

    _ = heap.allocate(ids.part)
    expect (heap.used_bytes(), planned_garbage(heap)) == (684_304, 684_304)
    done = heap.collect_if_due() else panic("no collection is due")
    expect (done.traced_objects, done.freed_objects) == (20_000, 22_769)
  }
}

test "an undo puts the starting point back, and at the limit the best collection makes room" {
  var heap = ObjectHeap.new(Options { limit_bytes })
  ids = houses.declare(edit heap)
  hold_parts(edit heap, ids, 20_000)
  saved = heap.save()
  hold_parts(edit heap, ids, 40_000)
  heap.restore(saved)

  for _ in 0..22_769 { _ = heap.allocate(ids.part) }
  expect planned_garbage(heap) == 684_304

  for _ in 22_769..45_280 { _ = heap.allocate(ids.part) }
  expect heap.allocate(ids.part) fails :out_of_memory
  expect heap.collect().freed_objects == 45_280
  _ = heap.allocate(ids.part)
}

// Returns what the last whole collection left, going only by what a caller can see.
fn left_after(
  edit heap: ObjectHeap,
  left: Int,
  collect: fn(edit ObjectHeap) -> Collection? fails Misuse,
) -> Int {
  occupied = heap.partitions().flatten().filter(id => heap.object_count(id) > 0)
  done = collect(edit heap) else return left
  if occupied.all(id => done.types.has(id)) { heap.used_bytes() } else { left }
}

test "a collection is due exactly while the heap is pressed, and leaves no garbage" (
  seed: u32,
  trace_cost: u16,
) {
  var rng = random.new(seed)
  limit = 60_000 + rng.below(100_000)
  var heap = ObjectHeap.new(Options { trace_cost, interval_bytes: 1 << 40, limit_bytes: limit })
  ids = houses.declare(edit heap)
  types = [ids.wall, ids.part, ids.cut_list, ids.mesh]
  var left = 0, held = List<Ref>(), saved = (heap.save(), left, held)
  for _ in 0..1000 {
    id = types[rng.below(types.size)]
    match rng.below(200) {
      0 => left = left_after(edit heap, left, (edit same) => same.collect_all())
      1 => left = left_after(edit heap, left, (edit same) => same.collect())
      2..=3 => {
        some_types = types.filter(_ => rng.below(4) > 0)
        left = left_after(edit heap, left, (edit same) => same.collect_types(some_types))
      }
      4..=5 if held.pop() is some(object) => {
        left = left_after(edit heap, left, (edit same) => same.close(object))
      }
      6..=9 if held.pop() is some(object) => heap.release(object)
      10 => saved = (heap.save(), left, held)
      11 => {
        heap.restore(saved.0)
        (left, held) = (saved.1, saved.2)
      }
      else => {
        length = if id == ids.wall or id == ids.part { 0 } else { rng.below(500) }
        object = heap.allocate(id, length) catch :out_of_memory { continue }
        if rng.below(25) == 0 {
          heap.hold(object)
          held.push(object)
        }
      }
    }

    if heap.used_bytes() - left <= limit - heap.used_bytes() {
      expect heap.collect_if_due() is none
    } else {
      expect planned_garbage(heap) == heap.used_bytes()
      expect heap.collect_if_due() is not none and heap.collect_all().freed_objects == 0
      left = heap.used_bytes()
    }
  }
}
