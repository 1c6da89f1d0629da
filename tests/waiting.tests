// How long garbage waits, and how much is traced for that, in programs that use many types.
import partitions { Declaration, ObjectHeap, Options, Ref, TypeId }
import random
import ./houses

const part_bytes = 16

fn declare_parts(edit heap: ObjectHeap, count: Size) -> List<TypeId> {
  heap.declare(List.filled_by(count, index => Declaration { name: "{index}", parent: "Part" }))
  List.filled_by(count, index => heap.type_named("{index}"))
}

test "no garbage waits for over 32 times the most that was live, and an interval" (seed: u32) {
  var rng = random.new(seed)
  trace_cost = [u16(0), 100, 100, 300, 65_535][rng.below(5)]
  interval_bytes = part_bytes * (10 + rng.below(30))
  var heap = ObjectHeap.new(Options { trace_cost, interval_bytes })
  _ = houses.declare(edit heap)
  heap.declare([Declaration { name: "Catalog", items: :pointer("Part") }])
  subtypes = declare_parts(edit heap, 1 + rng.below(40))

  // Each part is kept, by the catalog or by a hold, until another takes its place.
  length = 20 + rng.below(40)
  (held_count, stint) = (rng.below(length + 1), 1 + rng.below(3 * length))
  catalog = heap.allocate(heap.type_named("Catalog"), length)
  heap.hold(catalog)
  most_live = heap.used_bytes() + length * part_bytes
  patience = (32 * most_live + interval_bytes) / part_bytes

  var parts = List<Ref>()
  for made in 0..3 * patience {
    part = heap.allocate(subtypes[made / stint % subtypes.size])
    parts.push(part)
    if made % length >= held_count {
      heap.set_pointer_at(catalog, made % length, part)
    } else {
      heap.hold(part)
      if parts.get(made - length) is some(replaced) { heap.release(replaced) }
    }

    heap.collect_if_due()
    if parts.get(made - length - patience) is some(overdue) { expect not heap.has(overdue) }
  }
}

test "live objects aren't traced more often for being spread over many types" {
  (type_count, kept_count) = (each(1, 100), 10_000)
  var heap = ObjectHeap.new(Options { interval_bytes: 100 * part_bytes }), traced = 0
  ids = houses.declare(edit heap)
  for subtype in declare_parts(edit heap, type_count) {
    for _ in 0..kept_count / type_count {
      heap.hold(heap.allocate(subtype))
      heap.collect_if_due()
    }
  }

  // These come to 64 times the live heap, which calls for about four traces of it.
  for _ in 0..kept_count / 8 {
    _ = heap.allocate(ids.mesh, 1022)
    traced += heap.collect_if_due()?.traced_objects else 0
  }

  expect 3 * kept_count <= traced <= 6 * kept_count
}
