// Checks a heap whose addresses and lengths don't fit in 30 bits. It needs about 6 GB of memory.
import partitions { Declaration, ObjectHeap, Ref }

const length = (1 << 30) + 5

fn main() {
  var heap = ObjectHeap.new()
  heap.declare([
    Declaration { name: "Part", fields: [("price", :number), ("next", :pointer("Part"))] },
    Declaration { name: "Catalog", items: :pointer("Part") },
    Declaration { name: "Cache", items: :weak_pointer("Part") },
  ])

  part = heap.type_named("Part")
  (price, next) = (heap.number_field(part, "price"), heap.pointer_field(part, "next"))
  catalog = heap.allocate(heap.type_named("Catalog"), length)
  (first, second, lost) = (heap.allocate(part), heap.allocate(part), heap.allocate(part))
  heap.hold(catalog)
  heap.set_pointer_at(catalog, length - 1, first)
  heap.set_pointer(first, next, second)
  heap.set_number(second, price, 7)

  done = heap.collect_all()
  if (done.traced_objects, done.freed_objects) != (3, 1) { panic("the trace went astray") }
  if heap.has(lost) { panic("a lost part is still there") }
  if heap.length(catalog) != length { panic("the length has changed") }
  if heap.pointer_at(catalog, length - 1) != first { panic("an item has changed") }
  if heap.pointer(first, next) != second { panic("a pointer has changed") }
  if heap.number(second, price) != 7 { panic("a price has changed") }
  check_turnover(edit heap, catalog)
  check_weak_pointers(edit heap, first)

  _ = heap.pointer_at(catalog, length) catch :index_out_of_range {
    Console.print("a heap of {heap.reserved_bytes() >> 30} GiB is intact")
    return
  }

  panic("an index past the end was accepted")
}

// Each round keeps a different share of its chains, so that pages with wide pointers are swept in
// each way, and then filled again.
fn check_turnover(edit heap: ObjectHeap, catalog: Ref) {
  part = heap.type_named("Part")
  (price, next) = (heap.number_field(part, "price"), heap.pointer_field(part, "next"))
  var kept = List<(Ref, Ref)>(), lost = List<Ref>()
  for spacing in [2, 9, 1000] {
    for index in 0..5000 {
      (head, tail) = (heap.allocate(part), heap.allocate(part))
      if heap.pointer(head, next) is not none or heap.number(tail, price) != 0 {
        panic("a new part isn't empty")
      }

      heap.set_pointer(head, next, tail)
      heap.set_number(tail, price, Int.max_value() - kept.size)
      if index % spacing == 0 {
        heap.set_pointer_at(catalog, kept.size, head)
        kept.push((head, tail))
      } else {
        lost.extend([head, tail])
      }
    }

    heap.collect_all()
    if lost.any(object => heap.has(object)) { panic("a lost part is still there") }
    for index, (head, tail) in kept {
      if heap.pointer_at(catalog, index) != head { panic("an item has changed") }
      if heap.pointer(head, next) != tail { panic("a pointer has changed") }
      if heap.number(tail, price) != Int.max_value() - index { panic("a price has changed") }
    }
  }
}

fn check_weak_pointers(edit heap: ObjectHeap, kept: Ref) {
  (cache, lost) = (heap.allocate(heap.type_named("Cache"), 2), heap.allocate(kept.type_id()))
  heap.hold(cache)
  heap.set_weak_pointer_at(cache, 0, kept)
  heap.set_weak_pointer_at(cache, 1, lost)
  if heap.weak_pointer_at(cache, 1) != lost { panic("a weak pointer has changed") }

  heap.collect_all()
  for _ in 0..20_000 { _ = heap.allocate(kept.type_id()) }
  if heap.weak_pointer_at(cache, 0) != kept { panic("a weak pointer has changed") }
  if heap.weak_pointer_at(cache, 1) is not none { panic("a weak pointer outlived its part") }
}
