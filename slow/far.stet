// Checks a heap whose addresses and lengths don't fit in 30 bits. It needs about 6 GB of memory.
import partitions { Declaration, ObjectHeap }

const length = (1 << 30) + 5

fn main() {
  var heap = ObjectHeap.new()
  heap.declare([
    Declaration { name: "Part", fields: [("price", :number), ("next", :pointer("Part"))] },
    Declaration { name: "Catalog", items: :pointer("Part") },
  ])

  part = heap.type_named("Part")
  (price, next) = (heap.number_field(part, "price"), heap.pointer_field(part, "next"))
  catalog = heap.allocate(heap.type_named("Catalog"), length)
  (first, second, lost) = (heap.allocate(part), heap.allocate(part), heap.allocate(part))
  heap.hold(catalog)
  heap.set_pointer_at(catalog, length - 1, first)
  heap.set_pointer(first, next, second)
  heap.set_number(second, price, 7)

  done = heap.collect_all()
  if (done.traced_objects, done.freed_objects) != (3, 1) { panic("the trace went astray") }
  if heap.has(lost) { panic("a lost part is still there") }
  if heap.length(catalog) != length { panic("the length has changed") }
  if heap.pointer_at(catalog, length - 1) != first { panic("an item has changed") }
  if heap.pointer(first, next) != second { panic("a pointer has changed") }
  if heap.number(second, price) != 7 { panic("a price has changed") }

  _ = heap.pointer_at(catalog, length) catch :index_out_of_range {
    Console.print("a heap of {heap.reserved_bytes() >> 30} GiB is intact")
    return
  }

  panic("an index past the end was accepted")
}
