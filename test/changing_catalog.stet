// Checks that a catalog's old parts are freed, when it moves on to another subtype 300 times.
import partitions { Declaration, ObjectHeap }

const subtype_count = 300

fn main() {
  check(100_000, 96 << 20)
  check(1_000_000, 768 << 20)
}

fn check(length: Size, most_bytes: Size) {
  var heap = ObjectHeap.new()
  heap.declare([
    Declaration { name: "Part", fields: [("cents", :number)] },
    Declaration { name: "Catalog", items: :pointer("Part") },
  ])

  heap.declare(List.filled_by(subtype_count, round => Declaration {
    name: "Part{round}",
    parent: "Part",
  }))

  catalog = heap.allocate(heap.type_named("Catalog"), length)
  heap.hold(catalog)
  for round in 0..subtype_count {
    subtype = heap.type_named("Part{round}")
    for index in 0..length {
      heap.set_pointer_at(catalog, index, heap.allocate(subtype))
      heap.collect_if_due()
    }
  }

  Console.print("a catalog of {length.with_commas()} reserved {heap.reserved_bytes() >> 20} MiB")
  if heap.reserved_bytes() > most_bytes { panic("garbage has piled up") }
  if heap.object_count(heap.type_named("Part0")) > 0 { panic("the first parts are still there") }
}
