import partitions {
  Declaration, NumberField, ObjectHeap, Options, PointerField, TypeId, WeakPointerField,
}

data Ids {
  wall: TypeId,
  quote: TypeId,
  cache: TypeId,
  last: WeakPointerField,
  cents: NumberField,
  quoted_wall: PointerField,
}

fn declare(edit heap: ObjectHeap) -> Ids {
  heap.declare([
    Declaration { name: "Wall", fields: [("height", :number), ("last", :weak_pointer("Quote"))] },
    Declaration { name: "Quote", fields: [("cents", :number), ("wall", :pointer("Wall"))] },
    Declaration { name: "Cache", items: :weak_pointer("Quote") },
  ])

  (wall, quote) = (heap.type_named("Wall"), heap.type_named("Quote"))
  Ids {
    wall,
    quote,
    cache: heap.type_named("Cache"),
    last: heap.weak_pointer_field(wall, "last"),
    cents: heap.number_field(quote, "cents"),
    quoted_wall: heap.pointer_field(quote, "wall"),
  }
}

fn declare_subtypes(edit heap: ObjectHeap) {
  heap.declare([
    Declaration { name: "RushQuote", parent: "Quote" },
    Declaration { name: "TallWall", parent: "Wall" },
  ])
}

test "weak pointers merge no partitions, and add none to a set" {
  var heap = ObjectHeap.new()
  ids = declare(edit heap)
  order = heap.partitions().flatten()
  expect heap.partitions().size == 3
  expect order.filter(id => id != ids.cache) == [ids.quote, ids.wall]
  expect heap.collect_types([ids.quote]).types == [ids.quote]

  declare_subtypes(edit heap)
  expect heap.partitions().size == 5
}

test "a field is only found as its own kind, and a weak one is inherited" {
  var heap = ObjectHeap.new()
  ids = declare(edit heap)
  declare_subtypes(edit heap)
  expect heap.weak_pointer_field(heap.type_named("TallWall"), "last") == ids.last
  expect heap.pointer_field(ids.wall, "last") fails :no_pointer_field("Wall.last")
  expect heap.number_field(ids.wall, "last") fails :no_number_field("Wall.last")
  expect heap.weak_pointer_field(ids.quote, "wall") fails :no_weak_pointer_field("Quote.wall")
  expect heap.weak_pointer_field(ids.quote, "cents") fails :no_weak_pointer_field("Quote.cents")
  expect heap.weak_pointer_field(ids.quote, "last") fails :no_weak_pointer_field("Quote.last")
}

test "a weak pointer counts as two words" {
  var heap = ObjectHeap.new(Options { interval_bytes: 96 })
  ids = declare(edit heap)
  _ = heap.allocate(ids.wall)
  expect heap.used_bytes() == 32 and heap.collect_if_due() is none
  _ = heap.allocate(ids.cache, 3)
  expect heap.used_bytes() == 96 and heap.plan().sum(estimate => estimate.bytes) == 96
  expect heap.collect_if_due()?.freed_bytes == 96
}

test "a cache of a negative or huge length is refused, and the heap still works" {
  var heap = ObjectHeap.new(Options { limit_bytes: 1_048_576 })
  ids = declare(edit heap)
  expect heap.allocate(ids.cache, -1) fails :negative_length
  expect heap.allocate(ids.wall, -1) fails :negative_length
  for length in [65_536, 131_072, 1 << 62, Int.max_value()] {
    expect heap.allocate(ids.cache, length) fails :out_of_memory
  }

  expect heap.reserved_bytes() == 4096
  cache = heap.allocate(ids.cache, 3)
  expect heap.length(cache) == 3
}

test "the largest limit refuses the caches around it without a panic" {
  var heap = ObjectHeap.new(Options { limit_bytes: 1 << 56 })
  ids = declare(edit heap)
  expect heap.allocate(ids.cache, (1 << each(52, 53, 56)) + each(-3..=1)) fails :out_of_memory
}
