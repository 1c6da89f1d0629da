import partitions { Collection, Declaration, ObjectHeap, Options, Ref, TypeId, WeakPointerField }
import ./houses { Houses }

// The shared heap, with a kind of wall that remembers its last quote, and a cache of quotes.
data Ids { houses: Houses, quote: TypeId, wall: TypeId, cache: TypeId, last: WeakPointerField }

fn declare(edit heap: ObjectHeap) -> Ids {
  shared_ids = houses.declare(edit heap)
  heap.declare([
    Declaration { name: "QuotedWall", parent: "Wall", fields: [("last", :weak_pointer("Quote"))] },
    Declaration { name: "Cache", items: :weak_pointer("Quote") },
  ])

  (wall, cache) = (heap.type_named("QuotedWall"), heap.type_named("Cache"))
  last = heap.weak_pointer_field(wall, "last")
  Ids { houses: shared_ids, quote: shared_ids.quote, wall, cache, last }
}

fn declare_subtypes(edit heap: ObjectHeap) {
  heap.declare([
    Declaration { name: "RushQuote", parent: "Quote" },
    Declaration { name: "TallWall", parent: "QuotedWall" },
  ])
}

fn make_held(edit heap: ObjectHeap, id: TypeId, length: Int = 0) -> Ref {
  object = heap.allocate(id, length)
  heap.hold(object)
  object
}

fn make_quote(edit heap: ObjectHeap, ids: Ids, cents: Int) -> Ref {
  quote = heap.allocate(ids.quote, 1)
  heap.set_number_at(quote, 0, cents)
  quote
}

fn last_cents(heap: ObjectHeap, ids: Ids, wall: Ref) -> Int? {
  heap.number_at(try heap.weak_pointer(wall, ids.last), 0)
}

test "weak pointers merge no partitions, and add none to a set" {
  var heap = ObjectHeap.new()
  ids = declare(edit heap)
  order = heap.partitions().flatten()
  expect heap.partitions().size == 6
  expect order.filter(id => id == ids.quote or id == ids.wall) == [ids.quote, ids.wall]
  expect heap.collect_types([ids.quote]).types == [ids.quote]

  declare_subtypes(edit heap)
  expect heap.partitions().size == 7  // Any wall can be another's next, so only RushQuote adds one.
}

test "a field is only found as its own kind, and a weak one is inherited" {
  var heap = ObjectHeap.new()
  ids = declare(edit heap)
  declare_subtypes(edit heap)
  expect heap.weak_pointer_field(heap.type_named("TallWall"), "last") == ids.last
  expect heap.pointer_field(ids.wall, "last") fails :no_pointer_field("QuotedWall.last")
  expect heap.number_field(ids.wall, "last") fails :no_number_field("QuotedWall.last")
  expect heap.weak_pointer_field(ids.quote, "cuts") fails :no_weak_pointer_field("Quote.cuts")
  expect heap.weak_pointer_field(ids.houses.part, "price") fails :no_weak_pointer_field(
    "Part.price"
  )
  expect heap.weak_pointer_field(ids.quote, "last") fails :no_weak_pointer_field("Quote.last")
}

test "a weak pointer counts as two words" {
  var heap = ObjectHeap.new(Options { interval_bytes: 104 })
  ids = declare(edit heap)
  _ = heap.allocate(ids.wall)
  expect heap.used_bytes() == 40 and heap.collect_if_due() is none
  _ = heap.allocate(ids.cache, 3)
  expect heap.used_bytes() == 104 and heap.plan().sum(estimate => estimate.bytes) == 104
  expect heap.collect_if_due()?.freed_bytes == 104
}

test "a cache of a negative or huge length is refused, and the heap still works" {
  var heap = ObjectHeap.new(Options { limit_bytes: 1_048_576 })
  ids = declare(edit heap)
  expect heap.allocate(ids.cache, -1) fails :negative_length
  expect heap.allocate(ids.wall, -1) fails :negative_length
  for length in [65_536, 131_072, 1 << 62, Int.max_value()] {
    expect heap.allocate(ids.cache, length) fails :out_of_memory
  }

  expect heap.reserved_bytes() == 4096
  cache = heap.allocate(ids.cache, 3)
  expect heap.length(cache) == 3
}

test "the largest limit refuses the caches around it without a panic" {
  var heap = ObjectHeap.new(Options { limit_bytes: 1 << 56 })
  ids = declare(edit heap)
  expect heap.allocate(ids.cache, (1 << each(52, 53, 56)) + each(-3..=1)) fails :out_of_memory
}

test "a wall forgets its last quote once that's freed, whatever takes its place" {
  var heap = ObjectHeap.new()
  ids = declare(edit heap)
  wall = make_held(edit heap, ids.wall)
  expect heap.weak_pointer(wall, ids.last) is none

  (quote, cuts) = (heap.allocate(ids.quote), heap.allocate(ids.houses.cut_list, 1))
  heap.set_pointer(quote, ids.houses.cuts, cuts)
  heap.set_pointer_at(cuts, 0, wall)
  heap.set_weak_pointer(wall, ids.last, quote)
  expect heap.weak_pointer(wall, ids.last) == quote

  expect heap.collect_types([ids.quote])
    == Collection { types: [ids.quote], traced_objects: 0, freed_objects: 1, freed_bytes: 24 }
  expect heap.weak_pointer(wall, ids.last) is none
  expect heap.set_weak_pointer(wall, ids.last, quote) fails :freed

  for _ in 0..1000 { _ = make_held(edit heap, ids.quote) }
  expect heap.weak_pointer(wall, ids.last) is none
}

test "garbage that's read from a weak pointer can be kept" {
  var heap = ObjectHeap.new()
  ids = declare(edit heap)
  wall = make_held(edit heap, ids.wall)
  heap.set_weak_pointer(wall, ids.last, make_quote(edit heap, ids, 500))
  quote = heap.weak_pointer(wall, ids.last) else panic("nothing has been collected")
  heap.hold(quote)
  expect heap.collect_all().freed_objects == 0 and last_cents(heap, ids, wall) == 500

  heap.release(quote)
  expect heap.collect_all().freed_objects == 1 and heap.weak_pointer(wall, ids.last) is none
}

test "a weak pointer takes a subtype or nothing, and refuses any other target" {
  var heap = ObjectHeap.new(), other = ObjectHeap.new()
  (ids, other_ids) = (declare(edit heap), declare(edit other))
  declare_subtypes(edit heap)
  wall = heap.allocate(heap.type_named("TallWall"))
  rush = heap.allocate(heap.type_named("RushQuote"))
  heap.set_weak_pointer(wall, ids.last, rush)

  expect heap.set_weak_pointer(wall, ids.last, wall) fails :wrong_target
  expect heap.set_weak_pointer(wall, ids.last, other.allocate(other_ids.quote)) fails :wrong_heap
  expect heap.set_weak_pointer(rush, ids.last, rush) fails :no_such_field
  expect heap.weak_pointer(rush, ids.last) fails :no_such_field
  expect heap.weak_pointer(wall, ids.last) == rush

  heap.set_weak_pointer(wall, ids.last, none)
  expect heap.weak_pointer(wall, ids.last) is none
}

test "a cache keeps only the quotes that something else does" {
  var heap = ObjectHeap.new()
  ids = declare(edit heap)
  (cache, held) = (make_held(edit heap, ids.cache, 3), make_held(edit heap, ids.quote))
  heap.set_weak_pointer_at(cache, 0, held)
  heap.set_weak_pointer_at(cache, 1, heap.allocate(ids.quote))
  expect heap.collect_types([ids.quote])
    == Collection { types: [ids.quote], traced_objects: 1, freed_objects: 1, freed_bytes: 24 }
  expect List.filled_by(3, index => heap.weak_pointer_at(cache, index)) == [held, none, none]
  expect heap.length(cache) == 3

  for index in [3, -1, Int.max_value(), Int.min_value()] {
    expect heap.weak_pointer_at(cache, index) fails :index_out_of_range
    expect heap.set_weak_pointer_at(cache, index, held) fails :index_out_of_range
  }

  expect heap.pointer_at(cache, 0) fails :no_such_items
  expect heap.number_at(cache, 0) fails :no_such_items
  expect heap.weak_pointer_at(held, 0) fails :no_such_items
  expect heap.set_weak_pointer_at(cache, 0, cache) fails :wrong_target

  heap.release(held)
  estimate = heap.plan().first_where(each => each.types == [ids.quote]) else panic("no partition")
  expect (estimate.bytes, estimate.garbage_bytes) == (24, 24)
}

test "a saved state gives each weak pointer the reading that it had" {
  var heap = ObjectHeap.new()
  ids = declare(edit heap)
  (wall, quote) = (make_held(edit heap, ids.wall), make_quote(edit heap, ids, 500))
  heap.set_weak_pointer(wall, ids.last, quote)
  first = heap.save()
  expect heap.collect_all().freed_objects == 1
  later = make_quote(edit heap, ids, 700)
  heap.hold(later)
  second = heap.save()

  heap.restore(first)
  expect heap.weak_pointer(wall, ids.last) == quote and last_cents(heap, ids, wall) == 500

  heap.restore(second)
  expect heap.weak_pointer(wall, ids.last) is none and heap.number_at(later, 0) == 700

  heap.set_weak_pointer(wall, ids.last, later)
  heap.restore(second)
  expect heap.weak_pointer(wall, ids.last) is none
}
