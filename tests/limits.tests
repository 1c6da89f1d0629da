import partitions { Content, Declaration, ObjectHeap, Options }
import ./helpers { refusal }
import ./houses

const limit_bytes = 1_048_576

test "parts are made until they fill the limit" {
  var heap = ObjectHeap.new(Options { limit_bytes })
  ids = houses.declare(edit heap)
  for _ in 0..65_280 { _ = heap.allocate(ids.part) }
  expect heap.reserved_bytes() == limit_bytes
  expect heap.allocate(ids.part) fails :out_of_memory
  expect heap.object_count(ids.part) == 65_280
}

test "a refused mesh can be made after a collection" {
  var heap = ObjectHeap.new(Options { limit_bytes })
  ids = houses.declare(edit heap)
  (first, second) = (heap.allocate(ids.mesh, 50_000), heap.allocate(ids.mesh, 50_000))
  expect heap.reserved_bytes() == 921_600
  expect heap.allocate(ids.mesh, 50_000) fails :out_of_memory

  heap.hold(first)
  expect heap.collect_all().freed_objects == 1 and not heap.has(second)
  _ = heap.allocate(ids.mesh, 50_000)
  expect heap.reserved_bytes() == 921_600
}

test "a damaged length is refused with or without a limit, and the heap still works" {
  var heap = ObjectHeap.new(Options { limit_bytes: each(none, limit_bytes) })
  ids = houses.declare(edit heap)
  for length in [Int.max_value(), 1 << 56, 1 << 40] {
    expect heap.allocate(ids.mesh, length) fails :out_of_memory
  }

  expect heap.allocate(ids.part, 1 << 40) fails :no_such_items
  expect heap.reserved_bytes() == 4096

  part = heap.allocate(ids.part)
  expect heap.has(part)
}

test "a negative length is refused ahead of any other failure" {
  var heap = ObjectHeap.new(Options { limit_bytes: each(none, 0, limit_bytes) })
  ids = houses.declare(edit heap)
  expect heap.allocate(each(ids.part, ids.mesh), each(-1, Int.min_value())) fails :negative_length
  expect (heap.used_bytes(), heap.reserved_bytes()) == (0, 4096)
}

test "a limit with no room for a second page refuses everything" {
  var heap = ObjectHeap.new(Options { limit_bytes: each(0, 4095, 4096, 8191) })
  ids = houses.declare(edit heap)
  expect heap.allocate(each(ids.part, ids.mesh)) fails :out_of_memory
}

test "the largest limit refuses the lengths around it without a panic" {
  var heap = ObjectHeap.new(Options { limit_bytes: 1 << 56 })
  ids = houses.declare(edit heap)
  expect heap.allocate(ids.mesh, (1 << each(53, 56)) + each(-3..=1)) fails :out_of_memory
}

test "any length with a high bit set is refused, whatever the type or the limit" (
  bits: Int,
  high_bit: u8,
  kind: u8,
  has_limit: Bool,
) {
  var heap = ObjectHeap.new(Options { limit_bytes: if has_limit { limit_bytes } else { none } })
  kinds: List<Content?> = [:number, :pointer("Row"), :weak_pointer("Row"), none]
  items = kinds[kind % 4]
  heap.declare([Declaration { name: "Row", fields: [("last", :weak_pointer("Row"))], items }])

  (row, length) = (heap.type_named("Row"), bits | (1 << (40 + high_bit % 23)))
  if length < 0 {
    expect heap.allocate(row, length) fails :negative_length
  } else if items is none {
    expect heap.allocate(row, length) fails :no_such_items
  } else {
    expect heap.allocate(row, length) fails :out_of_memory
  }

  expect (heap.used_bytes(), heap.reserved_bytes()) == (0, 4096)
}

test "a refusal for memory names both the limit and a damaged length" {
  cases: List<(Size?, Int)> = [(none, 1 << 40), (8192, 1000)]
  for (limit, length) in cases {
    var heap = ObjectHeap.new(Options { limit_bytes: limit })
    heap.declare([Declaration { name: "Mesh", items: :number }])
    mesh = heap.type_named("Mesh")
    expect heap.allocate(mesh, length) fails :out_of_memory
    expect refusal(() => { _ = heap.allocate(mesh, length) }).map(problem => "{problem}")
      == "the object would take the heap past its limit_bytes, or its length is 2^40 or more"
  }
}

// That a limit only refuses what would pass it is in agreement.tests.
test "a refusal for memory always gives a reason that applies" (
  limit: u16?,
  lengths: List<(u8, Bool)>,
) {
  var heap = ObjectHeap.new(Options { limit_bytes: limit.map(bytes => Size(bytes)) })
  ids = houses.declare(edit heap)
  for (bits, is_damaged) in lengths {
    // With no limit, a length between these is accepted, and may be more than the machine has.
    length = 1 << if is_damaged { 40 + bits % 23 } else { bits % 15 }
    problem = refusal(() => { _ = heap.allocate(ids.mesh, length) }) else continue
    text = "{problem}"
    blames_limit = limit is not none and text.contains("limit_bytes")
    blames_length = is_damaged and text.contains("length")
    expect blames_limit or blames_length
  }
}
