// A house builder's design program. It keeps its walls and its catalog, and throws away a quote and
// a cut list every time that the customer changes their mind.
import partitions {
  Collection, Declaration, NumberField, ObjectHeap, Options, PointerField, Ref, TypeId,
}

fn main() {
  var heap = ObjectHeap.new(Options { interval_bytes: 1 << 20 })
  ids = declare_types(edit heap)
  print_partitions(heap)
  house = build_house(edit heap, ids, 10_000)
  heap.hold(house)
  Console.print("\nThe first collection measures everything.")
  first = heap.collect()
  print_collection(heap, first)

  Console.print("\nAfter that, the walls and parts are left alone.")
  var latest = draft_quote(edit heap, ids, house, 0)
  heap.hold(latest)
  for draft in 1..20_000 {
    heap.release(latest)
    latest = draft_quote(edit heap, ids, house, draft)
    heap.hold(latest)

    // Everything that's still needed is held here, so it's a safe place to collect.
    if heap.collect_if_due() is some(done) { print_collection(heap, done) }
  }

  Console.print("\nThis is how the next choice stands, in bytes.")
  print_plan(heap)

  Console.print("\nA plug-in adds a kind of part that points back at its quote.")
  heap.declare([
    Declaration { name: "SpecialOrder", parent: "Part", fields: [("quote", :pointer("Quote"))] },
  ])

  print_partitions(heap)
}

// The types and fields are looked up by name just once.
data Ids {
  part: TypeId,
  wall: TypeId,
  house: TypeId,
  cut_list: TypeId,
  quote: TypeId,
  part_cents: NumberField,
  wall_stud: PointerField,
  wall_house: PointerField,
  quote_cuts: PointerField,
  quote_cents: NumberField,
}

fn declare_types(edit heap: ObjectHeap) -> Ids {
  heap.declare([
    Declaration { name: "Part", fields: [("cents", :number)] },
    Declaration {
      name: "Wall",
      fields: [("stud", :pointer("Part")), ("house", :pointer("House"))],
    },
    Declaration { name: "House", items: :pointer("Wall") },
    Declaration { name: "CutList", items: :pointer("Wall") },
    Declaration { name: "Quote", fields: [("cuts", :pointer("CutList")), ("cents", :number)] },
  ])

  part = heap.type_named("Part")
  wall = heap.type_named("Wall")
  quote = heap.type_named("Quote")
  Ids {
    part,
    wall,
    house: heap.type_named("House"),
    cut_list: heap.type_named("CutList"),
    quote,
    part_cents: heap.number_field(part, "cents"),
    wall_stud: heap.pointer_field(wall, "stud"),
    wall_house: heap.pointer_field(wall, "house"),
    quote_cuts: heap.pointer_field(quote, "cuts"),
    quote_cents: heap.number_field(quote, "cents"),
  }
}

fn build_house(edit heap: ObjectHeap, ids: Ids, wall_count: Size) -> Ref {
  house = heap.allocate(ids.house, wall_count)
  for index in 0..wall_count {
    stud = heap.allocate(ids.part)
    heap.set_number(stud, ids.part_cents, 400 + index % 50)
    wall = heap.allocate(ids.wall)
    heap.set_pointer(wall, ids.wall_stud, stud)
    heap.set_pointer(wall, ids.wall_house, house)
    heap.set_pointer_at(house, index, wall)
  }

  house
}

// Prices the studs of twelve walls.
fn draft_quote(edit heap: ObjectHeap, ids: Ids, house: Ref, draft: Int) -> Ref {
  cuts = heap.allocate(ids.cut_list, 12)
  var cents = 0
  for index in 0..12 {
    position = (draft + index) % heap.length(house)
    wall = heap.pointer_at(house, position) else panic("a house has all of its walls")
    stud = heap.pointer(wall, ids.wall_stud) else panic("every wall has a stud")
    heap.set_pointer_at(cuts, index, wall)
    cents += heap.number(stud, ids.part_cents)
  }

  quote = heap.allocate(ids.quote)
  heap.set_pointer(quote, ids.quote_cuts, cuts)
  heap.set_number(quote, ids.quote_cents, cents)
  quote
}

fn names(heap: ObjectHeap, types: [TypeId]) -> Text { types.map(id => heap.name_of(id)).join(", ") }

fn print_partitions(heap: ObjectHeap) {
  Console.print("Partitions: {heap.partitions().map(types => "[{names(heap, types)}]").join(" ")}")
}

fn print_collection(heap: ObjectHeap, done: Collection) {
  counts = "traced {done.traced_objects}, freed {done.freed_objects}"
  Console.print("  {names(heap, done.types)}: {counts}")
}

fn print_plan(heap: ObjectHeap) {
  Console.print("                   size  garbage     cost")
  for estimate in heap.plan() {
    columns = [estimate.bytes, estimate.garbage_bytes, estimate.cost].map(n => "{n}".pad_start(9))
    verdict = if estimate.is_chosen { "  chosen" } else { "" }
    Console.print("  {names(heap, estimate.types).pad_end(12)}{columns.join("")}{verdict}")
  }
}
