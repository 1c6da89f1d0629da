// A long session of a house designer's program, which is the load that the package is tuned for.
// It takes the number of quotes as its argument. The results go to standard output, where they're
// the same on every run, and the times go to the log.
import partitions { Content, Declaration, NumberField, ObjectHeap, PointerField, Ref, TypeId }
import random

const part_count = 200_000
const house_count = 10_000
const walls_per_house = 200
const late_type_count = 5

data Ids {
  house: TypeId,
  cut_list: TypeId,
  quote: TypeId,
  part_price: NumberField,
  wall_part: PointerField,
  wall_width: NumberField,
  quote_house: PointerField,
  quote_cuts: PointerField,
  quote_total: NumberField,
}

type Session {
  heap: ObjectHeap,
  ids: Ids,
  rng: random.Rng,
  wall_types: List<TypeId>,
  parts: List<Ref> = [],
  houses: List<Ref> = [],
  latest_quotes: List<Ref?> = List.filled(house_count, none),
}

fn main() {
  quote_count = Env.args().first()?.to_int() else 30_000_000
  start = Clock.monotonic()
  var session = Session.new()
  built = Clock.monotonic()

  type_interval = quote_count / (late_type_count + 1)
  var total = 0, collections = 0, traced = 0, freed = 0, next_type_at = type_interval + 1
  for number in 1..=quote_count {
    total += session.quote()
    if number % 10 == 0 { session.replace_wall() }
    if number % 10_000 == 0 { session.rebuild_house() }
    if number == next_type_at {
      session.add_wall_type()
      next_type_at += type_interval
    }

    if session.heap.collect_if_due() is some(done) {
      collections += 1
      traced += done.traced_objects
      freed += done.freed_objects
    }
  }

  Log.line("building took {built - start}, and quoting {Clock.monotonic() - built}")
  Console.print("{quote_count} quotes come to {total}, and the latest to {session.latest_total()}")
  Console.print("{collections} collections traced {traced} objects and freed {freed}")
  Console.print("{session.heap.used_bytes()} of {session.heap.reserved_bytes()} bytes are in use")
}

fn Session.new() -> Session {
  var heap = ObjectHeap.new(), rng = random.new(1)
  heap.declare(declarations(edit rng))
  (wall, quote) = (heap.type_named("Wall"), heap.type_named("Quote"))
  ids = Ids {
    house: heap.type_named("House"),
    cut_list: heap.type_named("CutList"),
    quote,
    part_price: heap.number_field(heap.type_named("Part"), "price"),
    wall_part: heap.pointer_field(wall, "part"),
    wall_width: heap.number_field(wall, "width"),
    quote_house: heap.pointer_field(quote, "house"),
    quote_cuts: heap.pointer_field(quote, "cuts"),
    quote_total: heap.number_field(quote, "total"),
  }

  part_types = List.filled_by(40, index => heap.type_named("Part{index}"))
  wall_types = [wall, heap.type_named("Wall0"), heap.type_named("Wall1")].list()
  var session = Session { heap, ids, rng, wall_types }
  for _ in 0..part_count {
    part = session.heap.allocate(part_types[session.rng.below(part_types.size)])
    session.heap.set_number(part, ids.part_price, 100 + session.rng.below(90_000))
    session.heap.hold(part)
    session.parts.push(part)
  }

  for _ in 0..house_count { session.houses.push(session.build_house()) }
  session
}

// There are 295 types to begin with. Most are for parts of the program that this session leaves
// idle.
fn declarations(edit rng: random.Rng) -> List<Declaration> {
  var all: List<Declaration> = [
    Declaration { name: "Part", fields: [("price", :number)] },
    Declaration { name: "Wall", fields: [("part", :pointer("Part")), ("width", :number)] },
    Declaration { name: "House", items: :pointer("Wall") },
    Declaration { name: "CutList", items: :pointer("Wall") },
    Declaration {
      name: "Quote",
      fields: [("house", :pointer("House")), ("cuts", :pointer("CutList")), ("total", :number)],
    },
  ]

  for index in 0..40 {
    fields: List<(Text, Content)> = if index % 2 == 0 { [] } else { [("grade", :number)] }
    all.push(Declaration { name: "Part{index}", parent: "Part", fields })
  }

  for index in 0..2 {
    all.push(Declaration { name: "Wall{index}", parent: "Wall" })
  }

  while all.size < 300 - late_type_count {
    fields = List.filled_by(3, field => ("{field}", Content.pointer(all[rng.below(all.size)].name)))
    all.push(Declaration { name: "Other{all.size}", fields })
  }

  all
}

fn Session.add_wall_type(edit self) {
  name = "Wall{@wall_types.size}"
  @heap.declare([Declaration { name, parent: "Wall" }])
  @wall_types.push(@heap.type_named(name))
}

fn Session.build_wall(edit self) -> Ref {
  wall = @heap.allocate(@wall_types[@rng.below(@wall_types.size)])
  @heap.set_pointer(wall, @ids.wall_part, @parts[@rng.below(part_count)])
  @heap.set_number(wall, @ids.wall_width, 600 + @rng.below(6000))
  wall
}

fn Session.build_house(edit self) -> Ref {
  house = @heap.allocate(@ids.house, walls_per_house)
  for index in 0..walls_per_house { @heap.set_pointer_at(house, index, @build_wall()) }
  @heap.hold(house)
  house
}

fn Session.replace_wall(edit self) {
  house = @houses[@rng.below(house_count)]
  @heap.set_pointer_at(house, @rng.below(walls_per_house), @build_wall())
}

fn Session.rebuild_house(edit self) {
  index = @rng.below(house_count)
  @heap.release(@houses[index])
  @houses[index] = @build_house()
}

// Prices some walls from all over one house, and returns their total.
fn Session.quote(edit self) -> Int {
  number = @rng.below(house_count)
  house = @houses[number]
  (length, first) = (4 + @rng.below(24), @rng.below(walls_per_house))
  cuts = @heap.allocate(@ids.cut_list, length)
  var total = 0
  for index in 0..length {
    position = (first + 7 * index) % walls_per_house
    wall = @heap.pointer_at(house, position) else panic("a house has all of its walls")
    @heap.set_pointer_at(cuts, index, wall)
    part = @heap.pointer(wall, @ids.wall_part) else panic("every wall has a part")
    total += @heap.number(part, @ids.part_price)
  }

  quote = @heap.allocate(@ids.quote)
  @heap.set_pointer(quote, @ids.quote_house, house)
  @heap.set_pointer(quote, @ids.quote_cuts, cuts)
  @heap.set_number(quote, @ids.quote_total, total)
  @heap.hold(quote)
  if @latest_quotes[number] is some(earlier) { @heap.release(earlier) }
  @latest_quotes[number] = quote
  total
}

// Prices the held quotes again, and panics if one has changed.
fn Session.latest_total(self) -> Int {
  var sum = 0
  for latest in @latest_quotes {
    quote = latest else continue
    cuts = @heap.pointer(quote, @ids.quote_cuts) else panic("a cut list is lost")
    var total = 0
    for index in 0..@heap.length(cuts) {
      wall = @heap.pointer_at(cuts, index) else panic("a wall is lost")
      part = @heap.pointer(wall, @ids.wall_part) else panic("a part is lost")
      total += @heap.number(part, @ids.part_price)
    }

    if total != @heap.number(quote, @ids.quote_total) { panic("a quote has changed") }
    sum += total
  }

  sum
}
