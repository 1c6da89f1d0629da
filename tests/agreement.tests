// Makes the same calls on a heap and on the plain one, and expects the same answers and refusals.
import partitions { Declaration, ObjectHeap, Options, Ref, SavedHeap, TypeId }
import random
import ./helpers { id_at, refusal }
import ./houses
import ./model
import ./plain { Place, PlainHeap, PlainRef }

type Both { fast: Ref, plain: PlainRef }

type Twins {
  fast: ObjectHeap,
  plain: PlainHeap,
  types: List<Declaration> = [],
  // This is every object that was ever allocated, including those that are freed or undone.
  objects: List<Both> = [],
  plain_refs: Map<Ref, PlainRef> = Map(),
  // Likewise, this is every type that was ever declared, with its fields.
  fields: Map<TypeId, List<Place>> = Map(),
}

fn Twins.new(options: Options, heap_number: Int = 0) -> Twins {
  Twins { fast: ObjectHeap.new(options), plain: PlainHeap.new(heap_number, options) }
}

fn Twins.declare(edit self, declarations: [Declaration]) {
  @fast.declare(declarations)
  @plain.declare(declarations)
  @types.extend(declarations)
}

fn Twins.allocate(edit self, id: TypeId, length: Int = 0) -> ignorable Both? {
  plain = @plain.allocate(id, length) catch problem {
    expect refusal(() => { _ = @fast.allocate(id, length) }) == problem
    return none
  }

  fast = @fast.allocate(id, length)
  expect fast.type_id() == id and not @plain_refs.has(fast)
  @plain_refs[fast] = plain
  @objects.push(Both { fast, plain })
  Both { fast, plain }
}

fn Twins.load(self, object: Both, place: Place) {
  var fast_number = 0, fast_target: Ref? = none, plain_number = 0, plain_target: PlainRef? = none
  fast_refusal = refusal(() => match place {
    :number(field) => fast_number = @fast.number(object.fast, field)
    :number_at(index) => fast_number = @fast.number_at(object.fast, index)
    :pointer(field) => fast_target = @fast.pointer(object.fast, field)
    :pointer_at(index) => fast_target = @fast.pointer_at(object.fast, index)
    :weak_pointer(field) => fast_target = @fast.weak_pointer(object.fast, field)
    :weak_pointer_at(index) => fast_target = @fast.weak_pointer_at(object.fast, index)
  })

  expect fast_refusal == refusal(() => match place {
    :number(_) | :number_at(_) => plain_number = @plain.number(object.plain, place)
    else => plain_target = @plain.pointer(object.plain, place)
  })

  expect fast_number == plain_number
  expect fast_target.map(ref => @plain_refs.get(ref) else panic("an unknown ref")) == plain_target
}

// This stores the number or the target, whichever suits the place.
fn Twins.store(edit self, object: Both, place: Place, number: Int, target: Both?) {
  fast_refusal = refusal(() => match place {
    :number(field) => @fast.set_number(object.fast, field, number)
    :number_at(index) => @fast.set_number_at(object.fast, index, number)
    :pointer(field) => @fast.set_pointer(object.fast, field, target?.fast)
    :pointer_at(index) => @fast.set_pointer_at(object.fast, index, target?.fast)
    :weak_pointer(field) => @fast.set_weak_pointer(object.fast, field, target?.fast)
    :weak_pointer_at(index) => @fast.set_weak_pointer_at(object.fast, index, target?.fast)
  })

  expect fast_refusal == refusal(() => match place {
    :number(_) | :number_at(_) => @plain.set_number(object.plain, place, number)
    else => @plain.set_pointer(object.plain, place, target?.plain)
  })
}

fn Twins.hold(edit self, object: Both) {
  expect refusal(() => @fast.hold(object.fast)) == refusal(() => @plain.hold(object.plain))
}

fn Twins.release(edit self, object: Both) {
  expect refusal(() => @fast.release(object.fast)) == refusal(() => @plain.release(object.plain))
}

fn Twins.close(edit self, object: Both) {
  done = @plain.close(object.plain) catch problem {
    expect refusal(() => { @fast.close(object.fast) }) == problem
    return
  }

  expect @fast.close(object.fast) == done
}

fn Twins.collect_if_due(edit self) { expect @fast.collect_if_due() == @plain.collect_if_due() }

data SavedTwins { fast: SavedHeap, plain: PlainHeap, types: List<Declaration> }

fn Twins.save(self) -> SavedTwins {
  SavedTwins { fast: @fast.save(), plain: @plain, types: @types }
}

fn Twins.restore(edit self, saved: SavedTwins) {
  @fast.restore(saved.fast)
  @plain.restore(saved.plain)
  @types = saved.types
}

fn Twins.expect_same_totals(self) {
  expect @fast.plan() == @plain.plan()
  expect @fast.used_bytes() == @plain.used_bytes()
  expect @fast.reserved_bytes() == @plain.reserved_bytes()
  for id in @fast.partitions().flatten() {
    expect @fast.object_count(id) == @plain.object_count(id)
  }
}

// Reads every field and item of every object, and one item too far at each end.
fn Twins.expect_same_objects(self) {
  for object in @objects {
    expect @fast.has(object.fast) == @plain.has(object.plain)
    length = @plain.length(object.plain) catch problem {
      expect refusal(() => { _ = @fast.length(object.fast) }) == problem
      for place in item_places(0) { @load(object, place) }
      continue
    }

    expect @fast.length(object.fast) == length
    for place in @fields[object.fast.type_id()] { @load(object, place) }
    for index in -1..=length {
      for place in item_places(index) { @load(object, place) }
    }
  }
}

fn item_places(index: Int) -> [Place; 3] {
  [:number_at(index), :pointer_at(index), :weak_pointer_at(index)]
}

fn Twins.look_up_fields(edit self, index: Int) {
  id = id_at(@fast, index)
  @fields[id] = model.fields_of(@types, index).map(((name, content)) => match content {
    :number => Place.number(@fast.number_field(id, name))
    :pointer(_) => Place.pointer(@fast.pointer_field(id, name))
    :weak_pointer(_) => Place.weak_pointer(@fast.weak_pointer_field(id, name))
  })
}

// Most are objects that are still there, and the rest may have been freed long ago.
fn Twins.any_object(self, edit rng: random.Rng) -> Both {
  for _ in 0..rng.below(20) {
    object = @objects[rng.below(@objects.size)]
    if @plain.has(object.plain) { return object }
  }

  @objects[rng.below(@objects.size)]
}

// Its declaration may have been undone.
fn Twins.any_type(self, edit rng: random.Rng) -> TypeId { @fields.key_at(rng.below(@fields.size)) }

fn Twins.any_place(self, edit rng: random.Rng, object: Both) -> Place {
  var owner = object.fast.type_id()
  if rng.below(6) == 0 or not @fields.has(owner) { owner = @any_type(edit rng) }
  if rng.below(4) > 0 and rng.choice(@fields[owner]) is some(place) { return place }
  index = if rng.below(8) == 0 { any_number(edit rng) } else { rng.below(9) }
  item_places(index)[rng.below(3)]
}

// These have every width, and many are next to a power of two.
fn any_number(edit rng: random.Rng) -> Int {
  power = 1 << rng.below(63)
  magnitude = if rng.below(2) == 0 { power - rng.below(2) } else { power + rng.below(power) }
  if rng.below(2) == 0 { magnitude } else { -1 - magnitude }
}

fn any_options(edit rng: random.Rng) -> Options {
  Options { trace_cost: u16(rng.below(300)), interval_bytes: rng.below(4000) }
}

fn Twins.declare_more(edit self, edit rng: random.Rng) {
  first = @types.size
  @declare(model.more_declarations(edit rng, @types, 1 + rng.below(4)))
  for index in first..@types.size { @look_up_fields(index) }
  @allocate(id_at(@fast, 0))
}

// Makes some random calls, and then compares all that the two heaps hold.
fn Twins.run(edit self, edit rng: random.Rng, call_count: Size) {
  for _ in 0..call_count {
    (id, object) = (id_at(@fast, rng.below(@types.size)), @any_object(edit rng))
    match rng.below(105) {
      0..=14 => @allocate(id)
      15..=24 => @allocate(id, rng.below(13) - 1)
      25 => @allocate(id, rng.below(1200))
      26..=69 => {
        target: Both? = if rng.below(10) == 0 { none } else { @any_object(edit rng) }
        place = @any_place(edit rng, object)
        @store(object, place, any_number(edit rng), target)
      }
      70..=77 => @load(object, @any_place(edit rng, object))
      78..=84 => @hold(object)
      85..=93 => @release(object)
      94..=96 => @collect_if_due()
      97 => expect @fast.collect() == @plain.collect()
      98 => expect @fast.collect_types([id]) == @plain.collect_types([id])
      99 => expect @fast.collect_all() == @plain.collect_all()
      100..=101 => @allocate(@any_type(edit rng), rng.below(3) - 1)
      else => @close(object)
    }
  }

  @expect_same_totals()
  @expect_same_objects()
}

test "random programs get the plain heap's answers and refusals" (seed: u32) {
  var rng = random.new(seed)
  var twins = Twins.new(any_options(edit rng))
  for _ in 0..4 {
    twins.declare_more(edit rng)
    twins.run(edit rng, 400)
  }
}

test "heaps that are given each other's references refuse them all" (seed: u32, are_alike: Bool) {
  // Heaps with the same seed begin with the same types, and have objects at the same addresses.
  var rngs = List.filled_by(2, number => random.new(seed + if are_alike { 0 } else { number }))
  var heaps = List.filled_by(2, number => Twins.new(any_options(edit rngs[number]), number))
  for _ in 0..3 {
    for number, edit twins in heaps {
      twins.declare_more(edit rngs[number])
      twins.run(edit rngs[number], 200)
    }

    objects = heaps.flat_map(twins => twins.objects)
    for edit twins in heaps { twins.objects = objects }
  }
}

test "programs that undo and redo in any order get the plain heap's answers" (seed: u32) {
  var rng = random.new(seed)
  var twins = Twins.new(any_options(edit rng))
  twins.declare_more(edit rng)
  var states: List<SavedTwins> = [twins.save()]
  for _ in 0..30 {
    match rng.below(5) {
      0 => twins.declare_more(edit rng)
      1 | 2 => states.push(twins.save())
      else => twins.restore(states[rng.below(states.size)])
    }

    // Many of these are too short to have a collection, which would move the stamps on by itself.
    twins.run(edit rng, rng.below(2 << rng.below(8)))
  }
}

test "a heap with a limit refuses just what would take the plain heap past it" (seed: u32) {
  var rng = random.new(seed)
  limit_bytes = 4096 * (3 + rng.below(40)) + rng.below(3) - 1
  var twins = Twins.new(Options { ..any_options(edit rng), limit_bytes })
  twins.declare_more(edit rng)
  var saved = twins.save()
  for _ in 0..12 {
    // Objects of one size fill their spans, and those that are held leave gaps among them.
    index = rng.below(twins.types.size)
    (id, has_items) = (id_at(twins.fast, index), model.items_of(twins.types, index) is not none)
    length = if has_items { rng.below(2 << rng.below(12)) } else { 0 }
    held_quarters = rng.below(5)
    for _ in 0..rng.below(2 + 1500 / (length + 3)) {
      object = twins.allocate(id, length) else continue
      if rng.below(4) < held_quarters { twins.hold(object) }
    }

    twins.allocate(id, (1 << rng.below(57)) - rng.below(2))
    match rng.below(6) {
      0 => saved = twins.save()
      1 => twins.restore(saved)
      2 => twins.declare_more(edit rng)
      else => twins.run(edit rng, 60)
    }

    twins.expect_same_totals()
  }
}

test "a designer's session gets the plain heap's answers" {
  var twins = Twins.new(Options { interval_bytes: 20_000 }), rng = random.new(1)
  twins.plain.declare(houses.declarations())
  ids = houses.declare(edit twins.fast)
  parts = List.filled_by(300, _ => twins.allocate(ids.part) else panic("a part is refused"))
  for part in parts {
    twins.store(part, :number(ids.price), any_number(edit rng), none)
    twins.hold(part)
  }

  var walls = List<Both>(), latest = List<Both>()
  for draft in 0..6000 {
    if walls.size < 400 or draft % 10 == 0 {
      wall = twins.allocate(ids.wall) else panic("a wall is refused")
      twins.store(wall, :pointer(ids.stud), 0, rng.choice(parts))
      twins.hold(wall)
      walls.push(wall)
      if walls.size > 400 { twins.release(walls.swap_remove(rng.below(walls.size))) }
    }

    length = 4 + rng.below(24)
    cuts = twins.allocate(ids.cut_list, length) else panic("a cut list is refused")
    for index in 0..length { twins.store(cuts, :pointer_at(index), 0, rng.choice(walls)) }
    quote = twins.allocate(ids.quote) else panic("a quote is refused")
    twins.store(quote, :pointer(ids.cuts), 0, cuts)
    twins.hold(quote)
    latest.push(quote)
    if latest.size > 60 { twins.release(latest.swap_remove(rng.below(latest.size))) }
    if draft == 4000 { twins.declare([houses.special_order()]) }
    twins.collect_if_due()
  }

  twins.expect_same_totals()
  for object in twins.objects {
    for place in [Place.number(ids.price), :pointer(ids.stud), :pointer(ids.cuts), :pointer_at(3)] {
      twins.load(object, place)
    }
  }
}
