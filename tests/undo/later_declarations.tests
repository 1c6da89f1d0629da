// What's declared after an undo works as if nothing had ever been undone.
import partitions {
  Collection, Content, Declaration, Misuse, ObjectHeap, Options, Ref, SchemaError, Step, TypeId,
}
import random
import ../helpers { chain, id_at, index_of, names }
import ../houses
import ../model

fn to_wall(name: Str) -> List<(Text, Content)> { [(name, :pointer("Wall"))] }

test "a chain goes by a field that was declared after an undo" {
  var heap = ObjectHeap.new()
  _ = houses.declare(edit heap)
  heap.restore(heap.save())
  heap.declare([Declaration { name: "Invoice", fields: to_wall("wall") }])
  expect chain(heap, "Invoice", "Wall") == ["Invoice.wall > Wall"]
  expect chain(heap, "Wall", "Invoice").is_empty()
}

test "each saved state has its own chain, through its own type of the same name" {
  var heap = ObjectHeap.new()
  heap.declare([
    Declaration { name: "Wall", fields: [("last", :pointer("Quote"))] },
    Declaration { name: "CutList", items: :pointer("Wall") },
    Declaration { name: "Quote", fields: [("cuts", :pointer("CutList"))] },
  ])

  no_rush = heap.save()
  heap.declare([Declaration { name: "RushQuote", parent: "Quote", fields: to_wall("site") }])
  (first_rush, first_state) = (heap.type_named("RushQuote"), heap.save())
  heap.restore(no_rush)
  heap.declare([Declaration { name: "RushQuote", parent: "Quote", fields: to_wall("wall") }])
  (second_rush, second_state) = (heap.type_named("RushQuote"), heap.save())
  expect first_rush != second_rush

  wall = heap.type_named("Wall")
  by_second: List<Step> = [
    Step { from: wall, via: :field("last"), to: second_rush },
    Step { from: second_rush, via: :field("wall"), to: wall },
  ]

  expect heap.chain(wall, wall) == by_second

  heap.restore(first_state)
  expect heap.chain(wall, wall) == [
    Step { from: wall, via: :field("last"), to: first_rush },
    Step { from: first_rush, via: :field("site"), to: wall },
  ]

  heap.restore(no_rush)
  expect chain(heap, "Wall", "Wall")
    == ["Wall.last > Quote", "Quote.cuts > CutList", "CutList[] > Wall"]

  heap.restore(second_state)
  expect heap.chain(wall, wall) == by_second
}

test "an inherited field wins a tie, when an undo came between a type and its parent" {
  var heap = ObjectHeap.new()
  heap.declare([Declaration { name: "Part", fields: [("cents", :number)] }])
  heap.restore(heap.save())
  to_part = Content.pointer("Part")
  heap.declare([
    Declaration {
      name: "Wall",
      fields: [("last", :weak_pointer("Part")), ("stud", to_part), ("plate", to_part)],
    },
  ])

  heap.restore(heap.save())
  heap.declare([
    Declaration {
      name: "TallWall",
      parent: "Wall",
      fields: [("brace", to_part), ("below", :pointer("Wall"))],
    },
  ])

  expect chain(heap, "TallWall", "Part") == ["TallWall.stud > Part"]
  expect chain(heap, "TallWall", "TallWall") == ["TallWall.below > TallWall"]
  expect chain(heap, "Wall", "TallWall").is_empty()
}

test "through a thousand undos, a chain names the latest field and refuses the type before" {
  var heap = ObjectHeap.new(), undone: TypeId? = none
  wall = houses.declare(edit heap).wall
  saved = heap.save()
  for round in 0..1000 {
    heap.restore(saved)
    heap.declare([Declaration { name: "Invoice", fields: to_wall("wall{round}") }])
    expect chain(heap, "Invoice", "Wall") == ["Invoice.wall{round} > Wall"]
    if undone is some(invoice) { expect heap.chain(invoice, wall) fails :no_such_type }
    undone = heap.type_named("Invoice")
  }
}

const options = Options { interval_bytes: 500 }

// One session's types were declared among undos and redos, and another made just the declarations
// now in force. The two have different ids and references, so each answer is written down by the
// types' names and the order in which the objects were made.
type Session { heap: ObjectHeap, types: List<Declaration>, objects: List<Ref> = [] }

fn Session.serial(self, object: Ref?) -> Text {
  ref = object else return "empty"
  "{@objects.find(ref) else panic("an unknown ref")} of {names(@heap, [ref.type_id()])}"
}

fn Session.report(self, done: Collection) -> Text {
  "{names(@heap, done.types)}: {(done.traced_objects, done.freed_objects, done.freed_bytes)}"
}

fn Session.totals(self) -> Text {
  partitions = @heap.partitions().map(ids => names(@heap, ids))
  counts = List.filled_by(@types.size, index => @heap.object_count(id_at(@heap, index)))
  plan = @heap.plan().map(each => {
    (names(@heap, each.types), each.bytes, each.garbage_bytes, each.cost, each.is_chosen)
  })

  bytes = (@heap.used_bytes(), @heap.reserved_bytes(), @heap.stored_bytes())
  "{partitions} {counts} {plan} {bytes}"
}

// Stores to one of the object's fields or items and reads it back. It's often the wrong kind.
fn Session.store_and_load(edit self, edit rng: random.Rng, object: Ref, target: Ref) -> Text {
  (id, index, number) = (object.type_id(), rng.below(3), rng.below(1000))
  fields = model.fields_of(@types, index_of(@heap, id))
  name = rng.choice(fields.map(((each, _)) => each)) else "missing"
  match rng.below(6) {
    0 => {
      field = @heap.number_field(id, name)
      @heap.set_number(object, field, number)
      "{@heap.number(object, field)}"
    }
    1 => {
      field = @heap.pointer_field(id, name)
      @heap.set_pointer(object, field, target)
      @serial(@heap.pointer(object, field))
    }
    2 => {
      field = @heap.weak_pointer_field(id, name)
      @heap.set_weak_pointer(object, field, target)
      @serial(@heap.weak_pointer(object, field))
    }
    3 => {
      @heap.set_number_at(object, index, number)
      "{@heap.number_at(object, index)}"
    }
    4 => {
      @heap.set_pointer_at(object, index, target)
      @serial(@heap.pointer_at(object, index))
    }
    else => {
      @heap.set_weak_pointer_at(object, index, target)
      @serial(@heap.weak_pointer_at(object, index))
    }
  }
}

fn Session.call(edit self, edit rng: random.Rng) -> Text fails Misuse | SchemaError {
  id = id_at(@heap, rng.below(@types.size))
  if @objects.is_empty() or rng.below(5) == 0 {
    @objects.push(@heap.allocate(id, rng.below(2) * 3))
    return @serial(@objects.last())
  }

  object = @objects[rng.below(@objects.size)]
  match rng.below(60) {
    0 => return @report(@heap.collect())
    1 => return @report(@heap.collect_all())
    2 => return @report(@heap.collect_types([id]))
    3 => return @heap.collect_if_due().map(done => @report(done)) else "not due"
    4..=7 => return @report(@heap.close(object))
    8..=9 => @heap.release(object)
    10..=19 => @heap.hold(object)
    20..=22 => return "{@heap.has(object)} {@heap.length(object)}"
    // This repeats a name, so it's refused and has to leave no trace.
    23 => @heap.declare([Declaration { name: "New", parent: @heap.name_of(id) }, @types[0]])
    else => return @store_and_load(edit rng, object, @objects[rng.below(@objects.size)])
  }

  "done"
}

fn Session.answer(edit self, seed: Int) -> Text {
  var rng = random.new(seed)
  @call(edit rng) catch problem { "{problem}" }
}

fn any_history(edit rng: random.Rng) -> Session {
  var heap = ObjectHeap.new(options), types = model.more_declarations(edit rng, [], 1)
  heap.declare(types)
  var states = List.filled(1, (heap.save(), types))
  for _ in 0..rng.below(30) {
    if rng.below(3) == 0 {
      (saved, saved_types) = states[rng.below(states.size)]
      heap.restore(saved)
      types = saved_types
    } else {
      batch = model.more_declarations(edit rng, types, 1 + rng.below(3))
      heap.declare(batch)
      types.extend(batch)
      states.push((heap.save(), types))
    }
  }

  Session { heap, types }
}

test "every call answers as it would if nothing had ever been undone" (seed: u32) {
  var rng = random.new(seed)
  var undone = any_history(edit rng)
  var fresh = Session { heap: ObjectHeap.new(options), types: undone.types }
  fresh.heap.declare(undone.types)

  for _ in 0..10 {
    for _ in 0..50 {
      call = rng.below(1 << 32)
      expect undone.answer(call) == fresh.answer(call)
    }

    expect undone.totals() == fresh.totals()
  }

  leads = model.leads_to(fresh.types)
  for from in 0..fresh.types.size {
    for to in 0..fresh.types.size {
      found = chain(undone.heap, "{from}", "{to}")
      expect found == chain(fresh.heap, "{from}", "{to}")
      expect from == to or found.is_empty() != leads[from][to]
    }
  }
}
