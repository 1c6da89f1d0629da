// A type or a field is refused while its declaration is undone, and works again after a redo.
import partitions {
  Declaration, Misuse, NumberField, ObjectHeap, PointerField, Ref, SavedHeap, TypeId,
  WeakPointerField,
}
import random
import ../helpers { refusal }
import ../houses
import ../model

test "an undone type and its field are refused, and work again after a redo" {
  var heap = ObjectHeap.new()
  ids = houses.declare(edit heap)
  first = heap.save()
  heap.declare([Declaration { name: "Door", fields: [("width", :number)] }])
  door_type = heap.type_named("Door")
  width = heap.number_field(door_type, "width")
  door = heap.allocate(door_type)
  heap.set_number(door, width, 800)
  second = heap.save()

  heap.restore(first)
  expect heap.allocate(door_type) fails :no_such_type

  heap.declare([Declaration { name: "Invoice", fields: [("cents", :number)] }])
  invoice = heap.allocate(heap.type_named("Invoice"))
  cents = heap.number_field(invoice.type_id(), "cents")
  heap.set_number(invoice, cents, 500_000)
  expect heap.number(invoice, width) fails :no_such_field
  expect heap.set_number(invoice, width, 900) fails :no_such_field
  for length in [0, -1] { expect heap.allocate(door_type, length) fails :no_such_type }
  expect heap.name_of(door_type) fails :no_such_type
  expect heap.object_count(door_type) fails :no_such_type
  expect heap.number_field(door_type, "width") fails :no_such_type
  expect heap.chain(door_type, ids.wall) fails :no_such_type
  expect heap.collect_types([door_type]) fails :no_such_type
  expect heap.number(invoice, cents) == 500_000

  heap.restore(second)
  expect heap.number(door, width) == 800
  another = heap.allocate(door_type)
  expect heap.name_of(another.type_id()) == "Door"
  expect heap.number(door, cents) fails :no_such_field
}

test "declaring the same type again doesn't bring back the old one, or the fields that it added" {
  var heap = ObjectHeap.new()
  _ = houses.declare(edit heap)
  saved = heap.save()
  trim = Declaration {
    name: "Trim",
    parent: "Part",
    fields: [("spare", :pointer("Part")), ("last", :weak_pointer("Part"))],
  }

  heap.declare([trim])
  undone = heap.type_named("Trim")
  price = heap.number_field(undone, "price")
  (spare, last) = (heap.pointer_field(undone, "spare"), heap.weak_pointer_field(undone, "last"))
  heap.restore(saved)
  heap.declare([trim])
  part = heap.allocate(heap.type_named("Trim"))

  expect heap.pointer(part, spare) fails :no_such_field
  expect heap.set_pointer(part, spare, none) fails :no_such_field
  expect heap.weak_pointer(part, last) fails :no_such_field
  expect heap.set_weak_pointer(part, last, none) fails :no_such_field
  expect heap.allocate(undone) fails :no_such_type
  heap.set_number(part, price, 3000)
  expect heap.number(part, price) == 3000
}

type Field = number(NumberField) | pointer(PointerField) | weak_pointer(WeakPointerField)

// The fields are those that the type adds.
data Kept { name: Text, id: TypeId, fields: List<Field>, object: Ref }

// The declarations that are in force, and where each is among those that were ever made.
data State { types: List<Declaration> = [], serials: List<Int> = [] }

// Keeps every type and field that a heap ever gave out, through random undos and redos. The names
// are used again, and the test tells declarations apart by the order in which they were made.
type History { heap: ObjectHeap, state: State = State {}, kept: List<Kept> = [] }

fn History.declare(edit self, batch: [Declaration]) {
  @heap.declare(batch)
  for declaration in batch {
    id = @heap.type_named(declaration.name)
    fields = declaration.fields.map(((name, content)) => match content {
      :number => Field.number(@heap.number_field(id, name))
      :pointer(_) => Field.pointer(@heap.pointer_field(id, name))
      :weak_pointer(_) => Field.weak_pointer(@heap.weak_pointer_field(id, name))
    })

    @state.types.push(declaration)
    @state.serials.push(@kept.size)
    @kept.push(Kept { name: declaration.name, id, fields, object: @heap.allocate(id) })
  }
}

fn expect_refusal(edit heap: ObjectHeap, object: Ref, field: Field, expected: Misuse?) {
  expect expected == refusal(() => match field {
    :number(id) => _ = heap.number(object, id)
    :pointer(id) => _ = heap.pointer(object, id)
    :weak_pointer(id) => _ = heap.weak_pointer(object, id)
  })

  expect expected == refusal(() => match field {
    :number(id) => heap.set_number(object, id, 1)
    :pointer(id) => heap.set_pointer(object, id, none)
    :weak_pointer(id) => heap.set_weak_pointer(object, id, none)
  })
}

fn History.expect_in_force(edit self, kept: Kept) {
  expect @heap.type_named(kept.name) == kept.id and @heap.name_of(kept.id) == kept.name
  expect @heap.object_count(kept.id) == 1 and kept.object.type_id() == kept.id
  expect @heap.partitions().flatten().has(kept.id)
  for actual, serial in @state.serials {
    has_fields = model.is_a(@state.types, actual, model.index_of(kept.name))
    expected: Misuse? = if has_fields { none } else { :no_such_field }
    for field in kept.fields {
      expect_refusal(edit @heap, @kept[serial].object, field, expected)
    }
  }
}

fn History.expect_undone(edit self, kept: Kept) {
  for other in @kept {
    for field in kept.fields {
      expect_refusal(edit @heap, other.object, field, :no_such_field)
    }

    expect @heap.chain(kept.id, other.id) fails :no_such_type
    expect @heap.chain(other.id, kept.id) fails :no_such_type
    expect @heap.collect_types([other.id, kept.id]) fails :no_such_type
  }

  for length in -1..=1 { expect @heap.allocate(kept.id, length) fails :no_such_type }
  expect @heap.name_of(kept.id) fails :no_such_type
  expect @heap.object_count(kept.id) fails :no_such_type
  name = "{kept.name}.0"
  expect @heap.number_field(kept.id, name) fails :no_such_type
  expect @heap.pointer_field(kept.id, name) fails :no_such_type
  expect @heap.weak_pointer_field(kept.id, name) fails :no_such_type
}

test "a type or a field works exactly while its own declaration is in force" (seed: u32) {
  var rng = random.new(seed), history = History { heap: ObjectHeap.new() }
  var states: List<(SavedHeap, State)> = [(history.heap.save(), history.state)]
  for _ in 0..30 {
    match rng.below(3) {
      0 => history.declare(model.more_declarations(edit rng, history.state.types, rng.below(3)))
      1 => states.push((history.heap.save(), history.state))
      else => {
        (saved, state) = states[rng.below(states.size)]
        history.heap.restore(saved)
        history.state = state
      }
    }

    for serial, kept in copy history.kept {
      if history.state.serials.has(serial) {
        history.expect_in_force(kept)
      } else {
        history.expect_undone(kept)
      }
    }
  }
}
