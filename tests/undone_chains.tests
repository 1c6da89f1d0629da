import partitions { Content, Declaration, ObjectHeap, Step, TypeId }
import ./helpers { chain }
import ./houses

fn to_wall(name: Str) -> List<(Text, Content)> { [(name, :pointer("Wall"))] }

test "a chain goes by a field that was declared after an undo" {
  var heap = ObjectHeap.new()
  _ = houses.declare(edit heap)
  heap.restore(heap.save())
  heap.declare([Declaration { name: "Invoice", fields: to_wall("wall") }])
  expect chain(heap, "Invoice", "Wall") == ["Invoice.wall > Wall"]
  expect chain(heap, "Wall", "Invoice").is_empty()
}

test "each saved state has its own chain, through its own type of the same name" {
  var heap = ObjectHeap.new()
  heap.declare([
    Declaration { name: "Wall", fields: [("last", :pointer("Quote"))] },
    Declaration { name: "CutList", items: :pointer("Wall") },
    Declaration { name: "Quote", fields: [("cuts", :pointer("CutList"))] },
  ])

  no_rush = heap.save()
  heap.declare([Declaration { name: "RushQuote", parent: "Quote", fields: to_wall("site") }])
  (first_rush, first_state) = (heap.type_named("RushQuote"), heap.save())
  heap.restore(no_rush)
  heap.declare([Declaration { name: "RushQuote", parent: "Quote", fields: to_wall("wall") }])
  (second_rush, second_state) = (heap.type_named("RushQuote"), heap.save())
  expect first_rush != second_rush

  wall = heap.type_named("Wall")
  by_second: List<Step> = [
    Step { from: wall, via: :field("last"), to: second_rush },
    Step { from: second_rush, via: :field("wall"), to: wall },
  ]

  expect heap.chain(wall, wall) == by_second

  heap.restore(first_state)
  expect heap.chain(wall, wall) == [
    Step { from: wall, via: :field("last"), to: first_rush },
    Step { from: first_rush, via: :field("site"), to: wall },
  ]

  heap.restore(no_rush)
  expect chain(heap, "Wall", "Wall")
    == ["Wall.last > Quote", "Quote.cuts > CutList", "CutList[] > Wall"]

  heap.restore(second_state)
  expect heap.chain(wall, wall) == by_second
}

test "an inherited field wins a tie, when an undo came between a type and its parent" {
  var heap = ObjectHeap.new()
  heap.declare([Declaration { name: "Part", fields: [("cents", :number)] }])
  heap.restore(heap.save())
  to_part = Content.pointer("Part")
  heap.declare([
    Declaration {
      name: "Wall",
      fields: [("last", :weak_pointer("Part")), ("stud", to_part), ("plate", to_part)],
    },
  ])

  heap.restore(heap.save())
  heap.declare([
    Declaration {
      name: "TallWall",
      parent: "Wall",
      fields: [("brace", to_part), ("below", :pointer("Wall"))],
    },
  ])

  expect chain(heap, "TallWall", "Part") == ["TallWall.stud > Part"]
  expect chain(heap, "TallWall", "TallWall") == ["TallWall.below > TallWall"]
  expect chain(heap, "Wall", "TallWall").is_empty()
}

test "through a thousand undos, a chain names the latest field and refuses the type before" {
  var heap = ObjectHeap.new(), undone: TypeId? = none
  wall = houses.declare(edit heap).wall
  saved = heap.save()
  for round in 0..1000 {
    heap.restore(saved)
    heap.declare([Declaration { name: "Invoice", fields: to_wall("wall{round}") }])
    expect chain(heap, "Invoice", "Wall") == ["Invoice.wall{round} > Wall"]
    if undone is some(invoice) { expect heap.chain(invoice, wall) fails :no_such_type }
    undone = heap.type_named("Invoice")
  }
}
