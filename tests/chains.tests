import partitions { Content, Declaration, ObjectHeap, Step, Via }
import random
import ./helpers { chain, id_at }
import ./model

fn heap_with(last: Content) -> ObjectHeap {
  var heap = ObjectHeap.new()
  heap.declare([
    Declaration { name: "Part" },
    Declaration { name: "Wall", fields: [("stud", :pointer("Part")), ("last", last)] },
    Declaration { name: "CutList", items: :pointer("Wall") },
    Declaration {
      name: "Quote",
      fields: [("cuts", :pointer("CutList")), ("spare", :pointer("CutList"))],
    },
  ])

  heap
}

fn rush_quote() -> Declaration {
  Declaration { name: "RushQuote", parent: "Quote", fields: [("wall", :pointer("Wall"))] }
}

test "a type's chain to itself is its shortest loop, which a new subtype can shorten" {
  var heap = heap_with(:pointer("Quote"))
  expect chain(heap, "Wall", "Wall")
    == ["Wall.last > Quote", "Quote.cuts > CutList", "CutList[] > Wall"]
  expect chain(heap, "Part", "Wall").is_empty() and chain(heap, "Part", "Part").is_empty()

  heap.declare([rush_quote()])
  expect chain(heap, "Wall", "Wall") == ["Wall.last > RushQuote", "RushQuote.wall > Wall"]
  expect chain(heap, "RushQuote", "CutList") == ["RushQuote.cuts > CutList"]
  expect chain(heap, "Wall", "CutList") == ["Wall.last > Quote", "Quote.cuts > CutList"]
}

test "no chain goes through a weak pointer" {
  var heap = heap_with(:weak_pointer("Quote"))
  heap.declare([rush_quote()])
  expect chain(heap, "Wall", "Wall").is_empty()
  expect chain(heap, "Quote", "Part")
    == ["Quote.cuts > CutList", "CutList[] > Wall", "Wall.stud > Part"]
}

test "a tie goes to the earlier field and then the earlier type, and the items come last" {
  var heap = ObjectHeap.new()
  to_goal: List<(Text, Content)> = [("goal", :pointer("Goal"))]
  heap.declare([
    Declaration { name: "Goal" },
    Declaration { name: "Direct", fields: to_goal },
    Declaration { name: "Base" },
    Declaration { name: "Left", parent: "Base" },
    Declaration { name: "Right", parent: "Base", fields: to_goal },
    Declaration { name: "UnderLeft", parent: "Left", fields: to_goal },
    Declaration { name: "Last", parent: "Base", fields: to_goal },
    Declaration { name: "Row", items: :pointer("Direct") },
    Declaration { name: "Start", parent: "Row", fields: [("z", :pointer("Base"))] },
    Declaration { name: "Heir", parent: "Start", fields: [("a", :pointer("Direct"))] },
  ])

  expect chain(heap, "Heir", "Goal") == ["Heir.z > Right", "Right.goal > Goal"]
  expect chain(heap, "Heir", "Direct") == ["Heir.a > Direct"]
}

// A step between the model's types, which are known by their indexes.
data SlowStep { from: Int, via: Via, to: Int }

// Every step from a type, with the one that wins a tie first.
fn steps_from(types: [Declaration], from: Int) -> List<SlowStep> {
  var ways = model.fields_of(types, from).map(((name, content)) => (Via.field(name), content))
  if model.items_of(types, from) is some(content) { ways.push((Via.items, content)) }
  ways.flat_map(((via, content)) => {
    List
      .filled_by(types.size, to => to)
      .filter(to => model.can_keep(types, content, to))
      .map(to => SlowStep { from, via, to })
  })
}

// Works out each type's distance from the goal, and then takes the first step that gets closer.
fn slow_chain(steps: [List<SlowStep>], from: Int, goal: Int) -> List<SlowStep> {
  var distances = List.filled_by(steps.size, index => if index == goal { 0 } else { steps.size })
  for _ in steps {
    for step in steps.flatten() {
      distances[step.from] = min(distances[step.from], 1 + distances[step.to])
    }
  }

  var found = List<SlowStep>(), at = from
  while found.is_empty() or at != goal {
    step = steps[at].min_by(each => distances[each.to]) else return []
    if distances[step.to] == steps.size { return [] }
    found.push(step)
    at = step.to
  }

  found
}

test "random types get the slow model's chains, which agree with the partitions" (seed: u32) {
  var rng = random.new(seed), heap = ObjectHeap.new(), types = List<Declaration>()
  for _ in 0..2 {
    batch = model.more_declarations(edit rng, types, 1 + rng.below(8))
    heap.declare(batch)
    types.extend(batch)
    if seed % 2 == 1 { heap.restore(heap.save()) }  // Later ids then aren't indexes.
  }

  ids = List.filled_by(types.size, index => id_at(heap, index))
  steps = List.filled_by(types.size, from => steps_from(types, from))
  for to in 0..types.size {
    sources = heap.collect_types([ids[to]]).types
    for from in 0..types.size {
      found = heap.chain(ids[from], ids[to])
      expect found == slow_chain(steps, from, to).map(step => {
        Step { from: ids[step.from], via: step.via, to: ids[step.to] }
      })

      expect from == to or found.is_empty() != sources.has(ids[from])
    }
  }
}
