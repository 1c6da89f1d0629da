// Finds a shortest chain of ordinary pointers from one type to another.
//
// The search is breadth first. It takes each type's pointers in order, and each pointer's targets
// in the order of their declarations, so it first reaches a type by the chain that wins any tie.
import ./schema { PointerSlot, Schema, TypeId }

pub type Via = field(Text) | items

// An object of exactly the type `from` can point at one of exactly the type `to`.
pub data Step { from: TypeId, via: Via, to: TypeId }

// The last step of the best chain to a type, and that chain's length. It has no slot for the items.
data Arrival { from: TypeId, slot: PointerSlot?, steps: Size }

// Both lists have an entry for each type. A type's subtypes are reached along with it, so no family
// is visited twice, however many pointers lead to it.
type Search { subtypes: List<List<Int>>, arrivals: List<Arrival?> }

// This is empty if there's no chain. From a type to itself, it's the shortest loop.
pub fn shortest(types: Schema, from: TypeId, to: TypeId) -> List<Step> {
  search = Search.from(types, from)
  last = search.arrivals[Int(to)] else return []

  var chain = List<Step>(), id = to
  for _ in 0..last.steps {
    arrival = search.arrivals[Int(id)] else panic("each step leaves a type that was reached")
    via: Via = if arrival.slot is some(slot) { :field(types.pointer_name(slot)) } else { :items }
    chain.push(Step { from: arrival.from, via, to: id })
    id = arrival.from
  }

  chain.reverse()
  chain
}

fn Search.from(types: Schema, start: TypeId) -> Search {
  var search = Search {
    subtypes: types.subtypes(),
    arrivals: List.filled(types.layouts.size, none),
  }

  var latest: List<TypeId> = [start], steps: Size = 0
  while not latest.is_empty() {
    steps += 1
    var next = List<TypeId>()
    for id in latest { next.append(search.follow_pointers(types, id, steps)) }
    latest = next
  }

  search
}

// Returns the types that this one is the first to reach, in the order that settles ties.
fn Search.follow_pointers(edit self, types: Schema, from: TypeId, steps: Size) -> List<TypeId> {
  layout = types.layout(from)
  var found = List<TypeId>()
  for slot in layout.pointers {
    found.append(@reach_family(slot.target, Arrival { from, slot, steps }))
  }

  if layout.items is :pointers(declared) {
    found.append(@reach_family(declared, Arrival { from, slot: none, steps }))
  }

  found
}

// Returns those that hadn't been reached, in the order of their declarations.
fn Search.reach_family(edit self, declared: TypeId, arrival: Arrival) -> List<TypeId> {
  if @arrivals[Int(declared)] is not none { return [] }

  var found = List<TypeId>(), pending: List<Int> = [Int(declared)]
  while pending.pop() is some(id) {
    if @arrivals[id] is not none { continue }
    @arrivals[id] = arrival
    found.push(TypeId(id))
    pending.extend(@subtypes[id])
  }

  found.sort()
  found
}
