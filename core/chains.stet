// Finds the types that ordinary pointers could lead to from one type, and a shortest chain to each.
//
// The search is breadth first. It takes each type's pointers in order, and each pointer's targets
// in the order of their declarations, so it first reaches a type by the chain that wins any tie.

part specs/chains, proofs/chains

import ./schema { PointerSlot, Schema, TypeIndex, is_in }

pub type Via = field(Text) | items

// An object of exactly the type `from` can point at one of exactly the type `to`. A caller gets
// this as a `Step`, which has ids.
pub data Link { from: TypeIndex, via: Via, to: TypeIndex }

// The last step of the best chain to a type, and that chain's length. It has no slot for the items.
data Arrival { from: TypeIndex, slot: PointerSlot?, steps: Size }

// Both lists have an entry for each type. A type's subtypes are reached along with it, so no family
// is visited twice, however many pointers lead to it.
type Search { start: TypeIndex, subtypes: List<List<Int>>, arrivals: List<Arrival?> }

// This is empty if there's no chain. From a type to itself, it's the shortest loop.
pub fn shortest(types: Schema, from: TypeIndex, to: TypeIndex) -> List<Link> {
  proved require schema.has_lineages(types.layouts)
  claim is_shortest(types, result, from, to)

  search = Search.from(types, from)
  prove every other: List<Link> {
    if is_chain(types, other, from, to) { 0 < search.steps_to(Int(to)) <= other.size }
  } by {
    chain_is_no_shorter(search, types, other, to, other.size - 1)
  }

  last = search.arrivals[Int(to)] else return []

  var chain = List<Link>(), index = to
  for done in 0..last.steps {
    invariant chain.size == done and search.is_at(index, last.steps - done)
    invariant if done == 0 {
      index == to
    } else {
      chain[0].to == to and chain[done - 1].from == index
    }

    invariant every step in chain { types.can_point(Int(step.from), Int(step.to)) }
    invariant every position in 1..done { chain[position].to == chain[position - 1].from }

    arrival = search.arrivals[Int(index)] else panic("each step leaves a type that was reached")
    via: Via = if arrival.slot is some(slot) { :field(types.pointer_name(slot)) } else { :items }
    chain.push(Link { from: arrival.from, via, to: index })
    index = arrival.from
  }

  chain.reverse()
  chain
}

// This type, and each one that it has a chain to.
pub fn within_reach(types: Schema, from: TypeIndex) -> List<TypeIndex> {
  require Int(from) < types.layouts.size
  proved require schema.has_lineages(types.layouts)
  claim covers_reach(types, result, from) and types.has_no_way_out(result)

  search = Search.from(types, from)
  prove every to: TypeIndex {
    every chain: List<Link> {
      if is_chain(types, chain, from, to) { search.steps_to(Int(to)) > 0 }
    }
  } by {
    chain_is_no_shorter(search, types, chain, to, chain.size - 1)
  }

  var reached = List<TypeIndex>()
  for index, arrival in search.arrivals {
    invariant every other: Int {
      is_in(reached, other)
        == (other < index and (other == Int(from) or search.steps_to(other) > 0))
    }

    if index == Int(from) or arrival is not none { reached.push(TypeIndex(index)) }
  }

  reached
}

fn Search.from(types: Schema, start: TypeIndex) -> Search {
  proved require schema.has_lineages(types.layouts)
  claim result.start == start and result.is_sound(types) and result.is_complete(types)

  var search = Search {
    start,
    subtypes: types.subtypes(),
    arrivals: List.filled(types.layouts.size, none),
  }

  var latest: List<TypeIndex> = [start], steps: Size = 0
  while not latest.is_empty() {
    invariant every index in latest { search.is_at(index, steps) }
    invariant every index: Int { search.steps_to(index) <= steps }
    invariant if steps == 0 { latest == [start] } else { search.has_followed(types, Int(start), 1) }
    invariant every index: Int {
      depth = search.steps_to(index)
      depth == 0
        or (depth == steps and is_in(latest, index))
        or search.has_followed(types, index, depth + 1)
    }

    steps += 1
    spec before = search
    var next = List<TypeIndex>()
    for done, index in latest {
      invariant search.is_sound(types) and search.has_found(before, next, steps)
      invariant every position in 0..done {
        search.has_followed(types, Int(latest[position]), steps)
      }

      next.append(search.follow_pointers(types, index, steps))
    }

    latest = next
  }

  search
}

// Returns the types that this one is the first to reach, in the order that settles ties.
fn Search.follow_pointers(
  edit self,
  types: Schema,
  from: TypeIndex,
  steps: Size,
) -> List<TypeIndex> {
  proved require @is_sound(types) and @is_at(from, steps - 1)
  claim @is_sound(types) and @has_found(old self, result, steps)
  claim every to: Int { @steps_to(to) > 0 or not types.can_point(Int(from), to) }

  layout = types.layout(from)
  var found = List<TypeIndex>()
  for done, slot in layout.pointers {
    invariant every index in 0..done {
      every to: Int {
        @steps_to(to) > 0 or not types.is_a(to, Int(layout.pointers[index].target))
      }
    }

    // Most inherited pointers lead nowhere new, and a long line of subtypes has millions of them.
    if @has_family(proof_only(types), slot.target) { continue }
    found.append(@reach_family(proof_only(types), slot.target, Arrival { from, slot, steps }))
  }

  if layout.items is :pointers(declared) {
    found.append(@reach_family(proof_only(types), declared, Arrival { from, slot: none, steps }))
  }

  found
}

inline fn Search.has_family(self, types: ProofOnly<Schema>, declared: TypeIndex) -> Bool {
  proved require @is_sound(types)
  claim every to: Int {
    if result and types.is_a(to, Int(declared)) { @steps_to(to) > 0 }
  } by {
    family_is_reached(self, types, Int(declared), to)
  }

  @arrivals[Int(declared)] is not none
}

// Returns those that hadn't been reached, in the order of their declarations.
fn Search.reach_family(
  edit self,
  types: ProofOnly<Schema>,
  declared: TypeIndex,
  arrival: Arrival,
) -> List<TypeIndex> {
  require Int(declared) < @arrivals.size
  proved require @is_sound(types) and @is_at(arrival.from, arrival.steps - 1)
  proved require every to: Int {
    if types.is_a(to, Int(declared)) { types.can_point(Int(arrival.from), to) }
  }

  claim @is_sound(types) and @has_found(old self, result, arrival.steps)
  claim every to: Int { @steps_to(to) > 0 or not types.is_a(to, Int(declared)) } by {
    family_is_reached(self, types, Int(declared), to)
  }

  var found = List<TypeIndex>(), pending: List<Int> = [Int(declared)]
  while pending.pop() is some(index) {
    invariant @has_sound_arrivals(types) and @has_found(old self, found, arrival.steps)
    invariant every each in pending { types.is_a(each, Int(declared)) }
    invariant @steps_to(Int(declared)) > 0 or pending.has(Int(declared))
    invariant every child, layout in types.layouts {
      @steps_to(child) > 0 or @steps_to(layout.parent()) == 0 or pending.has(child)
    }

    if @arrivals[index] is not none { continue }
    @arrivals[index] = arrival
    found.push(TypeIndex(index))
    pending.extend(@subtypes[index])
  }

  found.sort()
  found
}
