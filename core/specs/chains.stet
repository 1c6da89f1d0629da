// What a chain is, and how far a search has got, in the terms that the claims use.

part of chains

pub spec fn is_chain(types: Schema, steps: [Link], from: TypeIndex, to: TypeIndex) -> Bool {
  steps.size > 0
    and steps[0].from == from
    and steps[steps.size - 1].to == to
    and (every step in steps { types.can_point(Int(step.from), Int(step.to)) })
    and every index in 1..steps.size { steps[index - 1].to == steps[index].from }
}

// It's a chain unless there's none, and no other is shorter.
pub spec fn is_shortest(types: Schema, steps: [Link], from: TypeIndex, to: TypeIndex) -> Bool {
  (steps.size == 0 or is_chain(types, steps, from, to)) and every other: List<Link> {
    if is_chain(types, other, from, to) { 0 < steps.size <= other.size }
  }
}

// The set has this type, and each one that it has a chain to.
pub spec fn covers_reach(types: Schema, indexes: [TypeIndex], from: TypeIndex) -> Bool {
  is_in(indexes, Int(from)) and every to: TypeIndex {
    every chain: List<Link> {
      is_in(indexes, Int(to)) or not is_chain(types, chain, from, to)
    }
  }
}

// This is 0 for a type that hasn't been reached.
spec fn Search.steps_to(self, index: Int) -> Int {
  if 0 <= index < @arrivals.size and @arrivals[index] is some(arrival) { arrival.steps } else { 0 }
}

spec fn Search.is_at(self, index: TypeIndex, steps: Int) -> Bool {
  if steps == 0 { index == @start } else { steps > 0 and @steps_to(Int(index)) == steps }
}

// Each arrival is by a real pointer, from a type that's one step nearer to the start.
spec fn Search.has_sound_arrivals(self, types: Schema) -> Bool {
  @arrivals.size == types.layouts.size and every index, entry in @arrivals {
    if entry is some(arrival) {
      types.can_point(Int(arrival.from), index) and @is_at(arrival.from, arrival.steps - 1)
    }
  }
}

spec fn Search.has_whole_families(self, types: Schema) -> Bool {
  every index, layout in types.layouts { @steps_to(index) > 0 or @steps_to(layout.parent()) == 0 }
}

spec fn Search.is_sound(self, types: Schema) -> Bool {
  schema.has_lineages(types.layouts)
    and schema.are_subtypes(@subtypes, types.layouts)
    and @has_sound_arrivals(types)
    and @has_whole_families(types)
}

// The only change is that just these types have now been reached, in this many steps.
spec fn Search.has_found(self, before: Search, found: [TypeIndex], steps: Int) -> Bool {
  @start == before.start
    and (every index in found { @steps_to(Int(index)) == steps })
    and every index: Int {
      @steps_to(index) == before.steps_to(index)
        or (before.steps_to(index) == 0 and is_in(found, index))
    }
}

// All that this type can point at has been reached, in at most this many steps.
spec fn Search.has_followed(self, types: Schema, from: Int, steps: Int) -> Bool {
  every to: Int {
    if types.can_point(from, to) { 0 < @steps_to(to) <= steps }
  }
}

spec fn Search.is_complete(self, types: Schema) -> Bool {
  @has_followed(types, Int(@start), 1) and every index: Int {
    if @steps_to(index) > 0 { @has_followed(types, index, @steps_to(index) + 1) }
  }
}
