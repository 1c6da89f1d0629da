// Estimates each partition's gain, and collects the closed set whose gain is best.

part of partitions

// Sweeping reads a bit for each word, so it's charged a byte for this many.
const swept_bytes_per_cost = 64

// A partition's gain is its `garbage_bytes` less its `cost`.
pub data Estimate {
  types: List<TypeId>,
  bytes: Size,
  garbage_bytes: Size,
  cost: Size,
  is_chosen: Bool,
}

// Says what `collect` would do now, and why, for each partition in order.
pub fn ObjectHeap.plan(self) -> List<Estimate> {
  prospects = @prospects()
  is_chosen = @choose(prospects)

  var plan = List<Estimate>()
  for partition, members in @ledger.order.members {
    if members.is_empty() { continue }
    types = @ledger.types.ids_at(members)
    Prospect { bytes, garbage_bytes, cost } = prospects[partition]
    plan.push(Estimate { types, bytes, garbage_bytes, cost, is_chosen: is_chosen[partition] })
  }

  plan
}

// Collects the most rewarding set of partitions that nothing outside it can point into. That set is
// empty if no other is expected to gain anything. Hold whatever you still need before you call it.
pub fn ObjectHeap.collect(edit self) -> ignorable Collection {
  claim @has_collected(old self, result.types)
  claim if not (old self).trusts_traces() { @has_freed_all_garbage(old self) }
  spec estimates = (old self).prospects()
  claim any set: List<Bool> {
    (old self).is_best(estimates, set)
      and (old @ledger.order).are_types_of(type_indexes(result.types), set)
  }

  types = @ledger.order.types_in(@choose(@prospects()))
  proof space.objects_are_in_range(@memory)
  prove if not @trusts_traces() {
    every index, region in @regions { region.words == 0 or is_in(types, index) }
  }

  prove if not @trusts_traces() {
    every at: Int { is_in(types, @memory.type_at(at)) or not @memory.is_used(at) }
  }

  @ledger.last_choice_at = @memory.ledger.allocated_words
  @collect_closed(types)
}

// Calls `collect` if enough has been allocated since the last time, or the heap is pressed.
// Otherwise it's a few comparisons.
pub inline fn ObjectHeap.collect_if_due(edit self) -> ignorable Collection? {
  claim if result is some(done) {
    @has_collected(old self, done.types)
  } else {
    identical(self, old self)
  }

  claim if (old self).is_pressed() { result is not none and @has_freed_all_garbage(old self) }

  allocated_bytes = (@memory.ledger.allocated_words - @ledger.last_choice_at) * word_bytes
  if allocated_bytes < @ledger.options.interval_bytes and not @is_pressed() {
    none
  } else {
    @collect()
  }
}

// Whether the heap is more than halfway from what the last whole collection left to its limit.
inline fn ObjectHeap.is_pressed(self) -> Bool {
  @ledger.options.limit_bytes is some(limit)
    and 2 * @used_bytes() > @ledger.census.left_words * word_bytes + limit
}

// If it doesn't, every object counts as garbage, so the best collection is a whole one.
fn ObjectHeap.trusts_traces(self) -> Bool {
  not @is_pressed() and not @ledger.census.is_stale(@memory.ledger.allocated_words)
}

data Prospect { bytes: Size, garbage_bytes: Size, cost: Size }

fn ObjectHeap.prospects(self) -> List<Prospect> {
  claim result.size == @ledger.order.members.size
  claim if not @trusts_traces() {
    every partition, each in result { @counts_as_garbage(@ledger.order.members[partition], each) }
  }

  has_root =
    @ledger.order.members.map(types => types.any(index => @regions[Int(index)].hold_count > 0))
  may_be_live = @ledger.order.targets.descendants(has_root)
  trusts_traces = @trusts_traces()

  List.filled_by(@ledger.order.members.size, partition => {
    types = @ledger.order.members[partition]
    words = types.sum(index => @regions[Int(index)].words)

    // If no root could lead here, it's all garbage, and there's nothing to guess.
    live_words = if trusts_traces and may_be_live[partition] {
      @estimate_live_words(types)
    } else {
      0
    }

    prospect(words * word_bytes, live_words * word_bytes, @ledger.options.trace_cost)
  })
}

fn ObjectHeap.estimate_live_words(self, types: [TypeIndex]) -> Size {
  types.sum(index => {
    region = @regions[Int(index)]
    region.forecast.expected_survivors(
      region.words, @memory.ledger.allocated_words, @ledger.census.live_size,
    )
  })
}

fn prospect(bytes: Size, live_bytes: Size, trace_cost: u16) -> Prospect {
  cost = live_bytes * trace_cost / 100 + bytes / swept_bytes_per_cost
  Prospect { bytes, garbage_bytes: bytes - live_bytes, cost }
}

// It has no loss, and it has a gain unless these types have no objects.
spec fn ObjectHeap.counts_as_garbage(self, types: [TypeIndex], each: Prospect) -> Bool {
  each.garbage_bytes == each.bytes and each.cost <= each.bytes and every index in types {
    each.cost < each.bytes or @regions.get(Int(index))?.words == 0
  }
}

spec fn ObjectHeap.is_best(self, prospects: [Prospect], set: [Bool]) -> Bool {
  gains = prospects.map(each => each.garbage_bytes - each.cost)
  closure.is_best_closure(@ledger.order.sources, gains, set)
}

fn ObjectHeap.choose(self, prospects: [Prospect]) -> List<Bool> {
  claim @is_best(prospects, result)
  claim if every each in prospects { each.cost <= each.garbage_bytes } {
    every partition, each in prospects {
      each.cost == each.garbage_bytes or result.get(partition) == true
    }
  }

  @ledger.chooser.choose(prospects.map(each => each.garbage_bytes - each.cost))
}
