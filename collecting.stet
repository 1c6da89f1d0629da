// Roots, and the collection of a set of partitions that nothing outside it can point into.

part of partitions

// What a collection did. Its types are in the order of their partitions.
pub data Collection {
  types: List<TypeId>,
  traced_objects: Size = 0,
  freed_objects: Size = 0,
  freed_bytes: Size = 0,
}

// Keeps an object alive, with all that it leads to, until it's released as often as it was held.
pub inline fn ObjectHeap.hold(edit self, object: Ref) fails Misuse {
  claim succeeds == @contains(object)
  claim if succeeds { @adds_holds(old self, object, 1) } else { identical(self, old self) }

  if not @has(object) { fail :freed }
  @roots.add(object.address)
  @regions[Int(object.type_id())].hold_count += 1
  @holds = proof_only(@holds + [hold_on(object)])
}

pub inline fn ObjectHeap.release(edit self, object: Ref) fails Misuse {
  claim succeeds == (@contains(object) and (old @roots).count(object.address) > 0)
  claim if succeeds { @adds_holds(old self, object, -1) } else { identical(self, old self) }

  if not @has(object) { fail :freed }
  if not @roots.remove(object.address) { fail :not_held }
  @regions[Int(object.type_id())].hold_count -= 1
  @holds = proof_only(@holds.without(@holds.find(hold_on(object)) else never))
}

// Frees all the garbage of these types, and of every type that could lead to one of them.
pub fn ObjectHeap.collect_types(edit self, types: [TypeId]) -> ignorable Collection {
  claim @types.is_closed(result.types)

  @collect_closed(@order.types_in(@order.with_sources(types)))
}

// Frees all the garbage in the heap.
pub fn ObjectHeap.collect_all(edit self) -> ignorable Collection {
  claim @types.is_closed(result.types)

  @collect_closed(@order.members.flat_map(members => members))
}

// No other type may be able to point at one of these. Every path to one of their objects then stays
// among them, so their own roots are all that the trace needs.
fn ObjectHeap.collect_closed(edit self, take types: List<TypeId>) -> Collection {
  claim result.types == types and @types.is_closed(types)

  selection = Selection.new(@rules, types)
  if not selection.is_closed(@types, @rules) {
    panic("the partitions have an edge for every pointer that the declared types allow")
  }

  if @memory.count_collection() {
    for edit region in @regions { region.restart() }
  }

  for id in types { @regions[Int(id)].unmark(edit @memory) }

  spec trace = Trace { heap: (old self).snapshot(), ids: types }
  var marker = Marker.new(@types, @rules, selection, proof_only(trace))
  for id in types {
    region = @regions[Int(id)]
    if region.hold_count == 0 { continue }
    region.each_span((from, to) => { marker.add_roots(edit @memory, @roots, from, to) })
  }

  marker.finish(edit @memory)
  traced_objects = marker.traced_objects

  var freed_objects = 0, freed_words = 0
  for id in types {
    edit region = @regions[Int(id)]
    (objects_before, words_before) = (region.object_count(), region.words)
    region.sweep(edit @memory)
    freed_objects += objects_before - region.object_count()
    freed_words += words_before - region.words
  }

  Collection { types, traced_objects, freed_objects, freed_bytes: freed_words * word_bytes }
}
