// Roots, and the collection of a set of partitions that nothing outside it can point into.

part of partitions

// What a collection did. Its types are in the order of their partitions.
pub data Collection {
  types: List<TypeId>,
  traced_objects: Size = 0,
  freed_objects: Size = 0,
  freed_bytes: Size = 0,
}

// Keeps an object alive, with all that it leads to, until it's released as often as it was held.
pub inline fn ObjectHeap.hold(edit self, object: Ref) fails Misuse {
  claim succeeds == @contains(object)
  claim if succeeds { @adds_holds(old self, object, 1) } else { identical(self, old self) }

  if not @has(object) { fail @why_missing(object) }
  @roots.add(object.address)
  @regions[Int(object.type_index())].hold_count += 1
  @holds = proof_only(@holds + [hold_on(object)])
}

pub inline fn ObjectHeap.release(edit self, object: Ref) fails Misuse {
  claim succeeds == (@contains(object) and (old @roots).count(object.address) > 0)
  claim if succeeds { @adds_holds(old self, object, -1) } else { identical(self, old self) }

  if not @has(object) { fail @why_missing(object) }
  if not @roots.remove(object.address) { fail :not_held }
  @regions[Int(object.type_index())].hold_count -= 1
  @holds = proof_only(@holds.without(@holds.find(hold_on(object)) else never))
}

// Releases one hold, and frees all that only it kept alive. Whatever the estimates say, it does
// what `collect_types` would for the object's exact type and every type that this could lead to.
pub fn ObjectHeap.close(edit self, object: Ref) -> ignorable Collection fails Misuse {
  claim succeeds == ((old self).contains(object) and (old @roots).count(object.address) > 0)
  claim if succeeds { @has_holds(old @roots, object, -1) } else { identical(self, old self) }
  claim if succeeds { @has_freed_garbage(old self, result.types) }
  claim if succeeds {
    chains.covers_reach(@ledger.types, type_indexes(result.types), object.type_index())
  }

  claim @ledger.last_choice_at == old @ledger.last_choice_at

  // Whatever its type, an object that was alive is freed exactly if only that hold kept it so.
  claim every ref: Ref {
    if (old self).can_reach_from(@roots, ref) {
      @contains(ref) and (old @memory).has_same_object(@memory, ref.address)
    } else if (old self).can_reach(ref) {
      @has_freed(ref)
    }
  }

  @release(object)
  types = chains.within_reach(@ledger.types, object.type_index())
  proof snapshot.others_stay_reachable((old self).snapshot(), @snapshot(), types)
  @collect_with_sources(types)
}

// Frees all the garbage of these types, and of every type that could lead to one of them.
pub fn ObjectHeap.collect_types(edit self, types: [TypeId]) -> ignorable Collection fails Misuse {
  claim if @ledger.types.has_types(types) { succeeds } else { fails :no_such_type }
  claim if succeeds { @has_collected(old self, result.types) } else { identical(self, old self) }
  claim if succeeds {
    every id in types { result.types.has(id) }
  }

  @collect_with_sources(types.map(id => @index_of(id)))
}

fn ObjectHeap.collect_with_sources(edit self, types: [TypeIndex]) -> Collection {
  claim @has_collected(old self, result.types)
  claim every index in types { type_indexes(result.types).has(index) }

  @collect_closed(@ledger.order.types_in(@ledger.order.with_sources(types)))
}

// Frees all the garbage in the heap.
pub fn ObjectHeap.collect_all(edit self) -> ignorable Collection {
  claim @has_collected(old self, result.types)
  claim every index in 0..@ledger.types.layouts.size { is_in(type_indexes(result.types), index) }

  @collect_closed(@ledger.order.members.flat_map(members => members))
}

// No other type may be able to point at one of these. Every path to one of their objects then stays
// among them, so their own roots are all that the trace needs.
fn ObjectHeap.collect_closed(edit self, take types: List<TypeIndex>) -> Collection {
  claim type_indexes(result.types) == types and @has_collected(old self, result.types)

  selection = Selection.new(@rules, types)
  if not selection.is_closed(@ledger.types, @rules) {
    panic("the partitions have an edge for every pointer that the declared types allow")
  }

  spec trace = Trace { heap: @snapshot(), type_indexes: types }
  begin_epoch_after(@memory.ledger.epoch, edit @regions, edit @memory)
  unmark(edit @regions, edit @memory, selection)

  var marker = Marker.new(@ledger.types, @rules, selection, proof_only(trace))
  proof roots_are_counted(@regions, @holds, @roots, @memory)
  mark(edit marker, @regions, edit @memory, @roots, selection)
  proof marking.marks_are_exact(trace, @memory)

  (freed_objects, freed_words) = sweep(edit @regions, edit @memory, selection)
  proof marking.survivors_are_sound(trace, Snapshot {
    types: @ledger.types,
    memory: @memory,
    roots: @roots,
  })

  survivors = types.sum(index => @regions[Int(index)].words)
  @ledger.census.record(freed_words, survivors, @memory.ledger.allocated_words)
  Collection {
    types: @ledger.types.ids_at(types),
    traced_objects: marker.traced_objects,
    freed_objects,
    freed_bytes: freed_words * word_bytes,
  }
}

// Objects made from now on can't be taken for any that were made up to the epoch `used`.
fn begin_epoch_after(used: Size, edit regions: List<Region>, edit memory: Space) {
  proved require memory.is_settled() and every region in regions { region.is_sound(memory) }
  claim memory.is_settled() and every region in regions { region.is_sound(memory) }
  claim are_alike(regions, old regions)
    and memory.ledger.epoch == max(old memory.ledger.epoch, used) + 1
  claim have_same_totals(regions, old regions)
  claim every at: Int { memory.had_mark(at) == memory.has_mark(at) }

  if memory.begin_epoch_after(used) {
    for edit region in regions { region.restart() }
  }
}

fn unmark(edit regions: List<Region>, edit memory: Space, selection: Selection) {
  proved require memory.is_sound() and every at: Int { memory.had_mark(at) == memory.has_mark(at) }
  proved require are_ready(regions, memory, [])
  claim memory.is_sound()
    and are_alike(regions, old regions)
    and are_ready(regions, memory, selection.type_indexes)
  claim has_unmarked(old memory, memory, selection.type_indexes)

  for done, index in selection.type_indexes {
    invariant are_ready(regions, memory, selection.type_indexes[..done])
    invariant has_unmarked(old memory, memory, selection.type_indexes[..done])

    regions[Int(index)].unmark(edit memory)
  }
}

fn mark(
  edit marker: Marker,
  regions: [Region],
  edit memory: Space,
  roots: Roots,
  selection: Selection,
) {
  proved require marker.is_under_way(memory) and identical(roots, marker.trace.heap.roots)
  proved require memory.is_sound() and are_ready(regions, memory, selection.type_indexes)
  proved require counts_roots(regions, roots, memory)
  claim marker.trace.is_drained(memory) and marks_roots(memory, roots, selection.type_indexes)

  for done, index in selection.type_indexes {
    invariant marker.is_under_way(memory)
      and marks_roots(memory, roots, selection.type_indexes[..done])

    region = regions[Int(index)]
    if region.hold_count == 0 { continue }
    marker.add_region(edit memory, roots, region)
  }

  marker.finish(edit memory)
}

// Returns how many objects were freed, and how many words.
fn sweep(edit regions: List<Region>, edit memory: Space, selection: Selection) -> (Size, Size) {
  proved require memory.is_collecting() and are_ready(regions, memory, selection.type_indexes)
  claim memory.is_sound() and are_alike(regions, old regions) and are_ready(regions, memory, [])
  claim has_swept(old memory, memory, selection.type_indexes)

  var freed_objects = 0, freed_words = 0
  for done, index in selection.type_indexes {
    invariant are_ready(regions, memory, selection.type_indexes[done..])

    spec before = memory
    edit region = regions[Int(index)]
    (objects_before, words_before) = (region.object_count(), region.words)
    region.sweep(edit memory)
    proof other_regions_are_spared(index, before, memory)
    freed_objects += objects_before - region.object_count()
    freed_words += words_before - region.words
  }

  (freed_objects, freed_words)
}
