// Marks the objects of a collection that its roots lead to.
//
// It only follows a field whose declared type, or a subtype of that, is being collected. So a cut
// list isn't even read unless its walls are being collected too.

part specs/marking, proofs/marking

import ./access { Access }
import ./region { Region }
import ./roots { Roots }
import ./schema { Layout, Schema, TypeIndex, is_in }
import ./selection { Selection }
import ./snapshot { Snapshot }
import ./space { Pool, Space, null, type_in }

const prefetch_depth = 16

// The roots are traced in batches, so that millions of them needn't all be pending at once.
const root_batch = 1024

// The pointers to follow from an object of one type. Its fields are a range of the marker's
// `offsets`, and `length_at` is the offset of its length if its items are followed, or else 0.
data Route { first_field: u32 = 0, end_field: u32 = 0, length_at: u32 = 0 }

pub type Marker {
  // There's one for each type.
  routes: List<Route>,
  offsets: List<u32>,
  // These are marked, but their pointers haven't been followed yet.
  pending: List<Size> = [],
  pub readonly traced_objects: Size = 0,
  pub readonly trace: ProofOnly<Trace>,
}
  claim @trace.has_routes(@routes, @offsets)

pub fn Marker.new(
  types: Schema,
  rules: Access,
  collected: Selection,
  trace: ProofOnly<Trace>,
) -> Marker {
  proved require trace.is_sound()
    and identical(trace.heap.types, types)
    and trace.type_indexes == collected.type_indexes
  proved require rules.follows(types) and collected.follows(rules)
  claim identical(result.trace, trace) and result.pending.is_empty()

  var routes = List.filled(rules.families.size, Route {}), offsets = List<u32>()
  for index in collected.type_indexes {
    routes[Int(index)] = add_route(edit offsets, index, types, rules, collected, trace)
  }

  Marker { routes, offsets, trace }
}

fn add_route(
  edit offsets: List<u32>,
  index: TypeIndex,
  types: Schema,
  rules: Access,
  collected: Selection,
  trace: ProofOnly<Trace>,
) -> Route {
  proved require identical(trace.heap.types, types) and trace.type_indexes == collected.type_indexes
  proved require rules.follows(types) and collected.follows(rules)
  claim (old offsets).is_prefix_of(offsets)
  claim types.layouts.get(Int(index)) is some(layout) and trace.has_route(layout, result, offsets)

  first_field = u32(offsets.size)
  pointers = types.layout(index).pointers
  for slot in pointers {
    invariant (old offsets).is_prefix_of(offsets)

    if collected.has_any(rules.family(slot.target)) { offsets.push(slot.offset) }
  }

  shape = rules.shape(index)
  length_at = if collected.has_any(shape.targets) { shape.fixed_words } else { 0 }
  Route { first_field, end_field: u32(offsets.size), length_at }
}

// Adds the roots that are in this region.
pub fn Marker.add_region(edit self, edit memory: Space, roots: Roots, region: Region) {
  proved require @is_under_way(memory) and identical(roots, @trace.heap.roots)
  proved require region.has_spans(memory)
  claim @is_under_way(memory) and memory.keeps_marks_of(old memory)
  claim every at: Int {
    if region.covers(memory, at) and roots.count(at) > 0 { memory.has_mark(at) }
  }

  for done, pool in region.pools {
    invariant every index in 0..done { marks_roots_of(region.pools[index], memory, roots) }

    @add_pool(edit memory, roots, pool)
  }
}

fn Marker.add_pool(edit self, edit memory: Space, roots: Roots, pool: Pool) {
  proved require @is_under_way(memory) and identical(roots, @trace.heap.roots)
  proved require pool.has_spans(memory)
  claim @is_under_way(memory) and memory.keeps_marks_of(old memory)
  claim marks_roots_of(pool, memory, roots)

  proof space.spans_cover_pool(pool, @trace.heap.memory)
  for done, span in pool.spans {
    invariant every index in 0..done {
      every at: Int {
        if pool.is_in_span(index, at) and roots.count(at) > 0 { memory.has_mark(at) }
      }
    }

    @add_range(edit memory, roots, span.address, span.address + pool.span_words())
  }
}

fn Marker.add_range(edit self, edit memory: Space, roots: Roots, from: Size, to: Size) {
  proved require @is_under_way(memory) and identical(roots, @trace.heap.roots)
  claim @is_under_way(memory) and memory.keeps_marks_of(old memory)
  claim every address in from..to { memory.has_mark(address) or roots.count(address) == 0 }

  var next = from
  while roots.first_in(next, to) is some(address) {
    invariant every passed in from..next { memory.has_mark(passed) or roots.count(passed) == 0 }

    @add_root(edit memory, address)
    next = address + 1
  }
}

inline fn Marker.add_root(edit self, edit memory: Space, address: Size) {
  proved require @is_under_way(memory) and @trace.heap.roots.count(address) > 0
  claim @is_under_way(memory) and memory.keeps_marks_of(old memory) and memory.has_mark(address)

  proof snapshot.root_is_reachable(@trace.heap, address)
  route = route_at(@routes, memory, address)
  if route.first_field == route.end_field and route.length_at == 0 {
    proof if @trace.collects(address) {
      route_is_enough(@trace, @routes, @offsets, memory, address)
    }

    @traced_objects += Int(not memory.is_marked(address))
    memory.mark(address)
  } else {
    reach(edit memory, address, edit @pending, @trace)
    if @pending.size == root_batch { @finish(edit memory) }
  }
}

// Marks all that the roots so far lead to.
pub fn Marker.finish(edit self, edit memory: Space) {
  proved require @is_under_way(memory)
  claim @is_under_way(memory) and @trace.is_drained(memory) and memory.keeps_marks_of(old memory)

  @traced_objects += drain(@routes, @offsets, edit memory, edit @pending, @trace)
}

// Returns how many objects it scanned. Each waits in a short queue while it's fetched, so that
// several cache misses overlap.
fn drain(
  routes: [Route],
  offsets: [u32],
  edit memory: Space,
  edit pending: List<Size>,
  trace: ProofOnly<Trace>,
) -> Size {
  proved require trace.has_routes(routes, offsets) and trace.is_under_way(memory, pending, [])
  claim trace.is_drained(memory) and pending.is_empty() and memory.keeps_marks_of(old memory)

  var queue = [Size(0); prefetch_depth], queued: Size = 0, scanned: Size = 0
  spec var waiting: List<Size> = []
  loop {
    invariant trace.is_under_way(memory, pending, waiting) and memory.keeps_marks_of(old memory)
    invariant is_queue_of(waiting, queue, scanned, queued)

    while queued - scanned < prefetch_depth and pending.pop() is some(address) {
      invariant trace.is_under_way(memory, pending, waiting)
      invariant is_queue_of(waiting, queue, scanned, queued)

      memory.prefetch(address)
      queue[queued % prefetch_depth] = address
      queued += 1
      spec waiting = waiting + [address]
    }

    if scanned == queued { return scanned }
    prove waiting[0] == queue[scanned % prefetch_depth]
    scan(routes, offsets, edit memory, queue[scanned % prefetch_depth], edit pending, trace)
    scanned += 1
    spec waiting = waiting[1..]
  }
}

inline fn route_at(routes: [Route], memory: Space, address: Size) -> Route {
  claim routes.get(memory.type_at(address)) == result

  routes[Int(type_in(memory.tag_at(address)))]
}

inline fn scan(
  routes: [Route],
  offsets: [u32],
  edit memory: Space,
  address: Size,
  edit pending: List<Size>,
  trace: ProofOnly<Trace>,
) {
  // No object outside the collection is scanned, and no garbage is.
  proved require trace.collects(address) and trace.heap.is_reachable(address)
  proved require trace.has_routes(routes, offsets) and trace.allows(memory)
  claim trace.advances(old memory, old pending, memory, pending)
  claim trace.has_scanned(memory, address)

  proof route_is_safe(trace, routes, offsets, address)
  route = route_at(routes, memory, address)
  for done, offset in offsets[route.first_field..route.end_field] {
    // Here and below, the target of each pointer that has been passed is marked.
    invariant trace.advances(old memory, old pending, memory, pending)
    invariant every index in route.first_field..route.first_field + done {
      memory.has_mark(memory.value(address + offsets[index]))
    }

    reach(edit memory, memory.words.get_size(address + offset), edit pending, trace)
  }

  if route.length_at > 0 {
    first = address + route.length_at + 1
    for at in first..first + memory.words.get_size(first - 1) {
      invariant trace.advances(old memory, old pending, memory, pending)
      invariant every passed in first..at { memory.has_mark(memory.value(passed)) }

      reach(edit memory, memory.words.get_size(at), edit pending, trace)
    }
  }

  proof route_is_enough(trace, routes, offsets, memory, address)
}

// An empty pointer, and any object outside the collection, is marked already.
inline fn reach(
  edit memory: Space,
  address: Size,
  edit pending: List<Size>,
  trace: ProofOnly<Trace>,
) {
  proved require trace.is_sound() and trace.allows(memory) and trace.may_reach(address)
  claim trace.advances(old memory, old pending, memory, pending) and memory.has_mark(address)

  if not memory.is_marked(address) {
    memory.mark(address)
    pending.push(address)
  }
}
