// Marks the objects of a collection that its roots lead to.
//
// It only follows a field whose declared type, or a subtype of that, is being collected. So a cut
// list isn't even read unless its walls are being collected too.
import ./access { Access }
import ./roots { Roots }
import ./schema { Schema }
import ./selection { Selection }
import ./space { Space, type_in }

const prefetch_depth = 16

// The roots are traced in batches, so that millions of them needn't all be pending at once.
const root_batch = 1024

// The pointers to follow from an object of one type. Its fields are a range of the marker's
// `offsets`, and `length_at` is the offset of its length if its items are followed, or else 0.
data Route { first_field: u32 = 0, end_field: u32 = 0, length_at: u32 = 0 }

pub type Marker {
  // There's one for each type.
  routes: List<Route>,
  offsets: List<u32>,
  // These are marked, but their pointers haven't been followed yet.
  pending: List<Size> = [],
  pub readonly traced_objects: Size = 0,
}

pub fn Marker.new(types: Schema, rules: Access, collected: Selection) -> Marker {
  var routes = List.filled(rules.families.size, Route {}), offsets = List<u32>()
  for id in collected.ids {
    edit route = routes[Int(id)]
    route.first_field = u32(offsets.size)
    for slot in types.layout(id).pointers {
      if collected.has_any(rules.family(slot.target)) { offsets.push(slot.offset) }
    }

    route.end_field = u32(offsets.size)
    shape = rules.shape(id)
    if collected.has_any(shape.targets) { route.length_at = shape.fixed_words }
  }

  Marker { routes, offsets }
}

pub fn Marker.add_roots(edit self, edit memory: Space, roots: Roots, from: Size, to: Size) {
  var next = from
  while roots.first_in(next, to) is some(address) {
    @add_root(edit memory, address)
    next = address + 1
  }
}

inline fn Marker.add_root(edit self, edit memory: Space, address: Size) {
  route = route_at(@routes, memory, address)
  if route.first_field == route.end_field and route.length_at == 0 {
    @traced_objects += Int(not memory.is_marked(address))
    memory.mark(address)
  } else {
    reach(edit memory, address, edit @pending)
    if @pending.size == root_batch { @finish(edit memory) }
  }
}

// Marks all that the roots so far lead to.
pub fn Marker.finish(edit self, edit memory: Space) {
  @traced_objects += drain(@routes, @offsets, edit memory, edit @pending)
}

// Returns how many objects it scanned. Each waits in a short queue while it's fetched, so that
// several cache misses overlap.
simd fn drain(
  routes: [Route],
  offsets: [u32],
  edit memory: Space,
  edit pending: List<Size>,
) -> Size {
  var queue = [Size(0); prefetch_depth], queued: Size = 0, scanned: Size = 0
  loop {
    while queued - scanned < prefetch_depth and pending.pop() is some(address) {
      memory.prefetch(address)
      queue[queued % prefetch_depth] = address
      queued += 1
    }

    if scanned == queued { return scanned }
    scan(routes, offsets, edit memory, queue[scanned % prefetch_depth], edit pending)
    scanned += 1
  }
}

inline fn route_at(routes: [Route], memory: Space, address: Size) -> Route {
  routes[Int(type_in(memory.tag_at(address)))]
}

inline fn scan(
  routes: [Route],
  offsets: [u32],
  edit memory: Space,
  address: Size,
  edit pending: List<Size>,
) {
  route = route_at(routes, memory, address)
  for offset in offsets[route.first_field..route.end_field] {
    reach(edit memory, memory.words.get_size(address + offset), edit pending)
  }

  if route.length_at > 0 {
    first = address + route.length_at + 1
    for at in first..first + memory.words.get_size(first - 1) {
      reach(edit memory, memory.words.get_size(at), edit pending)
    }
  }
}

// An empty pointer, and any object outside the collection, is marked already.
inline fn reach(edit memory: Space, address: Size, edit pending: List<Size>) {
  if not memory.is_marked(address) {
    memory.mark(address)
    pending.push(address)
  }
}
