// How far a trace has got, in the terms that the claims use.

part of marking

// The heap as a collection began, and the types that it collects.
pub spec data Trace { heap: Snapshot, type_indexes: List<TypeIndex> }

pub spec fn Trace.is_sound(self) -> Bool {
  @heap.is_sound() and @heap.types.is_sound() and @heap.memory.is_settled()
}

pub spec fn Trace.collects(self, address: Int) -> Bool {
  @heap.memory.is_object(address) and is_in(@type_indexes, @heap.memory.type_at(address))
}

// The route has only pointers, and has each one that could lead into the collection.
spec fn Trace.has_route(self, layout: Layout, route: Route, offsets: [u32]) -> Bool {
  route.first_field <= route.end_field <= offsets.size
    and (every index in route.first_field..route.end_field {
      any slot in layout.pointers { slot.offset == offsets[index] }
    })
    and (every slot in layout.pointers {
      not @heap.types.admits_any(slot.target, @type_indexes)
        or any index in route.first_field..route.end_field { offsets[index] == slot.offset }
    })
    and if layout.items is :pointers(declared) and @heap.types.admits_any(declared, @type_indexes) {
      route.length_at == layout.fixed_words
    } else {
      route.length_at == 0
    }
}

spec fn Trace.has_routes(self, routes: [Route], offsets: [u32]) -> Bool {
  @is_sound() and routes.size == @heap.types.layouts.size and every index, route in routes {
    not is_in(@type_indexes, index) or @has_route(@heap.types.layouts[index], route, offsets)
  }
}

// Only the collected objects' marks have changed, and no garbage among them is marked.
pub spec fn Trace.allows(self, memory: Space) -> Bool {
  memory.has_words_of(@heap.memory) and every address: Int {
    if @collects(address) {
      @heap.is_reachable(address) or not memory.has_mark(address)
    } else {
      memory.has_mark(address) == @heap.memory.has_mark(address)
    }
  }
}

spec fn Trace.has_reached(self, memory: Space, address: Int) -> Bool {
  @collects(address) and memory.has_mark(address)
}

spec fn Trace.has_scanned(self, memory: Space, address: Int) -> Bool {
  every at: Int {
    @heap.declared(address, at) is none or memory.has_mark(@heap.memory.value(at))
  }
}

// Each object that has been reached has been scanned, or is waiting in one of the two lists.
spec fn Trace.is_under_way(self, memory: Space, pending: [Size], queued: [Size]) -> Bool {
  @allows(memory)
    and (every address in pending { @has_reached(memory, address) })
    and (every address in queued { @has_reached(memory, address) })
    and every address: Size {
      not @has_reached(memory, address)
        or pending.has(address)
        or queued.has(address)
        or @has_scanned(memory, address)
    }
}

// Each new mark is on a reachable object, which is now pending.
spec fn Trace.advances(
  self,
  before: Space,
  was_pending: [Size],
  after: Space,
  pending: [Size],
) -> Bool {
  @allows(after)
    and after.keeps_marks_of(before)
    and was_pending.is_prefix_of(pending)
    and (every index in was_pending.size..pending.size { @has_reached(after, pending[index]) })
    and every address: Size {
      before.has_mark(address) or not after.has_mark(address) or pending.has(address)
    }
}

pub spec fn Marker.is_under_way(self, memory: Space) -> Bool {
  @trace.is_under_way(memory, @pending, [])
}

pub spec fn Trace.is_drained(self, memory: Space) -> Bool { @is_under_way(memory, [], []) }

spec fn Trace.may_reach(self, address: Int) -> Bool {
  address == null or (@heap.memory.is_object(address) and @heap.is_reachable(address))
}

spec fn Trace.may_follow(self, at: Int) -> Bool {
  @heap.memory.word(at) is :value(target) and target >= 0 and @may_reach(target)
}

spec fn is_queue_of(waiting: [Size], queue: [Size; prefetch_depth], from: Int, to: Int) -> Bool {
  from >= 0
    and waiting.size == to - from
    and waiting.size <= prefetch_depth
    and every index, address in waiting { queue[(from + index) % prefetch_depth] == address }
}

spec fn marks_roots_of(pool: Pool, memory: Space, roots: Roots) -> Bool {
  every at: Int {
    if pool.covers(memory, at) and roots.count(at) > 0 { memory.has_mark(at) }
  }
}
