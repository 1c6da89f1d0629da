// Why a trace of a closed set, from that set's own roots, reaches all that any root leads to.

part of marking

proof fn target_is_known(trace: Trace, address: Int, at: Int) {
  require trace.is_sound() and trace.heap.declared(address, at) is not none

  spec target = trace.heap.memory.value(at)
  claim trace.heap.memory.word(at) == :value(target) and 0 <= target <= 1 << 56
  claim trace.heap.memory.has_mark(target)
  claim if trace.heap.is_reachable(address) { target == null or trace.heap.is_reachable(target) }
  claim if trace.collects(target) and trace.heap.declared(address, at) is some(declared) {
    trace.heap.types.admits_any(declared, trace.type_indexes)
  }

  space.objects_are_apart(trace.heap.memory)
  snapshot.target_is_reachable(trace.heap, address, target)
}

proof fn route_is_safe(trace: Trace, routes: [Route], offsets: [u32], address: Size) {
  require trace.has_routes(routes, offsets)
  require trace.collects(address) and trace.heap.is_reachable(address)

  spec heap = trace.heap
  spec route = routes.get(heap.memory.type_at(address)) else Route {}
  claim route.end_field <= offsets.size and every index in route.first_field..route.end_field {
    trace.may_follow(address + offsets[index])
  }

  claim if route.length_at > 0 {
    heap.first_item(address) == address + route.length_at + 1
      and heap.memory.word(address + route.length_at) == :value(heap.length(address))
      and every at in heap.first_item(address)..heap.end(address) { trace.may_follow(at) }
  }

  space.objects_are_apart(heap.memory)
  space.objects_are_in_range(heap.memory)
  prove trace.has_route(heap.types.layouts[heap.memory.type_at(address)], route, offsets)
  prove every index in route.first_field..route.end_field {
    trace.may_follow(address + offsets[index])
  } by {
    target_is_known(trace, address, address + offsets[index])
  }
}

// The pointers that a route skips lead out of the collection, where everything is marked.
proof fn route_is_enough(
  trace: Trace,
  routes: [Route],
  offsets: [u32],
  memory: Space,
  address: Size,
) {
  spec heap = trace.heap
  spec route = routes.get(heap.memory.type_at(address)) else Route {}

  require trace.has_routes(routes, offsets) and trace.allows(memory) and trace.collects(address)
  require route.end_field <= offsets.size and every index in route.first_field..route.end_field {
    memory.has_mark(heap.memory.value(address + offsets[index]))
  }

  require route.length_at == 0 or every at in heap.first_item(address)..heap.end(address) {
    memory.has_mark(heap.memory.value(at))
  }

  claim trace.has_scanned(memory, address)

  prove every at: Int {
    if heap.declared(address, at) is not none { memory.has_mark(heap.memory.value(at)) }
  } by {
    target_is_known(trace, address, at)
  }
}

proof fn marks_within(trace: Trace, memory: Space, steps: Int, address: Int) {
  require trace.is_sound()
    and trace.is_drained(memory)
    and trace.heap.types.is_closed(trace.type_indexes)
  require every root: Int { memory.has_mark(root) or trace.heap.roots.count(root) == 0 }
  require trace.heap.is_within(steps, address) and Int.min_value() <= address <= Int.max_value()
  decreases max(steps, 0)
  claim memory.has_mark(address)

  prove every from: Int {
    every at: Int {
      if steps > 0
          and trace.heap.is_within(steps - 1, from)
          and trace.heap.declared(from, at) is not none {
        memory.has_mark(trace.heap.memory.value(at))
      }
    }
  } by {
    marks_within(trace, memory, steps - 1, from)
    target_is_known(trace, from, at)

    // This is why stores need no barrier: a pointer into the set can only come from inside it.
    prove trace.collects(from) or not trace.collects(trace.heap.memory.value(at))
  }
}

pub proof fn marks_are_exact(trace: Trace, memory: Space) {
  require trace.is_sound()
    and trace.is_drained(memory)
    and trace.heap.types.is_closed(trace.type_indexes)
  require every root: Int { memory.has_mark(root) or trace.heap.roots.count(root) == 0 }
  claim every address: Int {
    if trace.collects(address) { memory.has_mark(address) == trace.heap.is_reachable(address) }
  }

  prove every address: Int {
    every steps: snapshot.Steps {
      if trace.heap.is_within(steps.count, address) { memory.has_mark(address) }
    }
  } by {
    marks_within(trace, memory, steps.count, address)
  }
}

spec fn Trace.keeps(self, address: Int) -> Bool {
  @heap.memory.is_object(address) and (@heap.is_reachable(address) or not @collects(address))
}

// No survivor points at a freed object, even if it's garbage that has been left for later.
pub proof fn survivors_are_sound(trace: Trace, after: Snapshot) {
  require trace.is_sound() and trace.heap.types.is_closed(trace.type_indexes)
  require identical(after.types, trace.heap.types) and identical(after.roots, trace.heap.roots)
  require after.memory.is_part_of(trace.heap.memory)
  require every address: Int { after.memory.is_object(address) == trace.keeps(address) }
  claim after.is_sound()

  prove every address: Int {
    if trace.heap.roots.count(address) > 0 { trace.keeps(address) }
  } by {
    snapshot.root_is_reachable(trace.heap, address)
  }

  prove every address: Int {
    every at: Int {
      target = trace.heap.memory.value(at)
      if trace.keeps(address) and trace.heap.declared(address, at) is not none {
        target == null or trace.keeps(target)
      }
    }
  } by {
    target_is_known(trace, address, at)
  }

  prove every address: Int {
    if after.memory.is_object(address) { after.is_sound_object(address) }
  }
}
