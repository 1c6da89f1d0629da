// Runs random programs on a heap and on a plain list of objects, and compares the two.
import partitions { Collection, Content, Declaration, Estimate, ObjectHeap, Ref }
import random
import ./helpers { id_at, index_of }
import ./model

// An object's values are its fields and then its items. A pointer is an index in the list of
// objects, and an empty pointer or a number that was never set is none.
data Object {
  ref: Ref,
  type_index: Int,
  contents: List<Content>,
  values: List<Int?>,
  holds: Int = 0,
  is_freed: Bool = false,
}

type World {
  rng: random.Rng,
  heap: ObjectHeap,
  types: List<Declaration> = [],
  objects: List<Object> = [],
}

fn World.declare(edit self) {
  count = 1 + @rng.below(3)
  batch = model.more_declarations(edit @rng, @types, count)
  @heap.declare(batch)
  @types.extend(batch)
}

fn World.allocate(edit self) { @allocate_as(@rng.below(@types.size)) }

fn World.allocate_as(edit self, type_index: Int) {
  var contents = model.fields_of(@types, type_index).map(((_, content)) => content), length = 0
  if model.items_of(@types, type_index) is some(content) {
    length = if @rng.below(30) == 0 { @rng.below(700) } else { @rng.below(9) }
    contents.grow_by(length, content)
  }

  ref = @heap.allocate(id_at(@heap, type_index), length)
  @objects.push(Object { ref, type_index, values: List.filled(contents.size, none), contents })
}

// Garbage can be picked too, for as long as it hasn't been freed.
fn World.pick(edit self, matches: fn(Object) -> Bool) -> Int? {
  // A few guesses usually save a search of a large heap.
  for _ in 0..min(@objects.size, 30) {
    index = @rng.below(@objects.size)
    if not @objects[index].is_freed and matches(@objects[index]) { return index }
  }

  var found = List<Int>()
  for index, object in @objects {
    if not object.is_freed and matches(object) { found.push(index) }
  }

  @rng.choice(found)
}

fn World.store(edit self) {
  index = @pick(object => not object.contents.is_empty()) else return
  object = copy @objects[index]
  at = @rng.below(object.contents.size)
  fields = model.fields_of(@types, object.type_index)
  id = object.ref.type_id()

  if object.contents[at] is :number {
    // Many of these numbers are also addresses, which a trace mustn't follow. A few are wide.
    value = @rng.below(4000) - if @rng.below(10) == 0 { 1 << @rng.below(63) } else { 0 }
    match fields.get(at) {
      some((name, _)) => @heap.set_number(object.ref, @heap.number_field(id, name), value)
      none => @heap.set_number_at(object.ref, at - fields.size, value)
    }

    @objects[index].values[at] = value
    return
  }

  can_hold =
    List.filled_by(@types.size, other => model.can_hold(@types, object.contents[at], other))
  is_careless = @rng.below(8) == 0
  target = @pick(other => is_careless or can_hold[other.type_index])
  is_allowed = target.map(other => can_hold[@objects[other].type_index]) else true
  ref = target.map(other => @objects[other].ref)
  {
    is_weak = object.contents[at] is :weak_pointer(_)
    match fields.get(at) {
      some((name, _)) if is_weak => {
        @heap.set_weak_pointer(object.ref, @heap.weak_pointer_field(id, name), ref)
      }
      some((name, _)) => @heap.set_pointer(object.ref, @heap.pointer_field(id, name), ref)
      none if is_weak => @heap.set_weak_pointer_at(object.ref, at - fields.size, ref)
      none => @heap.set_pointer_at(object.ref, at - fields.size, ref)
    }
  } catch problem {
    expect not is_allowed and problem is :wrong_target
    return
  }

  expect is_allowed
  @objects[index].values[at] = target
}

fn World.hold(edit self) {
  index = @pick(_ => true) else return
  @heap.hold(@objects[index].ref)
  @objects[index].holds += 1
}

fn World.release(edit self) {
  index = @pick(object => object.holds > 0) else return
  @heap.release(@objects[index].ref)
  @objects[index].holds -= 1
}

// This traces the whole heap from all the roots, and knows nothing of partitions.
fn World.reachable(self) -> Set<Int> {
  var reached = Set<Int>(), pending = List<Int>()
  for index, object in @objects {
    if object.holds > 0 { pending.push(index) }
  }

  while pending.pop() is some(index) {
    if not reached.add(index) { continue }
    for at, value in @objects[index].values {
      if @objects[index].contents[at] is :pointer(_) and value is some(target) {
        pending.push(target)
      }
    }
  }

  reached
}

fn World.collect(edit self) {
  bytes_before = @heap.used_bytes()
  leads = model.leads_to(@types)
  wanted = @rng.below(@types.size)
  is_full = @rng.below(5) == 0
  done = if is_full { @heap.collect_all() } else { @heap.collect_types([id_at(@heap, wanted)]) }
  for index in 0..@types.size {
    expect done.types.has(id_at(@heap, index)) == (is_full or leads[index][wanted])
  }

  expect done.freed_bytes == bytes_before - @heap.used_bytes()
  @expect_collected(done)
}

fn World.close(edit self) {
  index = @pick(object => object.holds > 0) else return
  (reachable_before, bytes_before) = (@reachable(), @heap.used_bytes())
  done = @heap.close(@objects[index].ref)
  @objects[index].holds -= 1

  // Whichever types were taken in, all that only this hold kept alive is gone.
  for lost in reachable_before.difference(@reachable()) { expect not @heap.has(@objects[lost].ref) }

  leads = model.leads_to(@types)
  in_order = @heap.partitions().flatten().map(id => index_of(@heap, id))
  wanted = in_order.filter(to => leads[@objects[index].type_index][to])
  expect done.types.map(id => index_of(@heap, id))
    == in_order.filter(from => wanted.any(to => leads[from][to]))
  expect done.freed_bytes == bytes_before - @heap.used_bytes()
  @expect_collected(done)
}

// Tries every set of partitions, and returns the best gain of those that nothing outside can point
// into. A set is a bit for each of the plan's partitions.
fn World.best_gain(self, plan: [Estimate]) -> Int {
  var sources = List.filled(plan.size, 0)
  for from in 0..@types.size {
    for to in 0..@types.size {
      if model.can_point(@types, from, to) {
        sources[@partition_in(plan, to)] |= 1 << @partition_in(plan, from)
      }
    }
  }

  var best = 0
  for set in 0..1 << plan.size {
    var gain = 0, needed = 0
    for index, estimate in plan {
      if ((set >> index) & 1) == 1 {
        gain += estimate.garbage_bytes - estimate.cost
        needed |= sources[index]
      }
    }

    if (needed & ~set) == 0 { best = max(best, gain) }
  }

  best
}

fn World.partition_in(self, plan: [Estimate], type_index: Int) -> Int {
  plan.find_where(estimate => estimate.types.has(id_at(@heap, type_index)))
    else panic("a type is left out")
}

fn World.collect_best(edit self) {
  plan = @heap.plan()
  chosen = plan.filter(estimate => estimate.is_chosen)
  expect plan.map(estimate => estimate.types) == @heap.partitions()
  expect plan.sum(estimate => estimate.bytes) == @heap.used_bytes()
  expect chosen.sum(estimate => estimate.garbage_bytes - estimate.cost) == @best_gain(plan)

  done = @heap.collect()
  expect done.types == chosen.flat_map(estimate => estimate.types)
  for from in 0..@types.size {
    for to in 0..@types.size {
      if model.can_point(@types, from, to) and done.types.has(id_at(@heap, to)) {
        expect done.types.has(id_at(@heap, from))
      }
    }
  }

  @expect_collected(done)
}

fn World.expect_collected(edit self, done: Collection) {
  reachable = @reachable()
  var traced = 0, freed = 0
  for index, edit object in @objects {
    if object.is_freed or not done.types.has(object.ref.type_id()) { continue }
    object.is_freed = not reachable.has(index)
    if object.is_freed { freed += 1 } else { traced += 1 }
  }

  expect (done.traced_objects, done.freed_objects) == (traced, freed)
  for object in @objects {
    expect @heap.has(object.ref) == not object.is_freed
    if not object.is_freed { @expect_intact(object) }
  }
}

fn World.expect_intact(self, object: Object) {
  fields = model.fields_of(@types, object.type_index)
  id = object.ref.type_id()
  expect @heap.length(object.ref) == object.values.size - fields.size

  for at, value in object.values {
    if object.contents[at] is :number {
      expect (value else 0) == match fields.get(at) {
        some((name, _)) => @heap.number(object.ref, @heap.number_field(id, name))
        none => @heap.number_at(object.ref, at - fields.size)
      }
    } else if object.contents[at] is :weak_pointer(_) {
      var expected: Ref? = none
      if value is some(target) and not @objects[target].is_freed { expected = @objects[target].ref }
      expect expected == match fields.get(at) {
        some((name, _)) => @heap.weak_pointer(object.ref, @heap.weak_pointer_field(id, name))
        none => @heap.weak_pointer_at(object.ref, at - fields.size)
      }
    } else {
      // Not even garbage that's been left for later may point at a freed object.
      if value is some(target) { expect not @objects[target].is_freed }
      expect value.map(target => @objects[target].ref) == match fields.get(at) {
        some((name, _)) => @heap.pointer(object.ref, @heap.pointer_field(id, name))
        none => @heap.pointer_at(object.ref, at - fields.size)
      }
    }
  }
}

test "a collection frees exactly the unreachable objects of its set" (seed: u32) {
  var world = World { rng: random.new(seed), heap: ObjectHeap.new() }
  world.declare()
  for _ in 0..400 {
    match world.rng.below(100) {
      0..=1 => world.declare()
      2..=31 => world.allocate()
      32..=79 => world.store()
      80..=88 => world.hold()
      89..=94 => world.release()
      else => world.collect()
    }
  }
}

test "a close frees what only its hold kept alive, and the other garbage of its set" (seed: u32) {
  var world = World { rng: random.new(seed), heap: ObjectHeap.new() }
  world.declare()
  if seed % 2 == 1 { world.heap.restore(world.heap.save()) }  // Later ids then aren't indexes.
  for _ in 0..400 {
    match world.rng.below(100) {
      0..=1 => world.declare()
      2..=31 => world.allocate()
      32..=81 => world.store()
      82..=91 => world.hold()
      92..=93 => world.release()
      else => world.close()
    }
  }
}

test "the collector's own choice is the best set that nothing else can point into" (seed: u32) {
  var world = World { rng: random.new(seed), heap: ObjectHeap.new() }
  for _ in 0..3 {  // That's at most nine types, so every set can be tried.
    world.declare()
    for _ in 0..150 {
      match world.rng.below(100) {
        0..=34 => world.allocate()
        35..=74 => world.store()
        75..=87 => world.hold()
        88..=93 => world.release()
        else => world.collect_best()
      }
    }
  }
}

// The first type points at its own kind, so its roots go through the marker's batches.
fn World.with_linked_type(seed: u32) -> World {
  types: List<Declaration> = [
    Declaration { name: "0", fields: [("0.0", :pointer("0")), ("0.1", :number)] },
  ]

  var world = World { rng: random.new(seed), heap: ObjectHeap.new(), types }
  world.heap.declare(types)
  world
}

// Holds about this many of each thousand objects, and none of the rest.
fn World.hold_only(edit self, per_thousand: Int) {
  for edit object in @objects {
    if object.is_freed { continue }
    for _ in 0..object.holds { @heap.release(object.ref) }
    object.holds = Int(@rng.below(1000) < per_thousand)
    if object.holds > 0 { @heap.hold(object.ref) }
  }
}

// Over 1,024 roots fill a batch. The other rounds leave spans half full, nearly empty or empty.
test "a heap of many spans and batches of roots frees exactly its unreachable objects" (seed: u32) {
  set_time_limit(120s)
  var world = World.with_linked_type(seed), shares = [900, 300, 40, 2]
  world.rng.shuffle(edit shares)
  for per_thousand in shares {
    world.declare()
    for _ in 0..1300 {
      world.allocate_as(0)
      world.allocate()
    }

    for _ in 0..4000 { world.store() }
    world.hold_only(per_thousand)
    if per_thousand == 900 {
      expect world.objects.count(object => object.type_index == 0 and object.holds > 0) > 1024
      world.expect_collected(world.heap.collect_types([id_at(world.heap, 0)]))
    } else if world.rng.below(2) == 0 {
      world.collect()
    } else {
      world.collect_best()
    }
  }
}
