import sim
import tasks
import ./tests/helpers { names }
import ./tests/houses

// The two have the same id, so at most one of them may ever allocate again.
fn ObjectHeap.duplicate(self) -> ObjectHeap {
  ObjectHeap {
    id: @id,
    rules: @rules,
    regions: @regions,
    ledger: @ledger,
    memory: @memory,
    roots: @roots,
    holds: @holds,
  }
}

fn is_same(a: ObjectHeap, b: ObjectHeap) -> Bool {
  // This names every field, so that a new one can't be left out.
  ObjectHeap { id, rules, regions, ledger, memory, roots, holds: _ } = a
  (id, rules, regions, ledger, roots) == (b.id, b.rules, b.regions, b.ledger, b.roots)
    and space.is_same(memory, b.memory)
}

// This leaves out the meshes, which may come anywhere in the order.
fn partition_names(heap: ObjectHeap) -> Text {
  heap.partitions().map(types => names(heap, types)).filter(each => each != "Mesh").join(" | ")
}

test "a new type changes the partitions as soon as it's declared" {
  var heap = ObjectHeap.new()
  expect heap.partitions().is_empty()
  _ = houses.declare(edit heap)
  expect partition_names(heap) == "Quote | CutList | Wall | Part"

  heap.declare([Declaration { name: "Invoice", fields: [("quote", :pointer("Quote"))] }])
  expect partition_names(heap) == "Invoice | Quote | CutList | Wall | Part"

  heap.declare([houses.special_order()])
  expect partition_names(heap) == "Invoice | Wall CutList Quote SpecialOrder | Part"
}

test "a refused declaration leaves the heap as it was" {
  var heap = ObjectHeap.new()
  _ = houses.declare(edit heap)
  before = heap.duplicate()
  expect heap.declare([houses.special_order(), Declaration { name: "Wall" }]) fails :duplicate_type(
    "Wall"
  )
  expect is_same(heap, before)
}

test "a field is only found as what it holds, and in a type that has it" {
  var heap = ObjectHeap.new()
  ids = houses.declare(edit heap)
  heap.declare([houses.special_order()])

  expect heap.pointer_field(ids.part, "price") fails :no_pointer_field("Part.price")
  expect heap.number_field(ids.wall, "stud") fails :no_number_field("Wall.stud")
  expect heap.pointer_field(ids.part, "quote") fails :no_pointer_field("Part.quote")
}

test "fields and items start empty, and keep what's stored" {
  var heap = ObjectHeap.new()
  ids = houses.declare(edit heap)
  part = heap.allocate(ids.part)
  wall = heap.allocate(ids.wall)
  cuts = heap.allocate(ids.cut_list, 1000)
  quote = heap.allocate(ids.quote, 2)
  expect heap.number(part, ids.price) == 0 and heap.pointer(wall, ids.stud) is none
  expect heap.pointer_at(cuts, 999) is none and heap.number_at(quote, 1) == 0

  heap.set_number(part, ids.price, Int.min_value())
  heap.set_pointer(wall, ids.stud, part)
  heap.set_pointer_at(cuts, 999, wall)
  heap.set_number_at(quote, 0, -7)
  heap.set_pointer(quote, ids.cuts, cuts)
  expect heap.number(part, ids.price) == Int.min_value() and heap.pointer(wall, ids.stud) == part
  expect heap.pointer_at(cuts, 999) == wall and heap.number_at(quote, 0) == -7
  expect heap.length(cuts) == 1000 and heap.length(quote) == 2 and heap.length(wall) == 0
  expect heap.pointer(quote, ids.cuts)?.type_id() == ids.cut_list
  expect heap.object_count(ids.wall) == 1 and heap.used_bytes() == (2 + 3 + 1024 + 5) * 8

  heap.set_pointer(wall, ids.stud, none)
  expect heap.pointer(wall, ids.stud) is none
}

test "a store changes its one word, and nothing else in the whole heap" {
  var heap = ObjectHeap.new()
  ids = houses.declare(edit heap)
  wall = heap.allocate(ids.wall)
  cuts = heap.allocate(ids.cut_list, 1)
  part = heap.allocate(ids.part)

  var expected = heap.duplicate()
  expected.memory.words.set(wall.address + 1, part.address)
  expected.memory.words.set(cuts.address + 2, wall.address)
  heap.set_pointer(wall, ids.stud, part)
  heap.set_pointer_at(cuts, 0, wall)
  expect is_same(heap, expected)
}

test "whatever the declared types don't allow is refused, and changes nothing" {
  var heap = ObjectHeap.new()
  ids = houses.declare(edit heap)
  wall = heap.allocate(ids.wall)
  cuts = heap.allocate(ids.cut_list, 2)
  quote = heap.allocate(ids.quote, 2)
  before = heap.duplicate()

  expect heap.allocate(ids.wall, 1) fails :no_such_items
  expect heap.allocate(ids.quote, -1) fails :negative_length
  expect heap.set_pointer(wall, ids.stud, quote) fails :wrong_target
  expect heap.set_pointer_at(cuts, 0, quote) fails :wrong_target
  expect heap.set_pointer(quote, ids.next, wall) fails :no_such_field
  expect heap.pointer(quote, ids.next) fails :no_such_field
  expect heap.set_number(wall, ids.price, 1) fails :no_such_field
  expect heap.number(wall, ids.price) fails :no_such_field
  expect heap.set_number_at(cuts, 0, 1) fails :no_such_items
  expect heap.number_at(wall, 0) fails :no_such_items
  expect heap.set_pointer_at(quote, 0, none) fails :no_such_items
  expect heap.pointer_at(quote, 0) fails :no_such_items
  for index in [Int.min_value(), -1, 2, Int.max_value()] {
    expect heap.set_pointer_at(cuts, index, wall) fails :index_out_of_range
    expect heap.pointer_at(cuts, index) fails :index_out_of_range
    expect heap.set_number_at(quote, index, 1) fails :index_out_of_range
    expect heap.number_at(quote, index) fails :index_out_of_range
  }

  expect is_same(heap, before)
}

test "an object that won't fit changes nothing in the whole heap" {
  var heap = ObjectHeap.new(Options { interval_bytes: 0, limit_bytes: 3 * 4096 })
  ids = houses.declare(edit heap)
  for _ in 0..512 { heap.hold(heap.allocate(ids.part)) }
  if each(false, true) { heap.collect_all() }
  before = heap.duplicate()

  expect heap.allocate(ids.part) fails :out_of_memory
  expect heap.allocate(ids.quote, each(0, 1000, 1 << 40)) fails :out_of_memory
  expect is_same(heap, before)
}

test "a refused close changes nothing in the whole heap" {
  var heap = ObjectHeap.new(), other = ObjectHeap.new()
  (ids, other_ids) = (houses.declare(edit heap), houses.declare(edit other))
  (freed, foreign) = (heap.allocate(ids.wall), other.allocate(other_ids.wall))
  heap.collect_all()
  (held, loose) = (heap.allocate(ids.wall), heap.allocate(ids.wall))
  heap.hold(held)
  other.hold(foreign)
  expect freed.address == held.address and foreign.address == held.address
  before = heap.duplicate()

  expect heap.close(freed) fails :freed
  expect heap.close(foreign) fails :wrong_heap
  expect heap.close(loose) fails :not_held
  expect is_same(heap, before)
}

test "an undone type or field changes nothing in the whole heap" {
  var heap = ObjectHeap.new()
  saved = heap.save()
  undone = houses.declare(edit heap)
  heap.restore(saved)
  ids = houses.declare(edit heap)
  (wall, part) = (heap.allocate(ids.wall), heap.allocate(ids.part))
  before = heap.duplicate()

  expect heap.allocate(undone.wall) fails :no_such_type
  expect heap.collect_types([ids.part, undone.part]) fails :no_such_type
  expect heap.set_number(part, undone.price, 1) fails :no_such_field
  expect heap.set_pointer(wall, undone.stud, part) fails :no_such_field
  expect is_same(heap, before)
}

test "undone types count toward the most that a heap can declare" {
  var heap = ObjectHeap.new()
  saved = heap.save()
  heap.ledger.types.resume((1 << 24) - 1)
  heap.declare([Declaration { name: "Last" }])
  expect heap.name_of(heap.allocate(heap.type_named("Last")).type_id()) == "Last"

  heap.restore(saved)
  expect heap.declare([Declaration { name: "Extra" }]) fails :too_many_types
}

test "a set that another type could point into, or that has a type twice, is never collected" {
  var heap = ObjectHeap.new()
  ids = houses.declare(edit heap)
  second = each(ids.wall, ids.quote)

  sim.allow_panics(1)
  expect tasks.isolated(() => {
    var same = heap.duplicate()
    same.collect_closed([type_index(ids.quote), type_index(second)])
  }) fails tasks.StopReport { reason: :panic, .. }
}

test "the stamps can run out, and a freed object is still refused" {
  var heap = ObjectHeap.new()
  ids = houses.declare(edit heap)
  (kept, freed) = (heap.allocate(ids.part), heap.allocate(ids.part))
  heap.hold(kept)
  heap.collect_all()
  lost_wall = heap.allocate(ids.wall)  // Its pool has a run open as the era changes.

  space.skip_to_epoch(edit heap.memory, words.stamp_count - 1)
  heap.collect_types([ids.quote])
  (part, wall) = (heap.allocate(ids.part), heap.allocate(ids.wall))
  expect part.stamp == freed.stamp and not heap.has(freed)
  expect [kept, lost_wall, part, wall].all(object => heap.has(object))

  // Once the old page is empty, the same type can have it again.
  heap.release(kept)
  heap.collect_all()
  space.skip_to_epoch(edit heap.memory, 2 * words.stamp_count - 1)
  heap.collect_all()
  again = heap.allocate(ids.part)
  expect (again.address, again.stamp) == (kept.address, kept.stamp)
  expect heap.has(again) and again.type_id() == ids.part and not heap.has(kept)
}

test "the last collection works, and one more panics before a stamp is used again" {
  var heap = ObjectHeap.new()
  ids = houses.declare(edit heap)
  freed = heap.allocate(ids.part)
  space.skip_to_epoch(edit heap.memory, (1 << 39) - 2)
  expect heap.collect_all().freed_objects == 1

  part = heap.allocate(ids.part)
  expect part.address == freed.address and heap.has(part) and not heap.has(freed)

  sim.allow_panics(1)
  expect tasks.isolated(() => {
    var same = heap.duplicate()
    same.collect_all()
  }) fails tasks.StopReport { reason: :panic, .. }
}

test "a state from an earlier era can be restored, and its pages aren't taken for this era's" {
  var heap = ObjectHeap.new()
  ids = houses.declare(edit heap)
  kept = heap.allocate(ids.part)  // Its pool has a run open as it's saved.
  saved = heap.save()
  undone = heap.allocate(ids.part)

  space.skip_to_epoch(edit heap.memory, words.stamp_count + each(-2, -1, 0))
  heap.restore(saved)
  part = heap.allocate(ids.part)
  expect heap.has(kept) and heap.has(part) and not heap.has(undone)
}

// That's the tag of the last type in the last era, and an undo can take that type away.
test "a reference that has a free page's tag is refused as freed" {
  var heap = ObjectHeap.new()
  ids = houses.declare(edit heap)
  (freed, wall) = (heap.allocate(ids.part), heap.allocate(ids.wall))
  heap.hold(wall)
  heap.collect_all()

  undone = Ref { ..freed, tag: heap.memory.tag_at(freed.address) }
  expect not heap.has(undone)
  expect heap.set_number(undone, ids.price, 1) fails :freed
  expect heap.set_pointer(wall, ids.stud, undone) fails :freed
  expect heap.hold(undone) fails :freed
}

test "numbers that look like a freed object's header don't bring it back" {
  var heap = ObjectHeap.new()
  ids = houses.declare(edit heap)

  // A page of walls gets another tag once it's reused, but one of quotes keeps the same.
  freed_type = each(ids.wall, ids.quote)
  freed = List.filled_by(100, _ => heap.allocate(freed_type))
  heap.collect_all()

  // A header holds the object's stamp, whose bits could be read with or without a sign.
  header = each(Int(u32(freed[0].stamp)), Int(i32.wrap(u32(freed[0].stamp))))
  quote = heap.allocate(ids.quote, 500)
  expect quote.address == freed[0].address
  for index in 0..500 { heap.set_number_at(quote, index, header) }
  expect not freed.any(object => heap.has(object))
}

test "a freed object's stamp is gone once its page is reused, even past the last slot" {
  var heap = ObjectHeap.new()
  heap.declare([Declaration { name: "Row", items: :number }])
  row = heap.type_named("Row")
  freed = List.filled_by(256, _ => heap.allocate(row))
  heap.collect_all()

  // Five of these leave the page's last 32 words unused.
  reused = heap.allocate(row, 94)
  expect reused.address == freed[0].address and not freed.any(object => heap.has(object))
  for index in 0..94 {
    heap.set_number_at(reused, index, i32.wrap(u32(freed[0].stamp)))
  }

  expect not freed.any(object => heap.has(object))
}

test "a number of any width is kept, and a freed page gives back the memory for wide ones" {
  var heap = ObjectHeap.new()
  ids = houses.declare(edit heap)
  part = heap.allocate(ids.part)
  expect 2 * heap.stored_bytes() == heap.reserved_bytes()

  heap.set_number(part, ids.price, Int.max_value())
  expect heap.number(part, ids.price) == Int.max_value()
  expect 2 * heap.stored_bytes() > heap.reserved_bytes()

  heap.collect_all()
  expect heap.number(heap.allocate(ids.part), ids.price) == 0
  expect 2 * heap.stored_bytes() == heap.reserved_bytes()
}

// Returns a held cache of one item, which is a weak pointer to a new row.
fn cache_a_row(edit heap: ObjectHeap) -> (Ref, Ref) {
  heap.declare([
    Declaration { name: "Row", items: :number },
    Declaration { name: "Cache", items: :weak_pointer("Row") },
  ])

  cache = heap.allocate(heap.type_named("Cache"), 1)
  heap.hold(cache)
  _ = heap.allocate(heap.type_named("Row"))
  row = heap.allocate(heap.type_named("Row"))
  heap.set_weak_pointer_at(cache, 0, row)
  (cache, row)
}

test "a weak store changes its two words, and collecting its target changes neither" {
  var heap = ObjectHeap.new()
  heap.collect_all()
  (cache, row) = cache_a_row(edit heap)
  heap.set_weak_pointer_at(cache, 0, none)

  var expected = heap.duplicate()
  expected.memory.words.set(cache.address + 2, row.address)
  expected.memory.words.set(cache.address + 3, 1)
  heap.set_weak_pointer_at(cache, 0, row)
  expect heap.set_weak_pointer_at(cache, 0, cache) fails :wrong_target
  expect is_same(heap, expected) and 2 * heap.stored_bytes() == heap.reserved_bytes()

  heap.collect_all()
  expect heap.weak_pointer_at(cache, 0) is none
  expect [2, 3].map(offset => heap.memory.words.get(cache.address + offset)) == [row.address, 1]
}

test "a weak pointer stays empty when a later era gives its target's address and stamp again" {
  var heap = ObjectHeap.new()
  (cache, row) = cache_a_row(edit heap)
  heap.collect_all()
  space.skip_to_epoch(edit heap.memory, each(1, 255) * words.stamp_count - 1)
  heap.collect_all()
  again = List.filled_by(2, _ => heap.allocate(row.type_id()))[1]
  expect (again.address, again.stamp) == (row.address, row.stamp)
  expect heap.weak_pointer_at(cache, 0) is none

  // In the last era, the page has the same era once it's free, and still has the stamp.
  heap.set_weak_pointer_at(cache, 0, again)
  expect heap.weak_pointer_at(cache, 0) == again
  heap.collect_all()
  expect heap.weak_pointer_at(cache, 0) is none
}

test "a weak pointer stays empty when its target's address is inside another object" {
  var heap = ObjectHeap.new()
  (cache, row) = cache_a_row(edit heap)
  heap.collect_all()
  wide = heap.allocate(row.type_id(), 1)
  expect wide.address + 2 == row.address

  heap.set_number_at(wide, 0, each(0, 1, Int(u32(row.stamp))))
  expect heap.weak_pointer_at(cache, 0) is none
}
