// A slow model of the heap, in plain 64-bit words. agreement.tests expects the same answers of
// both. A header is one word, with the object's type and the number of objects ever made before it.
// A weak pointer is two words, which are its target's address and header.
import partitions { Collection, Declaration, Estimate, Misuse, Options, TypeId }
import ../core/closure { Chooser }
import ../core/forecast { Forecast }
import ../core/ordering { Ordering }
import ../core/schema {
  FieldId, Items, NumberField, PointerField, Schema, TypeIndex, WeakPointerField,
}
import ./plain_space { Pool, Space }

pub data PlainRef { heap_number: Int, address: Size, header: Int, items: Items }

fn type_in(header: Int) -> TypeIndex { TypeIndex(header % (1 << 24)) }

type Region {
  pools: List<Pool>,
  words: Size = 0,
  holds: Map<Size, Size> = Map(),
  forecast: Forecast = Forecast.new(),
}

fn Region.object_count(self) -> Size { @pools.sum(pool => pool.object_count) }

pub type PlainHeap {
  // The test gives each heap its own.
  heap_number: Int,
  options: Options,
  types: Schema = Schema.new(),
  // These are the ones whose declarations are in force.
  ids: List<TypeId> = [],
  fields: List<FieldId> = [],
  order: Ordering = Ordering.new(Schema.new()),
  memory: Space = Space.new(),
  regions: List<Region> = [],
  made_count: Size = 0,
  last_choice_at: Size = 0,
  // What the last whole collection left, and when.
  left_bytes: Size = 0,
  whole_at: Size = 0,
  live_bytes: Size = 0,
}

pub fn PlainHeap.new(heap_number: Int, options: Options) -> PlainHeap {
  PlainHeap { heap_number, options }
}

pub fn PlainHeap.declare(edit self, declarations: [Declaration]) {
  @types.declare(declarations)
  @order = Ordering.new(@types)
  for layout in @types.layouts[@regions.size..] {
    pools: List<Pool> = if layout.items is :absent { [Pool.new(layout.fixed_words)] } else { [] }
    @regions.push(Region { pools })
  }

  for declaration in declarations {
    index = @types.type_named(declaration.name)
    @ids.push(@types.id_at(index))
    for (name, _) in declaration.fields {
      @fields.push(@types.layout(index).field_named(name) else panic("a field is missing"))
    }
  }
}

fn PlainHeap.index_of(self, id: TypeId) -> TypeIndex fails Misuse {
  TypeIndex(@ids.find(id) else fail :no_such_type)
}

fn PlainHeap.field_index(self, field: FieldId) -> u32 fails Misuse {
  if not @fields.has(field) { fail :no_such_field }
  field.index()
}

pub fn PlainHeap.restore(edit self, saved: PlainHeap) {
  declared_count = @types.declared_count
  self = PlainHeap { ..saved, made_count: @made_count }
  @types.resume(declared_count)
}

pub fn PlainHeap.object_count(self, id: TypeId) -> Size {
  @regions[Int(@index_of(id))].object_count()
}

pub fn PlainHeap.used_bytes(self) -> Size { @regions.sum(region => region.words) * 8 }
pub fn PlainHeap.reserved_bytes(self) -> Size { @memory.words.size * 8 }

// With a limit, this makes the object, and takes it back if the heap is then too large.
pub fn PlainHeap.allocate(edit self, id: TypeId, length: Int) -> PlainRef fails Misuse {
  index = @index_of(id)
  if length < 0 { fail :negative_length }
  if length > 0 and @types.layout(index).items is :absent { fail :no_such_items }
  limit = @options.limit_bytes else return @add_object(index, length)
  if length > limit { fail :out_of_memory }  // It's too large even to try.

  before = self
  object = @add_object(index, length)
  if @reserved_bytes() <= limit { return object }
  self = before
  fail :out_of_memory
}

fn PlainHeap.add_object(edit self, index: TypeIndex, length: Size) -> PlainRef {
  layout = @types.layout(index)
  edit region = @regions[Int(index)]
  var class = 0
  if layout.items is not :absent {
    item_words = if layout.items is :weak_pointers(_) { 2 } else { 1 }
    class = plain_space.size_class(length * item_words + layout.fixed_words + 1)
    while region.pools.size <= class {
      region.pools.push(Pool.new(plain_space.class_words(region.pools.size)))
    }
  }

  region.words += region.pools[class].slot_words
  address = region.pools[class].allocate(edit @memory)
  if layout.items is not :absent { @memory.words[address + layout.fixed_words] = length }
  @memory.words[address] = (@made_count << 24) + Int(index)
  @made_count += 1
  @ref_to(address)
}

fn PlainHeap.ref_to(self, address: Size) -> PlainRef {
  header = @memory.words[address]
  items = @types.layout(type_in(header)).items
  PlainRef { heap_number: @heap_number, address, header, items }
}

pub fn PlainHeap.has(self, object: PlainRef) -> Bool {
  object.heap_number == @heap_number and @has_object(object.address, object.header)
}

fn PlainHeap.has_object(self, address: Size, header: Int) -> Bool {
  address < @memory.words.size and @memory.is_marked(address) and @memory.words[address] == header
}

fn PlainHeap.check(self, object: PlainRef) fails Misuse {
  if object.heap_number != @heap_number { fail :wrong_heap }
  if not @has(object) { fail :freed }
}

pub fn PlainHeap.length(self, object: PlainRef) -> Size fails Misuse {
  @check(object)
  layout = @types.layout(type_in(object.header))
  if layout.items is :absent { 0 } else { @memory.words[object.address + layout.fixed_words] }
}

pub type Place =
  | number(NumberField)
  | pointer(PointerField)
  | weak_pointer(WeakPointerField)
  | number_at(Int)
  | pointer_at(Int)
  | weak_pointer_at(Int)

fn Place.is_weak(self) -> Bool { self is :weak_pointer(_) | :weak_pointer_at(_) }

// Returns the word's address, and its declared type if it's a pointer.
fn PlainHeap.find(self, object: PlainRef, place: Place) -> (Int, TypeIndex?) fails Misuse {
  match place {
    :number(field) => {
      slot = @types.number_fields[@field_index(:number(field))]
      (@field_address(object, slot.owner, slot.offset), none)
    }
    :pointer(field) => {
      slot = @types.pointer_fields[@field_index(:pointer(field))]
      (@field_address(object, slot.owner, slot.offset), slot.target)
    }
    :weak_pointer(field) => {
      slot = @types.weak_fields[@field_index(:weak_pointer(field))]
      (@field_address(object, slot.owner, slot.offset), slot.target)
    }
    :number_at(index) => {
      :numbers = object.items else fail :no_such_items
      (@item_address(object, index), none)
    }
    :pointer_at(index) => {
      :pointers(declared) = object.items else fail :no_such_items
      (@item_address(object, index), declared)
    }
    :weak_pointer_at(index) => {
      :weak_pointers(declared) = object.items else fail :no_such_items
      (@item_address(object, index) + index, declared)
    }
  }
}

fn PlainHeap.is_a(self, object: PlainRef, declared: TypeIndex) -> Bool {
  @types.layout(type_in(object.header)).lineage.has(declared)
}

fn PlainHeap.field_address(self, object: PlainRef, owner: TypeIndex, offset: u32) -> Int
    fails Misuse {
  @check(object)
  if not @is_a(object, owner) { fail :no_such_field }
  object.address + offset
}

fn PlainHeap.item_address(self, object: PlainRef, index: Int) -> Int fails Misuse {
  if not 0 <= index < @length(object) { fail :index_out_of_range }
  object.address + @types.layout(type_in(object.header)).fixed_words + 1 + index
}

pub fn PlainHeap.number(self, object: PlainRef, place: Place) -> Int fails Misuse {
  @memory.words[@find(object, place).0]
}

pub fn PlainHeap.set_number(edit self, object: PlainRef, place: Place, value: Int) fails Misuse {
  (at, _) = @find(object, place)
  @memory.words[at] = value
}

pub fn PlainHeap.pointer(self, object: PlainRef, place: Place) -> PlainRef? fails Misuse {
  (at, _) = @find(object, place)
  address = @memory.words[at]
  if address == 0 { return none }
  if not place.is_weak() { return @ref_to(address) }
  if @has_object(address, @memory.words[at + 1]) { @ref_to(address) } else { none }
}

pub fn PlainHeap.set_pointer(edit self, object: PlainRef, place: Place, target: PlainRef?)
    fails Misuse {
  (at, declared) = @find(object, place)
  if target is some(other) {
    @check(other)
    if not @is_a(other, declared else panic("the place is a number")) { fail :wrong_target }
  }

  @memory.words[at] = target?.address else 0
  if place.is_weak() { @memory.words[at + 1] = target?.header else 0 }
}

pub fn PlainHeap.hold(edit self, object: PlainRef) fails Misuse {
  @check(object)
  @regions[Int(type_in(object.header))].holds.get_or_insert(object.address, 0) += 1
}

pub fn PlainHeap.release(edit self, object: PlainRef) fails Misuse {
  @check(object)
  edit holds = @regions[Int(type_in(object.header))].holds
  count = holds.get(object.address) else fail :not_held
  if count == 1 { _ = holds.swap_remove(object.address) } else { holds[object.address] = count - 1 }
}

pub fn PlainHeap.close(edit self, object: PlainRef) -> Collection fails Misuse {
  @release(object)
  own = @order.partition_of(type_in(object.header))
  @collect_types(@types.ids_at(@order.types_in(@order.targets.reached([own]))))
}

pub fn PlainHeap.collect_types(edit self, types: [TypeId]) -> Collection fails Misuse {
  @collect_closed(@order.types_in(@order.with_sources(types.map(id => @index_of(id)))))
}

pub fn PlainHeap.collect_all(edit self) -> Collection { @collect_closed(@order.members.flatten()) }

pub fn PlainHeap.collect(edit self) -> Collection {
  @last_choice_at = @memory.allocated_words
  chosen = @plan().filter(each => each.is_chosen).flat_map(each => each.types)
  @collect_closed(chosen.map(id => @index_of(id)))
}

pub fn PlainHeap.collect_if_due(edit self) -> Collection? {
  allocated_bytes = (@memory.allocated_words - @last_choice_at) * 8
  if allocated_bytes < @options.interval_bytes and not @is_pressed() { none } else { @collect() }
}

fn PlainHeap.is_pressed(self) -> Bool {
  limit = @options.limit_bytes else return false
  @used_bytes() - @left_bytes > limit - @used_bytes()
}

fn PlainHeap.collect_closed(edit self, types: [TypeIndex]) -> Collection {
  is_whole = @ids.all(id => @object_count(id) == 0 or types.has(@index_of(id)))
  var pending = List<Int>(), done = Collection { types: types.map(index => @ids[Int(index)]) }
  for index in types {
    for pool in @regions[Int(index)].pools { pool.unmark(edit @memory) }
    for address, _ in @regions[Int(index)].holds { pending.push(address) }
  }

  while pending.pop() is some(address) {
    if @memory.is_marked(address) { continue }
    @memory.mark(address)
    done.traced_objects += 1
    layout = @types.layout(type_in(@memory.words[address]))
    for slot in layout.pointers { pending.push(@memory.words[address + slot.offset]) }
    if layout.items is :pointers(_) {
      first = address + layout.fixed_words + 1
      pending.extend(@memory.words[first..first + @memory.words[first - 1]])
    }
  }

  for index in types {
    edit region = @regions[Int(index)]
    objects_before = region.object_count()
    for edit pool in region.pools { pool.sweep(edit @memory) }
    survivors = region.pools.sum(pool => pool.object_count * pool.slot_words)
    region.forecast.record(region.words, survivors, @memory.allocated_words)
    done.freed_objects += objects_before - region.object_count()
    done.freed_bytes += (region.words - survivors) * 8
    region.words = survivors
  }

  found_alive = 8 * types.sum(index => @regions[Int(index)].words)
  @live_bytes = max(found_alive, min(@live_bytes, @used_bytes()))
  if is_whole {
    (@left_bytes, @whole_at) = (@used_bytes(), @memory.allocated_words)
  }

  done
}

pub fn PlainHeap.plan(self) -> List<Estimate> {
  is_all_garbage = @is_pressed() or 8 * (@memory.allocated_words - @whole_at) >= 32 * @live_bytes
  has_root =
    @order.members.map(types => types.any(index => not @regions[Int(index)].holds.is_empty()))
  may_be_live = @order.targets.descendants(has_root)

  var plan = List<Estimate>()
  for partition, types in @order.members {
    bytes = 8 * types.sum(index => @regions[Int(index)].words)
    live_words = types.sum(index => {
      region = @regions[Int(index)]
      region.forecast.expected_survivors(region.words, @memory.allocated_words, @live_bytes / 8)
    })

    live_bytes = if may_be_live[partition] and not is_all_garbage { 8 * live_words } else { 0 }
    cost = live_bytes * @options.trace_cost / 100 + bytes / 64
    plan.push(Estimate {
      types: types.map(index => @ids[Int(index)]),
      bytes,
      garbage_bytes: bytes - live_bytes,
      cost,
      is_chosen: false,
    })
  }

  is_chosen = Chooser.new(@order.sources).choose(plan.map(each => each.garbage_bytes - each.cost))
  for partition, edit estimate in plan { estimate.is_chosen = is_chosen[partition] }
  plan.filter(estimate => not estimate.types.is_empty())
}
