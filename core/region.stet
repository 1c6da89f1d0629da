// The objects of one type. A partition is just a set of regions, so partitions can merge without
// moving or even visiting an object.
import ./forecast { Forecast }
import ./schema { Layout, TypeId }
import ./space { Pool, Space }

pub type Region {
  id: TypeId,
  // A type with items has a pool for each size class up to its largest, and any other has just one.
  pools: List<Pool>,
  // The size of all its objects' slots, whether those objects are live or not.
  pub readonly words: Size = 0,
  // How many holds the program has on its objects.
  pub hold_count: Size = 0,
  pub readonly forecast: Forecast = Forecast.new(),
}

pub fn Region.new(id: TypeId, layout: Layout) -> Region {
  Region {
    id,
    pools: if layout.items is :absent { [Pool.new(id, layout.fixed_words)] } else { [] },
  }
}

// Returns the address of a new slot, for a type that has no items.
pub inline fn Region.allocate_fixed(edit self, edit memory: Space) -> Size {
  @allocate_in(0, edit memory)
}

// Returns the address of a new slot of at least this size, for a type that has items.
pub fn Region.allocate_sized(edit self, words: Size, edit memory: Space) -> Size {
  class = space.size_class(words)
  while @pools.size <= class { @pools.push(Pool.new(@id, space.class_words(@pools.size))) }
  @allocate_in(class, edit memory)
}

inline fn Region.allocate_in(edit self, pool: Size, edit memory: Space) -> Size {
  @words += @pools[pool].slot_words
  @pools[pool].allocate(edit memory)
}

pub fn Region.object_count(self) -> Size { @pools.sum(pool => pool.object_count) }

// Visits the start and the end of each of its spans.
pub inline fn Region.each_span(self, visit: fn(Size, Size)) {
  for pool in @pools {
    for span in pool.spans { visit(span.address, span.address + pool.span_words()) }
  }
}

pub fn Region.restart(edit self) {
  for edit pool in @pools { pool.restart() }
}

pub fn Region.unmark(edit self, edit memory: Space) {
  for edit pool in @pools { pool.unmark(edit memory) }
}

pub fn Region.sweep(edit self, edit memory: Space) {
  for edit pool in @pools { pool.sweep(edit memory) }
  survivors = @pools.sum(pool => pool.object_count * pool.slot_words)
  @forecast.record(@words, survivors, memory.allocated_words)
  @words = survivors
}
