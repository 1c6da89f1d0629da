// The objects of one type. A partition is just a set of regions, so partitions can merge without
// moving or even visiting an object.
import ./forecast { Forecast }
import ./schema { Layout }
import ./space { Pool, Space }

pub type Region {
  // A type with items has a pool for each size class up to its largest, and any other has just one.
  pools: List<Pool>,
  // The size of all its objects' slots, whether those objects are live or not.
  pub readonly words: Size = 0,
  // The roots: how many times the program holds the object at each address. They're kept by type so
  // that a collection only reads those of its own partitions.
  pub readonly holds: Map<Size, Size> = Map(),
  pub readonly forecast: Forecast = Forecast.new(),
}

pub fn Region.new(layout: Layout) -> Region {
  Region { pools: if layout.items is :absent { [Pool.new(layout.fixed_words)] } else { [] } }
}

// Returns the address of a zeroed slot, for a type that has no items.
pub inline fn Region.allocate_fixed(edit self, edit memory: Space) -> Size {
  @allocate_in(0, edit memory)
}

// Returns the address of a zeroed slot of at least this size, for a type that has items.
pub fn Region.allocate_sized(edit self, words: Size, edit memory: Space) -> Size {
  class = space.size_class(words)
  while @pools.size <= class { @pools.push(Pool.new(space.class_words(@pools.size))) }
  @allocate_in(class, edit memory)
}

inline fn Region.allocate_in(edit self, pool: Size, edit memory: Space) -> Size {
  @words += @pools[pool].slot_words
  @pools[pool].allocate(edit memory)
}

pub fn Region.object_count(self) -> Size { @pools.sum(pool => pool.object_count) }

pub fn Region.hold(edit self, address: Size) { @holds.get_or_insert(address, 0) += 1 }

// Returns false if the object wasn't held.
pub fn Region.release(edit self, address: Size) -> Bool {
  edit count = @holds.get(address) else return false
  count -= 1
  if count == 0 { _ = @holds.swap_remove(address) }
  true
}

pub fn Region.unmark(self, edit memory: Space) {
  for pool in @pools { pool.unmark(edit memory) }
}

pub fn Region.sweep(edit self, edit memory: Space) {
  for edit pool in @pools { pool.sweep(edit memory) }
  survivors = @pools.sum(pool => pool.object_count * pool.slot_words)
  @forecast.record(@words, survivors, memory.allocated_words)
  @words = survivors
}
