// The objects of one type. A partition is just a set of regions, so partitions can merge without
// moving or even visiting an object.

part specs/region

import ./forecast { Forecast }
import ./schema { Layout, TypeIndex }
import ./space { Pool, Space }

pub type Region {
  pub readonly type_index: TypeIndex,
  // A type with items has a pool for each size class up to its largest, and any other has just one.
  pub readonly pools: List<Pool>,
  // The size of all its objects' slots, whether those objects are live or not.
  pub readonly words: Size = 0,
  // How many holds the program has on its objects.
  pub hold_count: Size = 0,
  pub readonly forecast: Forecast = Forecast.new(),
}
  claim Int(@type_index) < schema.max_types
    and every pool in @pools { pool.type_index == @type_index }
  // So a type that has objects always has something to gain, once they count as garbage.
  claim @words > 0 or every pool in @pools { pool.spans.is_empty() }
  claim every j in 0..@pools.size {
    every i in 0..j { @pools[i].slot_words != @pools[j].slot_words }
  }

pub fn Region.new(index: TypeIndex, layout: Layout) -> Region {
  proved require Int(index) < schema.max_types
  claim result.type_index == index and result.suits(layout) and result.hold_count == 0
  claim every memory: Space {
    result.is_sound(memory) or any at: Int { result.covers(memory, at) }
  }

  Region {
    type_index: index,
    pools: if layout.items is :absent { [Pool.new(index, layout.fixed_words)] } else { [] },
  }
}

// Returns the address of a new slot, for a type that has no items.
pub inline fn Region.allocate_fixed(edit self, edit memory: Space) -> Size {
  proved require memory.is_settled() and @is_sound(memory)
  claim memory.is_settled() and @is_sound(memory)
  claim memory.adds_object(old memory, result, @type_index)
  claim space.spares_other_types(@type_index, old memory, memory)
  claim @has_sizes_of(old self) and memory.slot_words(result) == @pools[0].slot_words
  claim memory.words.count() == (old self).words_after_fixed(old memory)

  @allocate_in(0, edit memory)
}

// Returns the address of a new slot of at least this size, for a type that has items.
pub fn Region.allocate_sized(edit self, words: Size, edit memory: Space) -> Size {
  proved require @has_classes()
  proved require memory.is_settled() and @is_sound(memory)
  claim memory.is_settled() and @is_sound(memory)
  claim memory.adds_object(old memory, result, @type_index)
  claim space.spares_other_types(@type_index, old memory, memory)
  claim @has_classes() and space.is_best_slot(memory.slot_words(result), words)
  claim memory.words.count() == (old self).words_after_sized(words, old memory)

  class = space.size_class(words)
  proof space.first_fit_is_best(class, words)
  while @pools.size <= class { @add_class() }

  @allocate_in(class, edit memory)
}

// These two say how many words the space would have after each kind of allocation.
pub inline fn Region.words_after_fixed(self, memory: Space) -> Size {
  proved require memory.is_settled() and @is_sound(memory)

  @pools[0].words_after(memory)
}

pub fn Region.words_after_sized(self, words: Size, memory: Space) -> Size {
  proved require memory.is_settled() and @is_sound(memory)

  class = space.size_class(words)
  if @pools.get(class) is some(pool) { return pool.words_after(memory) }
  Pool.new(@type_index, space.class_words(class)).words_with_span(memory)
}

simd fn Region.add_class(edit self) {
  proved require @has_classes()
  claim @has_classes()
  claim every memory: Space { @is_sound(memory) or not (old self).is_sound(memory) }

  // Each class is larger than those before it, so no two pools have the same size.
  prove every class in 0..@pools.size {
    space.words_in_class(class) < space.words_in_class(@pools.size)
  } by {
    space.classes_grow(class, @pools.size)
  }

  @pools.push(Pool.new(@type_index, space.class_words(@pools.size)))
}

inline fn Region.allocate_in(edit self, pool: Size, edit memory: Space) -> Size {
  proved require memory.is_settled() and @is_sound(memory)
  claim memory.is_settled() and @is_sound(memory)
  claim memory.adds_object(old memory, result, @type_index)
  claim space.spares_other_types(@type_index, old memory, memory)
  claim @has_sizes_of(old self) and memory.slot_words(result) == @pools[pool].slot_words
  claim memory.words.count() == (old @pools)[pool].words_after(old memory)

  @words += @pools[pool].slot_words
  address = @pools[pool].allocate(edit memory)
  proof space.other_pools_are_spared(@pools[pool], old memory, memory)
  address
}

pub fn Region.object_count(self) -> Size { @pools.sum(pool => pool.object_count) }

pub fn Region.restart(edit self) {
  claim @has_sizes_of(old self)
  claim every memory: Space { @is_sound(memory) or not (old self).has_spans(memory) }

  for edit pool in @pools { pool.restart() }
}

pub fn Region.unmark(edit self, edit memory: Space) {
  proved require memory.is_sound() and @has_spans(memory)
  proved require every at: Int {
    not @covers(memory, at) or memory.has_mark(at) == memory.had_mark(at)
  }

  claim memory.is_sound() and @is_counted(memory) and @has_sizes_of(old self)
  claim every at: Int {
    memory.has_mark(at) == ((old memory).has_mark(at) and not @covers(memory, at))
  }

  for done, edit pool in @pools {
    invariant every at: Int {
      is_done = any index in 0..done { (old @pools)[index].covers(memory, at) }
      memory.has_mark(at) == ((old memory).has_mark(at) and not is_done)
    }

    pool.unmark(edit memory)
  }
}

pub fn Region.sweep(edit self, edit memory: Space) {
  proved require memory.is_collecting() and @is_counted(memory)
  claim memory.is_collecting() and @is_sound(memory) and @has_sizes_of(old self)
  claim memory.is_part_of(old memory) and space.spares_other_types(@type_index, old memory, memory)
  claim every at: Int {
    not @covers(memory, at) or memory.is_object(at) == memory.has_mark(at)
  }

  for done, edit pool in @pools {
    invariant memory.is_collecting() and @has_sizes_of(old self) and @has_spans(memory)

    // The pools that are done can allocate again, and the rest are still ready to be swept.
    invariant every index, each in @pools {
      each.type_index == @type_index
        and if index < done { each.is_sound(memory) } else { each.is_counted(memory) }
    }

    invariant every index in 0..done {
      every at: Int {
        not (old @pools)[index].covers(memory, at) or memory.is_object(at) == memory.has_mark(at)
      }
    }

    spec before = memory
    pool.sweep(edit memory)
    proof space.other_pools_are_spared(pool, before, memory)
  }

  survivors = @pools.sum(pool => pool.object_count * pool.slot_words)
  @forecast.record(@words, survivors, memory.ledger.allocated_words)
  @words = survivors
}
