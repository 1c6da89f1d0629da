// What a sound region is, in the terms that the claims use.

part of region

spec fn Region.has_classes(self) -> Bool {
  every class, pool in @pools { pool.slot_words == space.words_in_class(class) }
}

pub spec fn Region.has_sizes_of(self, other: Region) -> Bool {
  @pools.size == other.pools.size
    and every index, pool in @pools { pool.slot_words == other.pools[index].slot_words }
}

pub spec fn Region.suits(self, layout: Layout) -> Bool {
  if layout.items is :absent {
    @pools is [pool] and pool.slot_words == layout.fixed_words
  } else {
    @has_classes()
  }
}

pub spec fn Region.covers(self, memory: Space, at: Int) -> Bool {
  memory.is_used(at) and memory.type_at(at) == Int(@type_index)
}

// Each page of its type is in one of its pools.
pub spec fn Region.has_spans(self, memory: Space) -> Bool {
  (every pool in @pools { pool.has_spans(memory) }) and every at: Int {
    not @covers(memory, at) or any pool in @pools { pool.slot_words == memory.slot_words(at) }
  }
}

pub spec fn Region.is_sound(self, memory: Space) -> Bool {
  @has_spans(memory) and every pool in @pools { pool.is_sound(memory) }
}

pub spec fn Region.is_counted(self, memory: Space) -> Bool {
  @has_spans(memory) and every pool in @pools { pool.is_counted(memory) }
}

pub proof fn other_regions_are_spared(index: TypeIndex, before: Space, after: Space) {
  require before.is_sound() and space.spares_other_types(index, before, after)
  claim every region: Region {
    if region.type_index != index and region.has_spans(before) { region.has_spans(after) }
  }

  claim every region: Region {
    if region.type_index != index and region.is_sound(before) { region.is_sound(after) }
  }
}
