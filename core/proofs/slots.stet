// Lemmas on where slots are, and on the pools that a change leaves alone.

part of space

proof fn edges_are_apart(home: Home, a: Int, b: Int) {
  about home.is_edge(a), home.is_edge(b)
  claim if home.is_edge(a) and home.is_edge(b) and a < b { a + home.slot_words <= b }
}

proof fn next_edge(home: Home, at: Int) {
  claim if home.is_edge(at) { home.is_edge(at + home.slot_words) }
}

proof fn outer_edges(home: Home) {
  require 0 < home.slot_words <= home.end - home.first

  spec last = home.end - (home.end - home.first) % home.slot_words
  claim home.is_edge(home.first) and home.is_edge(last) and home.first < last <= home.end
}

proof fn slots_are_apart(space: Space) {
  require are_sound_pages(space.pages, space.ledger.free_pages, space.ledger.ranks)
  claim every a: Int {
    every at: Int {
      if space.is_slot(a) and a <= at < a + space.slot_words(a) {
        space.home(at) == space.home(a)
          and space.tag(at) == space.tag(a)
          and (at == a or not space.is_slot(at))
      }
    }
  }
}

proof fn span_is_whole(space: Space, address: Int) {
  require are_sound_pages(space.pages, space.ledger.free_pages, space.ledger.ranks)
  require 0 <= address <= 1 << 56

  spec home = space.home(address)
  claim is_sound_page(page_at(space.pages, address), address, space.ledger.ranks)
  claim every at in home.first..home.end {
    space.home(at) == home and space.tag(at) == space.tag(address)
  }
}

pub proof fn spans_cover_pool(pool: Pool, space: Space) {
  require are_sound_pages(space.pages, space.ledger.free_pages, space.ledger.ranks)
    and pool.has_spans(space)
  claim every span in pool.spans { 0 < span.address and pool.home_of(span).end <= 1 << 56 }
  claim every span in pool.spans {
    every at in span.address..pool.home_of(span).end {
      pool.covers(space, at) and space.home(at) == pool.home_of(span)
    }
  }

  claim every at: Int {
    not pool.covers(space, at) or any index in 0..pool.spans.size { pool.is_in_span(index, at) }
  }
}

pub proof fn classes_grow(smaller: Int, larger: Int) {
  require 0 <= smaller < larger
  decreases larger
  claim words_in_class(smaller) < words_in_class(larger)

  if smaller < larger - 1 { classes_grow(smaller, larger - 1) }
}

pub proof fn other_pools_are_spared(pool: Pool, before: Space, after: Space) {
  require before.is_sound() and pool.spares_others(before, after)
  claim spares_other_types(pool.type_index, before, after)
  claim every other: Pool {
    if other.slot_words != pool.slot_words { other.is_spared(before, after) }
  } by {
    pool_is_spared(other, before, after)
  }
}

proof fn pool_is_spared(pool: Pool, before: Space, after: Space) {
  require before.is_sound() and before.ledger.era == after.ledger.era
  require every at: Int {
    if pool.covers(before, at) or pool.covers(after, at) { after.is_same_at(before, at) }
  }

  claim pool.is_spared(before, after)
}

pub proof fn objects_are_apart(space: Space) {
  require space.is_sound()
  claim every address: Int {
    every at: Int {
      if space.is_object(address) and address < at < address + space.slot_words(address) {
        space.word(at) is :value(_)
      }
    }
  }
}

pub proof fn page_is_sound(space: Space, at: Size) {
  require space.is_sound()
  claim if space.is_used(at) {
    at != null and space.ledger.ranks.get(space.type_at(at)) == space.rank(at)
  } else {
    space.word(at) is :value(_)
      or (space.type_at(at) >= space.ledger.ranks.size and space.rank(at) == u32.max_value())
  }
}

pub proof fn objects_are_in_range(space: Space) {
  require space.is_sound()
  claim every at: Int {
    if space.is_used(at) { at > 0 and space.type_at(at) < space.ledger.ranks.size }
  }

  claim every at: Int {
    if space.is_object(at) { at + space.slot_words(at) <= 1 << 56 }
  }
}

pub proof fn slot_is_reserved(space: Space, address: Size) {
  require space.is_sound() and space.is_object(address)
  claim address + space.slot_words(address) <= space.words.count()

  spec last = address + space.slot_words(address) - 1
  prove space.is_used(last)
}

pub proof fn first_fit_is_best(class: Int, words: Int) {
  require class >= 0, words <= words_in_class(class), 4 * words_in_class(class) < 5 * words
  require class == 0 or words_in_class(class - 1) < words
  claim is_best_slot(words_in_class(class), words)

  prove every other: Size {
    if words <= words_in_class(other) { words_in_class(class) <= words_in_class(other) }
  } by {
    // The classes grow, so each earlier one is too small, and each later one is larger.
    if other < class - 1 { classes_grow(other, class - 1) }
    if other > class { classes_grow(class, other) }
  }
}
