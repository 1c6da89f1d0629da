// What a sound space and a sound pool are, in the terms that the claims use.

part of space

// The epoch that an object with this stamp and tag was made in.
pub spec fn birth_of(stamp: Stamp, tag: Tag) -> Int {
  (u32(tag) >> type_bits) * stamp_count + u32(stamp) - u32(words.stamp(0))
}

spec fn Space.birth(self) -> Int { birth_of(@ledger.stamp, Tag(@ledger.era)) }

pub spec fn Space.has_mark(self, at: Int) -> Bool { @starts.has(at) }

// The span that a page is in. A free page's is all zeros.
pub spec data Home { first: Int = 0, end: Int = 0, slot_words: Int = 0 }

// Whether a slot starts here, or would if the span were longer.
spec fn Home.is_edge(self, at: Int) -> Bool {
  opaque

  claim if result { @slot_words > 0 and at >= @first }

  @slot_words > 0 and at >= @first and (at - @first) % @slot_words == 0
}

spec fn page_at(pages: [Page], at: Int) -> Page {
  opaque
  if 0 <= at < pages.size * page_words { pages[at / page_words] } else { free_page() }
}

pub spec fn Space.home(self, at: Int) -> Home { page_at(@pages, at).home }
pub spec fn Space.tag(self, at: Int) -> Tag { page_at(@pages, at).tag }
pub spec fn Space.rank(self, at: Int) -> u32 { page_at(@pages, at).rank }
pub spec fn Space.word(self, at: Int) -> Word { @words.word(at) }
pub spec fn Space.type_at(self, at: Int) -> Int { Int(type_in(@tag(at))) }
pub spec fn Space.slot_words(self, at: Int) -> Int { @home(at).slot_words }
pub spec fn Space.is_used(self, at: Int) -> Bool { @slot_words(at) > 0 }

spec fn Space.is_slot(self, at: Int) -> Bool {
  @home(at).is_edge(at) and at + @slot_words(at) <= @home(at).end
}

pub spec fn Space.is_object(self, at: Int) -> Bool { @is_used(at) and @word(at) is :stamp(_) }

spec fn is_sound_page(page: Page, at: Int, ranks: [u32]) -> Bool {
  if page.home.slot_words > 0 {
    0 < page.home.first <= at < page.home.end <= 1 << 56
      and ranks.get(Int(type_in(page.tag))) == page.rank
  } else {
    page.home == Home {}
      and page.tag == free_tag
      and (page.rank == u32.max_value() or ranks.size >= max_types)
  }
}

// All the pages of a span agree, so no two spans overlap.
spec fn are_spans_whole(pages: [Page]) -> Bool {
  every a: Int {
    every b: Int {
      page = page_at(pages, a)
      if page.home.first <= b < page.home.end {
        page_at(pages, b).home == page.home and page_at(pages, b).tag == page.tag
      }
    }
  }
}

spec fn are_sound_pages(pages: [Page], free_pages: FreePages, ranks: [u32]) -> Bool {
  opaque
  are_spans_whole(pages)
    and pages.size > 0
    and (every at: Int { is_sound_page(page_at(pages, at), at, ranks) })
    and every page: Int {
      free_pages.has(page) == (0 < page < pages.size and pages[page].home.slot_words <= 0)
    }
}

// A stamp is at the start of a slot, or in a free page whose tag no type has.
spec fn Space.has_sound_stamps(self) -> Bool {
  every at: Int {
    if @word(at) is :stamp(stamp) {
      if @is_used(at) {
        @is_slot(at) and birth_of(stamp, @tag(at)) <= @ledger.epoch
      } else {
        at != null and @ledger.ranks.size < max_types
      }
    }
  }
}

// This holds during a collection too.
pub spec fn Space.is_sound(self) -> Bool {
  are_sound_pages(@pages, @ledger.free_pages, @ledger.ranks)
    and @has_sound_stamps()
    and @has_mark(null)
    and every at: Int { at == null or @is_object(at) or not @has_mark(at) }
}

// This holds between collections.
pub spec fn Space.is_settled(self) -> Bool {
  @is_sound() and every at: Int { @has_mark(at) or not @is_object(at) }
}

pub spec fn Space.is_same_at(self, other: Space, at: Int) -> Bool {
  @home(at) == other.home(at) and @tag(at) == other.tag(at) and @word(at) == other.word(at)
}

pub spec fn Space.has_same_object(self, other: Space, address: Int) -> Bool {
  @is_same_at(other, address)
    and every at in address..address + @slot_words(address) { @word(at) == other.word(at) }
}

// The other space has each of this one's objects, word for word.
pub spec fn Space.is_part_of(self, other: Space) -> Bool {
  every address: Int { not @is_object(address) or @has_same_object(other, address) }
}

pub spec fn Space.has_objects_of(self, before: Space) -> Bool {
  before.is_part_of(self) and every at: Int { @is_object(at) == before.is_object(at) }
}

// The only change to the objects is a new one, which is all zeros after its stamp.
pub spec fn Space.adds_object(self, before: Space, address: Int, index: TypeIndex) -> Bool {
  before.is_part_of(self)
    and not before.is_object(address)
    and (every at: Int { @is_object(at) == (at == address or before.is_object(at)) })
    and @tag(address) == @tag_for(index)
    and @word(address) == :stamp(@ledger.stamp)
    and every at in address + 1..address + @slot_words(address) { @word(at) == :value(0) }
}

spec fn Pool.owns(self, page: Page) -> Bool {
  page.home.slot_words == @slot_words and type_in(page.tag) == @type_index
}

spec fn Pool.home_of(self, span: Span) -> Home {
  Home {
    first: span.address,
    end: span.address + @span_pages * page_words,
    slot_words: @slot_words,
  }
}

// The pool lists each span of its type and size, once.
spec fn Pool.lists_spans(self, pages: [Page]) -> Bool {
  (every span in @spans {
    page = page_at(pages, span.address)
    @owns(page) and page.home == @home_of(span) and span.address % page_words == 0
  })
    and (every j in 0..@spans.size {
      every i in 0..j { @spans[i].address != @spans[j].address }
    })
    and every at: Int {
      page = page_at(pages, at)
      not @owns(page) or any span in @spans { page.home == @home_of(span) }
    }
}

pub spec fn Pool.has_spans(self, space: Space) -> Bool {
  Int(@type_index) < max_types and @lists_spans(space.pages)
}

// The cursor is at a slot of one of the pool's spans, unless it has run out of those.
spec fn Pool.is_cursor(self, space: Space, cursor: Int, slots_end: Int) -> Bool {
  home = space.home(cursor)
  cursor >= slots_end
    or (home.slot_words == @slot_words
      and space.tag(cursor) == space.tag_for(@type_index)
      and home.is_edge(cursor)
      and home.is_edge(slots_end)
      and slots_end <= home.end)
}

spec fn Pool.has_cursor(self, space: Space) -> Bool { @is_cursor(space, @cursor, @slots_end) }

spec fn Pool.has_run(self, space: Space) -> Bool {
  @cursor < @run_end <= @slots_end
    and space.home(@cursor).is_edge(@run_end)
    and every at in @cursor..@run_end { space.word(at) == :value(0) }
}

pub spec fn Pool.is_sound(self, space: Space) -> Bool {
  @has_spans(space) and @has_cursor(space) and (@cursor == @run_end or @has_run(space))
}

// Nothing has changed but this pool's pages, and free ones.
pub spec fn Pool.spares_others(self, before: Space, after: Space) -> Bool {
  before.ledger.era == after.ledger.era and every at: Int {
    (was, now) = (page_at(before.pages, at), page_at(after.pages, at))
    if (before.is_used(at) and not @owns(was)) or (after.is_used(at) and not @owns(now)) {
      after.is_same_at(before, at)
    }
  }
}

pub spec fn Space.had_mark(self, at: Int) -> Bool { @starts_before.has(at) }

pub spec fn Space.is_collecting(self) -> Bool {
  @is_sound() and every at: Int { @had_mark(at) or not @is_object(at) }
}

spec fn Space.is_span(self, first: Int, end: Int, slot_words: Int) -> Bool {
  @home(first) == Home { first, end, slot_words }
    and 0 < slot_words <= end - first
    and first % page_words == 0
}

// The unmarked stamps in this range are gone. Nothing else has been written but zeros, and those
// only inside the range, and outside any marked object.
spec fn Space.has_swept(self, before: Space, from: Int, to: Int) -> Bool {
  (every at: Int {
    @word(at) == before.word(at) or (from <= at < to and @word(at) == :value(0))
  })
    and (every at in from..to { @has_mark(at) or @word(at) is :value(_) })
    and every address: Int {
      not (before.is_object(address) and @has_mark(address)) or @has_same_object(before, address)
    }
}

pub spec fn Pool.covers(self, space: Space, at: Int) -> Bool { @owns(page_at(space.pages, at)) }

pub spec fn Pool.is_in_span(self, index: Int, at: Int) -> Bool {
  @spans.get(index) is some(span) and span.address <= at < @home_of(span).end
}

// Each span knows how many objects it had as the collection began.
pub spec fn Pool.is_counted(self, space: Space) -> Bool {
  every span in @spans {
    span.object_count == space.starts_before.count(span.address, @home_of(span).end)
  }
}

// The first `done` spans have been swept, and the rest of the space is as it was.
spec fn Pool.has_swept(self, unswept: Pool, before: Space, after: Space, done: Int) -> Bool {
  @spans.size == unswept.spans.size
    and (every at: Int { unswept.covers(before, at) or after.is_same_at(before, at) })
    and every index, span in @spans {
      span.address == unswept.spans[index].address
        and (index < done or span == unswept.spans[index])
        and every at in span.address..@home_of(span).end {
          if index >= done {
            after.is_same_at(before, at)
          } else if span.object_count == 0 {
            not after.is_used(at)
          } else {
            after.home(at) == before.home(at)
              and after.tag(at) == before.tag(at)
              and after.is_object(at) == after.has_mark(at)
          }
        }
    }
}

// Nothing has changed but this type's pages, and free ones.
pub spec fn spares_other_types(index: TypeIndex, before: Space, after: Space) -> Bool {
  before.ledger.era == after.ledger.era and every at: Int {
    if (before.is_used(at) and before.type_at(at) != Int(index))
        or (after.is_used(at) and after.type_at(at) != Int(index)) {
      after.is_same_at(before, at)
    }
  }
}

pub spec fn words_in_class(class: Int) -> Int {
  opaque
  if class < 8 { class + 1 } else { (class % 4 + 5) << (class / 4 - 1) }
}

// The slot fits the object, wastes under a quarter, and is the smallest size that fits.
pub spec fn is_best_slot(slot_words: Int, words: Int) -> Bool {
  words <= slot_words and 4 * slot_words < 5 * words and every class: Size {
    if words <= words_in_class(class) { slot_words <= words_in_class(class) }
  }
}

pub spec fn Pool.is_spared(self, before: Space, after: Space) -> Bool {
  (@has_spans(after) or not @has_spans(before)) and (@is_sound(after) or not @is_sound(before))
}

pub spec fn Space.value(self, at: Int) -> Int {
  if @word(at) is :value(value) { value } else { 0 }
}

pub spec fn Space.has_stored(self, before: Space, at: Int, value: Int) -> Bool {
  @words.count() == before.words.count()
    and identical(self, Space { ..before, words: @words })
    and @word(at) == :value(value)
    and every other: Int { other == at or @word(other) == before.word(other) }
}

pub spec fn Space.has_stored_pair(self, before: Space, at: Int) -> Bool {
  @words.count() == before.words.count()
    and identical(self, Space { ..before, words: @words })
    and every other: Int { at <= other < at + 2 or @word(other) == before.word(other) }
}

pub spec fn Space.has_words_of(self, before: Space) -> Bool {
  identical(@words, before.words) and identical(@pages, before.pages)
}

// The two differ at most in the words of free pages, which are cleared before they're used again.
pub spec fn Space.is_copy_of(self, other: Space) -> Bool {
  @words.count() == other.words.count()
    and identical(self, Space { ..other, words: @words })
    and @has_used_words_of(other)
}

pub spec fn Space.has_used_words_of(self, other: Space) -> Bool {
  identical(@pages, other.pages)
    and @words.has_sizes_of(other.words)
    and every at: Int { @word(at) == other.word(at) or not @is_used(at) }
}

pub spec fn Space.keeps_marks_of(self, before: Space) -> Bool {
  every at: Int { @has_mark(at) or not before.has_mark(at) }
}
