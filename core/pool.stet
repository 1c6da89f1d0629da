// Cuts spans of the space into slots of one type and size, hands those out, and sweeps them.

part of space

// `object_count` is only up to date as a collection of the pool begins and ends.
pub data Span { address: Size, object_count: Size = 0 }

// Slots of one type and size. Allocation goes through the spans in order, a run of free slots at a
// time.
pub type Pool {
  pub readonly type_index: TypeIndex,
  pub readonly slot_words: Size,
  pub readonly object_count: Size = 0,
  span_pages: Size,
  pub readonly spans: List<Span> = [],
  next_span: Size = 0,
  // The slots from `cursor` to `run_end` are free and zeroed, and the span's last ends at
  // `slots_end`.
  cursor: Size = 0,
  run_end: Size = 0,
  slots_end: Size = 0,
}
  claim 0 < @slot_words <= @span_pages * page_words
  claim @span_pages == pages_for(@slot_words)

pub fn Pool.new(index: TypeIndex, slot_words: Size) -> Pool {
  require slot_words > 0
  claim result.slot_words == slot_words and result.type_index == index
  claim result.spans.is_empty() and (result.cursor, result.run_end, result.slots_end) == (0, 0, 0)

  Pool { type_index: index, slot_words, span_pages: pages_for(slot_words) }
}

// A span is the fewest pages that leave at most an eighth unused.
fn pages_for(slot_words: Size) -> Size {
  require slot_words > 0
  claim slot_words <= result * page_words

  var span_pages = slot_words.ceil_div(page_words)
  while span_pages * page_words % slot_words > span_pages * page_words / 8 { span_pages += 1 }
  span_pages
}

pub fn Pool.span_words(self) -> Size { @span_pages * page_words }

// How many words the space would have after `allocate`.
pub inline fn Pool.words_after(self, space: Space) -> Size {
  proved require space.is_settled() and @is_sound(space)

  has_slot = @cursor != @run_end or @find_slot(space) is not none
  if has_slot { space.words.count() } else { @words_with_span(space) }
}

// How many words the space would have if this pool took another span.
pub fn Pool.words_with_span(self, space: Space) -> Size {
  first = space.ledger.free_pages.find(@span_pages, space.pages.size)
  max(first + @span_pages, space.pages.size) * page_words
}

// Returns the address of a slot that has the current stamp, and then zeros.
pub inline fn Pool.allocate(edit self, edit space: Space) -> Size {
  proved require space.is_settled() and @is_sound(space)
  claim space.is_settled() and @is_sound(space) and @spares_others(old space, space)
  claim space.adds_object(old space, result, @type_index)
    and space.slot_words(result) == @slot_words
  claim space.words.count() == (old self).words_after(old space)

  if @cursor == @run_end { @open_next_run(edit space) }
  @take_slot(edit space)
}

inline fn Pool.take_slot(edit self, edit space: Space) -> Size {
  proved require space.is_settled() and @is_sound(space) and @has_run(space)
  claim space.is_settled() and @is_sound(space) and @spares_others(old space, space)
  claim space.adds_object(old space, result, @type_index)
    and space.slot_words(result) == @slot_words

  proof {
    slots_are_apart(space)
    next_edge(space.home(@cursor), @cursor)
    span_is_whole(space, @cursor)
  }

  address = @cursor
  @cursor += @slot_words
  @object_count += 1
  space.ledger.allocated_words += @slot_words
  space.mark(address)
  space.words.set_stamp(address, space.ledger.stamp)
  address
}

fn Pool.open_next_run(edit self, edit space: Space) {
  proved require space.is_settled() and @is_sound(space)
  claim space.is_settled() and @is_sound(space) and @has_run(space)
  claim @spares_others(old space, space) and space.has_objects_of(old space)

  if @find_slot(space) is some(slot) {
    (@cursor, @slots_end, @next_span) = (slot.address, slot.slots_end, slot.next_span)
    @clear_run(edit space)
  } else {
    @add_span(edit space)
  }
}

data FreeSlot { address: Size, slots_end: Size, next_span: Size }

// Finds the next free slot in the spans that the pool already has.
fn Pool.find_slot(self, space: Space) -> FreeSlot? {
  proved require space.is_settled() and @is_sound(space)
  claim if result is some(slot) {
    slot.address < slot.slots_end
      and @is_cursor(space, slot.address, slot.slots_end)
      and not space.has_mark(slot.address)
  }

  tag = space.tag_for(@type_index)
  var address = @cursor, slots_end = @slots_end, next_span = @next_span
  loop {
    invariant @is_cursor(space, address, slots_end)

    while address < slots_end and space.is_marked(address) {
      proof span_is_whole(space, address)

      address += @slot_words
    }

    if address < slots_end { return FreeSlot { address, slots_end, next_span } }

    // A refusal doesn't move the cursor, so without `is_full` each would search the pool again.
    if next_span == @spans.size or @is_full() { return none }
    first = @spans[next_span].address
    next_span += 1
    if space.tag_at(first) == tag {  // Otherwise it's from an earlier era.
      proof outer_edges(space.home(first))
      (address, slots_end) = (first, first + @usable_words())
    }
  }
}

// How much of each span is in slots.
fn Pool.usable_words(self) -> Size { @span_words().round_down(@slot_words) }

fn Pool.is_full(self) -> Bool { @object_count * @slot_words == @spans.size * @usable_words() }

fn Pool.clear_run(edit self, edit space: Space) {
  proved require space.is_settled() and @has_spans(space) and @has_cursor(space)
  proved require @cursor < @slots_end and not space.has_mark(@cursor)
  claim space.is_settled() and @is_sound(space) and @has_run(space)
  claim @spares_others(old space, space) and space.has_objects_of(old space)

  @run_end = space.starts.next_set(@cursor, @slots_end)
  proof span_is_whole(space, @cursor)

  space.words.clear(@cursor, @run_end)
}

fn Pool.add_span(edit self, edit space: Space) {
  proved require space.is_settled() and @has_spans(space)
  claim space.is_settled() and @is_sound(space) and @has_run(space)
  claim @spares_others(old space, space) and space.has_objects_of(old space)

  proof slots_are_apart(space)
  address = space.take_pages(@span_pages, space.tag_for(@type_index), proof_only(@slot_words))
  @spans.push(Span { address })
  (@cursor, @slots_end, @next_span) = (address, address + @usable_words(), @spans.size)
  @run_end = @slots_end
}

// Makes allocation begin again at the first span.
pub fn Pool.restart(edit self) {
  claim every space: Space { @is_sound(space) == (old self).has_spans(space) }

  (@next_span, @cursor, @run_end, @slots_end) = (0, 0, 0, 0)
}

// Begins a collection of this pool. Whatever isn't marked again before `sweep` is freed.
pub fn Pool.unmark(edit self, edit space: Space) {
  proved require space.is_sound() and @has_spans(space)
  proved require every at: Int {
    not @covers(space, at) or space.has_mark(at) == space.had_mark(at)
  }

  claim space.is_sound() and @has_spans(space) and @is_counted(space)
  claim every at: Int {
    space.has_mark(at) == ((old space).has_mark(at) and not @covers(space, at))
  }

  proof spans_cover_pool(self, space)
  span_words = @span_words()
  for done, edit span in @spans {
    invariant every at: Int {
      is_done = any index in 0..done { (old self).is_in_span(index, at) }
      space.has_mark(at) == ((old space).has_mark(at) and not is_done)
    }

    end = span.address + span_words
    proof all_are_set(space.starts_before, space.starts, span.address, end)
    span.object_count = space.starts.count_range(span.address, end)
    space.starts.clear_range(span.address, end)
  }
}

// Frees what isn't marked, counts the survivors and gives back the empty spans.
pub fn Pool.sweep(edit self, edit space: Space) {
  proved require space.is_collecting() and @has_spans(space) and @is_counted(space)
  claim space.is_collecting() and @is_sound(space) and @spares_others(old space, space)
  claim space.is_part_of(old space)
  claim @object_count > 0 or @spans.is_empty()
  claim every at: Int {
    not @covers(space, at) or space.is_object(at) == space.has_mark(at)
  }

  @sweep_spans(edit space)
  @spans.retain(span => span.object_count > 0)
  @object_count = @spans.sum(span => span.object_count)
  proof spans_cover_pool(old self, old space)
  prove @has_spans(space)
  @restart()
}

fn Pool.sweep_spans(edit self, edit space: Space) {
  proved require space.is_collecting() and @has_spans(space) and @is_counted(space)
  claim space.is_collecting() and space.is_part_of(old space)
  claim @has_swept(old self, old space, space, @spans.size)

  proof spans_cover_pool(self, space)
  for done, edit span in @spans {
    invariant @has_swept(old self, old space, space, done)

    span.object_count = space.sweep_span(span, @span_pages, @slot_words)
  }
}

// Objects with items share a few slot sizes: each size up to 8 words, and then four to each
// doubling. This numbers the smallest that fits.
pub fn size_class(words: Size) -> Size {
  require words > 0

  // The slot fits the object, wastes under a quarter, and is the smallest that fits.
  claim words <= words_in_class(result)
  claim 4 * words_in_class(result) < 5 * words
  claim result == 0 or words_in_class(result - 1) < words

  if words <= 8 { return words - 1 }
  shift = u64(words - 1).bit_width() - 3
  4 * shift + ((words - 1) >> shift)
}

pub fn class_words(class: Size) -> Size {
  claim result == words_in_class(class)

  if class < 8 { class + 1 } else { (class % 4 + 5) << (class / 4 - 1) }
}
