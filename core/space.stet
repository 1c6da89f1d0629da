// The heap's memory: a list of words in pages, which pools take in spans and cut into equal slots.
//
// One bitmap says both where objects are and which ones a trace has reached. A collection clears
// the bits of the chosen pools, and the trace sets some of them again. Every other object then
// looks as if it had been reached already, so the trace stops there without asking whose it is.
//
// An object is known by its address, the stamp in its first word and its page's tag. The tag has
// its type. The number of collections before it was made is split: the low bits are the stamp, and
// the rest, the era, are in the tag. A slot is only reused after a collection, so no two objects
// ever have all three the same.

part specs/space, proofs/slots

import bitset { BitSet }
import ./bitmap { Bitmap, all_are_set, none_are_set }
import ./schema { TypeId, max_types, type_bits }
import ./words { Stamp, Word, Words, page_words, stamp_count }

pub type Tag = distinct u32

// A tag has room for this many eras.
const era_count = 1 << (32 - type_bits)

pub const max_collections = era_count * stamp_count - 1

const free_tag = Tag(u32.max_value())

pub inline fn type_in(tag: Tag) -> TypeId { TypeId(u32(tag) & ((1 << type_bits) - 1)) }

// No object has this address, but its bit is set, so a trace needs no test for an empty pointer.
pub const null = 0

// A page has its type's rank too, which saves each subtype test a lookup.
data Page { tag: Tag, rank: u32, home: ProofOnly<Home> }

// No family has this rank.
fn free_page() -> Page {
  Page { tag: free_tag, rank: u32.max_value(), home: proof_only(Home {}) }
}

pub type Space {
  pub words: Words,
  pages: List<Page> = [free_page()],
  // There's one for each type.
  pub readonly ranks: List<u32> = [],
  pub readonly collection_count: Size = 0,
  // These are for new objects. The era is in its place in a tag.
  pub readonly stamp: Stamp = words.stamp(0),
  era: u32 = 0,
  // The size of every slot that has ever been handed out. This is the collector's clock.
  pub readonly allocated_words: Size = 0,
  // This has a bit for each word, which is set where an object starts.
  starts: Bitmap = Bitmap.new(),
  // What that was as the last collection began.
  starts_before: ProofOnly<Bitmap> = proof_only(Bitmap.new()),
  free_pages: BitSet = BitSet.new(),
  // For each number of pages, no free run of that many starts before this page.
  search_starts: Map<Size, Size> = Map(),
} where words.count() == pages.size * page_words
  claim @collection_count <= max_collections
  claim u32(@stamp) == u32(words.stamp(0)) + @collection_count % stamp_count
  claim @era == (@collection_count / stamp_count) << type_bits

pub fn Space.new() -> Space {
  claim result.is_settled() and result.ranks.is_empty()
  claim every at: Int { not result.is_used(at) }

  var first_page = Words.new()
  first_page.grow_to(page_words)
  var space = Space { words: first_page }
  space.starts.grow_to(page_words)
  space.mark(null)
  space
}

// Moves on to the next stamp. If that begins an era, it returns true, and every pool has to be
// restarted before it allocates again.
pub fn Space.count_collection(edit self) -> Bool {
  // A stamp and an era are never used again, so no new object can be taken for a freed one.
  claim @birth() == (old self).birth() + 1
  claim @collection_count == old @collection_count + 1
  claim if (old self).is_settled() { @is_settled() and @is_collecting() }
  claim every at: Int { @had_mark(at) == @has_mark(at) }
  claim every pool: Pool { result or pool.is_sound(self) == pool.is_sound(old self) }

  if @collection_count == max_collections {
    panic("a heap can be collected 2^39 - 1 times at most")
  }

  @collection_count += 1
  @starts_before = proof_only(@starts)
  @stamp = words.stamp(@collection_count % stamp_count)
  @era = u32((@collection_count / stamp_count) << type_bits)
  @collection_count % stamp_count == 0
}

// The tag that a new object of this type gets.
pub inline fn Space.tag_for(self, id: TypeId) -> Tag {
  claim if Int(id) < max_types {
    type_in(result) == id and birth_of(@stamp, result) == @collection_count
  }

  Tag(@era | u32(id))
}

pub inline fn Space.tag_at(self, address: Size) -> Tag {
  claim result == @tag(address)

  @pages[address / page_words].tag
}

pub inline fn Space.rank_at(self, address: Size) -> u32 {
  claim result == @rank(address)

  @pages[address / page_words].rank
}

// This is 0 if the object is there. It's a number so that a caller can add a test of its own, and
// still take only one branch.
pub inline fn Space.mismatch(self, address: Size, stamp: Stamp, tag: Tag) -> u32 {
  claim if words.is_stamp(stamp) {
    (result == 0) == (@word(address) == :stamp(stamp) and @tag(address) == tag)
  }

  (u32(@words.stamp_at(address)) ^ u32(stamp)) | (u32(@tag_at(address)) ^ u32(tag))
}

// This visits every page, but only if a type that was already there has a new rank.
pub fn Space.set_ranks(edit self, take ranks: List<u32>) {
  proved require @is_settled() and ranks.size >= @ranks.size
  claim @is_settled() and @ranks == ranks and @has_objects_of(old self)
  claim every at: Int {
    @home(at) == (old self).home(at) and @tag(at) == (old self).tag(at)
  }

  claim every pool: Pool { pool.is_sound(self) or not pool.is_sound(old self) }

  proof slots_are_apart(self)
  if ranks.size >= max_types { @clear_free_pages() }
  @rank_pages(ranks)
}

fn Space.clear_free_pages(edit self) {
  proved require @is_settled()
  claim every at: Int {
    if @is_used(at) { @word(at) == (old self).word(at) } else { @word(at) is :value(_) }
  }

  proof unfold are_sound_pages(@pages, @free_pages, @ranks)
  for page in 0..@pages.size {
    invariant every at: Int {
      is_cleared = 0 <= at < page * page_words and not @is_used(at)
      @word(at) == if is_cleared { :value(0) } else { (old self).word(at) }
    }

    prove every at in page * page_words..(page + 1) * page_words { @home(at) == @pages[page].home }
    if page == 0 or @free_pages.has(page) {
      @words.clear(page * page_words, (page + 1) * page_words)
    }
  }
}

fn Space.rank_pages(edit self, take ranks: List<u32>) {
  proved require are_sound_pages(@pages, @free_pages, @ranks) and ranks.size >= @ranks.size
  claim are_sound_pages(@pages, @free_pages, @ranks) and @ranks == ranks
  claim every at: Int {
    @home(at) == (old self).home(at) and @tag(at) == (old self).tag(at)
  }

  if not ranks.starts_with(@ranks) {
    for edit page in @pages {
      if ranks.get(Int(type_in(page.tag))) is some(rank) { page.rank = rank }
    }
  }

  @ranks = ranks
  prove every at: Int {
    @home(at) == (old self).home(at) and @tag(at) == (old self).tag(at)
  }
}

// Writes one of an object's words, other than its stamp.
pub inline fn Space.store(edit self, object: ProofOnly<Size>, at: Int, value: Int) {
  proved require @is_settled() and @is_object(object) and object < at < object + @slot_words(object)
  claim @is_settled() and @has_stored(old self, at, value)
  claim every address: Int { @is_object(address) == (old self).is_object(address) }
  claim every address: Int {
    address == object or not @is_object(address) or (old self).has_same_object(self, address)
  }

  claim every pool: Pool { pool.is_spared(old self, self) }

  proof {
    slots_are_apart(self)
    objects_are_apart(self)
  }

  prove every pool: Pool {
    if pool.is_sound(self) { not pool.cursor <= at < pool.run_end }
  }

  @words.set(at, value)
}

pub inline fn Space.prefetch(self, address: Size) {
  @words.prefetch(address)
  @pages.prefetch(address / page_words)
}

pub inline fn Space.is_marked(self, address: Int) -> Bool {
  claim result == @has_mark(address)

  @starts.is_set(address)
}

pub inline fn Space.mark(edit self, address: Int) {
  claim every at: Int { @has_mark(at) == (at == address or (old self).has_mark(at)) }

  @starts.set(address)
}

// Clears all but the marked slots. If those are few, it's quicker than a visit to each slot.
fn Space.clear_gaps(edit self, from: Size, end: Size, slot_words: Size) {
  proved require @is_sound() and @is_span(from, end, slot_words)
  claim @has_swept(old self, from, end)

  proof span_is_whole(self, from)

  var address = from
  while address < end {
    invariant address >= from and @has_swept(old self, from, min(address, end))
    invariant @home(from).is_edge(address) or address >= end

    marked = @starts.next_set(address, end)
    proof next_edge(@home(from), marked)
    @words.clear(address, marked)
    address = marked + slot_words
  }
}

fn Space.clear_stamps(edit self, from: Size, end: Size, slot_words: Size) {
  proved require @is_sound() and @is_span(from, end, slot_words)
  claim @has_swept(old self, from, end)

  proof span_is_whole(self, from)

  var address = from
  while address < end {
    invariant @home(from).is_edge(address) and @has_swept(old self, from, min(address, end))

    @words.clear_unless(address, @is_marked(address))
    address += slot_words
  }
}

// Frees a span's unmarked objects, and gives it back if that leaves none. Returns how many are
// left. It only visits the slots if some died and others didn't, to erase the stamps of the dead.
fn Space.sweep_span(edit self, span: Span, page_count: Size, slot_words: Size) -> Size {
  spec to = span.address + page_count * page_words
  proved require @is_collecting() and @is_span(span.address, to, slot_words)
  proved require span.object_count == @starts_before.count(span.address, to)
  claim @is_collecting() and @is_part_of(old self)
  claim every at: Int { span.address <= at < to or @is_same_at(old self, at) }
  claim every at in span.address..to {
    if result == 0 {
      not @is_used(at)
    } else {
      @home(at) == (old self).home(at)
        and @tag(at) == (old self).tag(at)
        and @is_object(at) == @has_mark(at)
    }
  }

  end = span.address + page_count * page_words
  count = @starts.count_range(span.address, end)
  proof span_is_whole(self, span.address)

  // The count alone shows that none survived, or that all did.
  proof {
    none_are_set(@starts, span.address, end)
    all_are_set(@starts, @starts_before, span.address, end)
  }

  if count == 0 {
    @give_back(span.address, page_count)
  } else if count < span.object_count / 4 {
    @clear_gaps(span.address, end, slot_words)
  } else if count < span.object_count {
    @clear_stamps(span.address, end, slot_words)
  }

  count
}

// Finds the lowest run of free pages that's long enough, or else that reaches the space's end.
fn Space.find_pages(self, count: Size) -> Size {
  claim result == @pages.size or @free_pages.has(result)
  claim every page in result..result + count { @free_pages.has(page) or page >= @pages.size }

  var first = @search_starts.get(count) else 0
  loop {
    first = @free_pages.first_from(first) else @pages.size
    var end = first
    while end < first + count and @free_pages.has(end) { end += 1 }
    if end == first + count or end == @pages.size { return first }
    first = end
  }
}

// Returns the address of a new span, which is all zeros. That takes in the end that no slot fits
// in, where an old stamp could be left too.
fn Space.take_pages(edit self, count: Size, tag: Tag, slot_words: ProofOnly<Int>) -> Size {
  proved require @is_settled() and count > 0 and slot_words > 0
  claim @is_settled() and result % page_words == 0
  claim every at: Int {
    end = result + count * page_words
    if result <= at < end {
      not (old self).is_used(at)
        and @home(at) == Home { first: result, end, slot_words }
        and @tag(at) == tag
        and @word(at) == :value(0)
    } else {
      @is_same_at(old self, at)
    }
  }

  first = @find_pages(count)
  for page in first..first + count {
    invariant every other: Int {
      @free_pages.has(other) == ((old @free_pages).has(other) and not first <= other < page)
    }

    @free_pages.remove(page)
  }

  @search_starts[count] = first + count
  (address, end) = (first * page_words, (first + count) * page_words)
  spec home = Home { first: address, end, slot_words }
  owner = Page { tag, rank: @ranks[Int(type_in(tag))], home: proof_only(home) }
  @words.grow_to(end)
  @words.clear(address, end)
  @starts.grow_to(end)
  @pages.grow_to(first + count, owner)
  @pages[first..first + count].fill(owner)

  prove every at in address..end { page_at(old @pages, at).home.slot_words <= 0 }
  prove every at: Int {
    identical(
      page_at(@pages, at),
      if address <= at < end { owner } else { page_at(old @pages, at) },
    )
  }

  prove are_sound_pages(@pages, @free_pages, @ranks)

  address
}

// The stamps can stay in a free page, since its tag no longer matches. But the last type of the
// last era has the free pages' tag, so they're erased in a heap that has that type.
fn Space.give_back(edit self, address: Size, count: Size) {
  spec end = address + count * page_words
  proved require @is_sound() and @is_span(address, end, @slot_words(address))
  proved require every at in address..end { not @has_mark(at) }
  claim @is_sound()
  claim every at: Int {
    if address <= at < end { not @is_used(at) } else { @is_same_at(old self, at) }
  }

  first = address / page_words
  if @ranks.size >= max_types { @words.clear(address, address + count * page_words) }
  @pages[first..first + count].fill(free_page())
  @words.drop_rows(first, first + count)
  for page in first..first + count {
    invariant every other: Int {
      @free_pages.has(other) == ((old @free_pages).has(other) or first <= other < page)
    }

    @free_pages.add(page)
  }

  @search_starts.clear()

  prove every at: Int {
    identical(
      page_at(@pages, at),
      if address <= at < end { free_page() } else { page_at(old @pages, at) },
    )
  }

  prove are_sound_pages(@pages, @free_pages, @ranks)
}

// `object_count` is only up to date as a collection of the pool begins and ends.
pub data Span { address: Size, object_count: Size = 0 }

// Slots of one type and size. Allocation goes through the spans in order, a run of free slots at a
// time.
pub type Pool {
  pub readonly id: TypeId,
  pub readonly slot_words: Size,
  pub readonly object_count: Size = 0,
  span_pages: Size,
  pub readonly spans: List<Span> = [],
  next_span: Size = 0,
  // The slots from `cursor` to `run_end` are free and zeroed, and the span's last ends at
  // `slots_end`.
  cursor: Size = 0,
  run_end: Size = 0,
  slots_end: Size = 0,
}
  claim 0 < @slot_words <= @span_pages * page_words

// A span is the fewest pages that leave at most an eighth unused.
pub fn Pool.new(id: TypeId, slot_words: Size) -> Pool {
  require slot_words > 0
  claim result.slot_words == slot_words and result.id == id
  claim result.spans.is_empty() and (result.cursor, result.run_end, result.slots_end) == (0, 0, 0)

  var span_pages = slot_words.ceil_div(page_words)
  while span_pages * page_words % slot_words > span_pages * page_words / 8 { span_pages += 1 }
  Pool { id, slot_words, span_pages }
}

pub fn Pool.span_words(self) -> Size { @span_pages * page_words }

// Returns the address of a slot that has the current stamp, and then zeros.
pub inline fn Pool.allocate(edit self, edit space: Space) -> Size {
  proved require space.is_settled() and @is_sound(space)
  claim space.is_settled() and @is_sound(space) and @spares_others(old space, space)
  claim space.adds_object(old space, result, @id) and space.slot_words(result) == @slot_words

  if @cursor == @run_end { @open_next_run(edit space) }
  @take_slot(edit space)
}

inline fn Pool.take_slot(edit self, edit space: Space) -> Size {
  proved require space.is_settled() and @is_sound(space) and @has_run(space)
  claim space.is_settled() and @is_sound(space) and @spares_others(old space, space)
  claim space.adds_object(old space, result, @id) and space.slot_words(result) == @slot_words

  proof {
    slots_are_apart(space)
    next_edge(space.home(@cursor), @cursor)
    span_is_whole(space, @cursor)
  }

  address = @cursor
  @cursor += @slot_words
  @object_count += 1
  space.allocated_words += @slot_words
  space.mark(address)
  space.words.set_stamp(address, space.stamp)
  address
}

fn Pool.open_next_run(edit self, edit space: Space) {
  proved require space.is_settled() and @is_sound(space)
  claim space.is_settled() and @is_sound(space) and @has_run(space)
  claim @spares_others(old space, space) and space.has_objects_of(old space)

  tag = space.tag_for(@id)
  loop {
    invariant @has_cursor(space)

    while @cursor < @slots_end and space.is_marked(@cursor) {
      invariant @has_cursor(space)

      proof span_is_whole(space, @cursor)

      @cursor += @slot_words
    }

    if @cursor < @slots_end or @next_span == @spans.size { break }
    address = @spans[@next_span].address
    @next_span += 1
    if space.tag_at(address) == tag {  // Otherwise it's from an earlier era.
      proof outer_edges(space.home(address))
      @enter_span(address)
    }
  }

  if @cursor < @slots_end { @clear_run(edit space) } else { @add_span(edit space) }
}

fn Pool.enter_span(edit self, address: Size) {
  (@cursor, @slots_end) = (address, address + @span_words().round_down(@slot_words))
}

fn Pool.clear_run(edit self, edit space: Space) {
  proved require space.is_settled() and @has_spans(space) and @has_cursor(space)
  proved require @cursor < @slots_end and not space.has_mark(@cursor)
  claim space.is_settled() and @is_sound(space) and @has_run(space)
  claim @spares_others(old space, space) and space.has_objects_of(old space)

  @run_end = space.starts.next_set(@cursor, @slots_end)
  proof span_is_whole(space, @cursor)

  space.words.clear(@cursor, @run_end)
}

fn Pool.add_span(edit self, edit space: Space) {
  proved require space.is_settled() and @has_spans(space)
  claim space.is_settled() and @is_sound(space) and @has_run(space)
  claim @spares_others(old space, space) and space.has_objects_of(old space)

  proof slots_are_apart(space)
  address = space.take_pages(@span_pages, space.tag_for(@id), proof_only(@slot_words))
  @spans.push(Span { address })
  @next_span += 1
  @enter_span(address)
  @run_end = @slots_end
}

// Makes allocation begin again at the first span.
pub fn Pool.restart(edit self) {
  claim every space: Space { @is_sound(space) == (old self).has_spans(space) }

  (@next_span, @cursor, @run_end, @slots_end) = (0, 0, 0, 0)
}

// Begins a collection of this pool. Whatever isn't marked again before `sweep` is freed.
pub fn Pool.unmark(edit self, edit space: Space) {
  proved require space.is_sound() and @has_spans(space)
  proved require every at: Int {
    not @covers(space, at) or space.has_mark(at) == space.had_mark(at)
  }

  claim space.is_sound() and @has_spans(space) and @is_counted(space)
  claim every at: Int {
    space.has_mark(at) == ((old space).has_mark(at) and not @covers(space, at))
  }

  proof spans_cover_pool(self, space)
  span_words = @span_words()
  for done, edit span in @spans {
    invariant every at: Int {
      is_done = any index in 0..done { (old self).is_in_span(index, at) }
      space.has_mark(at) == ((old space).has_mark(at) and not is_done)
    }

    end = span.address + span_words
    proof all_are_set(space.starts_before, space.starts, span.address, end)
    span.object_count = space.starts.count_range(span.address, end)
    space.starts.clear_range(span.address, end)
  }
}

// Frees what isn't marked, counts the survivors and gives back the empty spans.
pub fn Pool.sweep(edit self, edit space: Space) {
  proved require space.is_collecting() and @has_spans(space) and @is_counted(space)
  claim space.is_collecting() and @is_sound(space) and @spares_others(old space, space)
  claim space.is_part_of(old space)
  claim every at: Int {
    not @covers(space, at) or space.is_object(at) == space.has_mark(at)
  }

  @sweep_spans(edit space)
  @spans.retain(span => span.object_count > 0)
  @object_count = @spans.sum(span => span.object_count)
  proof spans_cover_pool(old self, old space)
  prove @has_spans(space)
  @restart()
}

fn Pool.sweep_spans(edit self, edit space: Space) {
  proved require space.is_collecting() and @has_spans(space) and @is_counted(space)
  claim space.is_collecting() and space.is_part_of(old space)
  claim @has_swept(old self, old space, space, @spans.size)

  proof spans_cover_pool(self, space)
  for done, edit span in @spans {
    invariant @has_swept(old self, old space, space, done)

    span.object_count = space.sweep_span(span, @span_pages, @slot_words)
  }
}

// Objects with items share a few slot sizes: each size up to 8 words, and then four to each
// doubling. This numbers the smallest that fits.
pub fn size_class(words: Size) -> Size {
  require words > 0

  // The slot fits the object, wastes under a quarter, and is the smallest that fits.
  claim words <= words_in_class(result)
  claim 4 * words_in_class(result) < 5 * words
  claim result == 0 or words_in_class(result - 1) < words

  if words <= 8 { return words - 1 }
  shift = u64(words - 1).bit_width() - 3
  4 * shift + ((words - 1) >> shift)
}

pub fn class_words(class: Size) -> Size {
  claim result == words_in_class(class)

  if class < 8 { class + 1 } else { (class % 4 + 5) << (class / 4 - 1) }
}
