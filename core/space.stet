// The heap's memory: a list of words in pages, which pools take in spans and cut into equal slots.
//
// One bitmap says both where objects are and which ones a trace has reached. A collection clears
// the bits of the chosen pools, and the trace sets some of them again. Every other object then
// looks as if it had been reached already, so the trace stops there without asking whose it is.
//
// Each collection begins a new epoch, and so does going back to a saved state. A slot is only
// reused in a later epoch. An object is known by its address, the stamp in its first word and its
// page's tag, which has its type. The epoch that it was made in is split: the low bits are the
// stamp, and the rest, the era, are in the tag. So no two objects ever have all three the same.

part pool, saved_space, specs/space, proofs/slots

import ./bitmap { Bitmap, SavedBitmap, all_are_set, none_are_set }
import ./free_pages { FreePages }
import ./schema { TypeIndex, max_types, type_bits }
import ./sparse { PageRun }
import ./words { SavedWords, Stamp, Word, Words, page_words, stamp_count }

pub type Tag = distinct u32

// A tag has room for this many eras.
const era_count = 1 << (32 - type_bits)

pub const last_epoch = era_count * stamp_count - 1

const free_tag = Tag(u32.max_value())

pub inline fn type_in(tag: Tag) -> TypeIndex { TypeIndex(u32(tag) & ((1 << type_bits) - 1)) }

// The epoch that an object was made in. No two objects ever have the same address and birth,
// whatever their types.
pub inline fn birth(stamp: Stamp, tag: Tag) -> Size {
  claim result == birth_of(stamp, tag)

  Int(u32(tag) >> type_bits) * stamp_count + Int(u32(stamp)) - Int(u32(words.stamp(0)))
}

// No object has this address, but its bit is set, so a trace needs no test for an empty pointer.
pub const null = 0

// A page has its type's rank too, which saves each subtype test a lookup.
data Page { tag: Tag, rank: u32, home: ProofOnly<Home> }

// No family has this rank.
pub const free_rank = u32.max_value()

fn free_page() -> Page {
  Page { tag: free_tag, rank: free_rank, home: proof_only(Home {}) }
}

// The plain values, which a save copies and a test compares all at once. The pages aren't here,
// since each has a part that only proofs can read, and so has no ==.
pub type SpaceLedger {
  free_pages: FreePages = FreePages.new(),
  // There's one for each type.
  pub readonly ranks: List<u32> = [],
  pub readonly epoch: Size = 0,
  // These are for new objects. The era is in its place in a tag.
  pub readonly stamp: Stamp = words.stamp(0),
  era: u32 = 0,
  // The size of every slot that has ever been handed out. This is the collector's clock.
  pub readonly allocated_words: Size = 0,
}

pub type Space {
  pub words: Words,
  pages: List<Page> = [free_page()],
  // This has a bit for each word, which is set where an object starts.
  starts: Bitmap = Bitmap.new(),
  // What that was as this epoch began.
  starts_before: ProofOnly<Bitmap> = proof_only(Bitmap.new()),
  pub readonly ledger: SpaceLedger = SpaceLedger {},
} where words.count() == pages.size * page_words
  claim @ledger.epoch <= last_epoch
  claim u32(@ledger.stamp) == u32(words.stamp(0)) + @ledger.epoch % stamp_count
  claim @ledger.era == (@ledger.epoch / stamp_count) << type_bits

pub fn Space.new() -> Space {
  claim result.is_settled() and result.ledger.ranks.is_empty()
  claim every at: Int { not result.is_used(at) }

  var first_page = Words.new()
  first_page.grow_to(page_words)
  var space = Space { words: first_page }
  space.starts.grow_to(page_words)
  space.mark(null)
  space
}

// Begins the first epoch that's later than both this space's own and `used`. If that begins an era,
// it returns true, and every pool has to be restarted before it allocates again.
pub fn Space.begin_epoch_after(edit self, used: Size) -> Bool {
  // A stamp and an era are never used again, so no new object can be taken for a freed one.
  claim @birth() == max((old self).birth(), used) + 1
  claim @ledger.epoch == max(old @ledger.epoch, used) + 1
  claim if (old self).is_settled() { @is_settled() and @is_collecting() }
  claim every at: Int { @had_mark(at) == @has_mark(at) }
  claim every pool: Pool { result or pool.is_sound(self) == pool.is_sound(old self) }

  next = max(@ledger.epoch, used) + 1
  if next > last_epoch {
    panic("a heap can be collected or restored 2^39 - 1 times at most")
  }

  last_era = @ledger.era
  @ledger.epoch = next
  @starts_before = proof_only(@starts)
  @ledger.stamp = words.stamp(@ledger.epoch % stamp_count)
  @ledger.era = u32((@ledger.epoch / stamp_count) << type_bits)
  @ledger.era != last_era
}

// The tag that a new object of this type gets.
pub inline fn Space.tag_for(self, index: TypeIndex) -> Tag {
  claim if Int(index) < max_types {
    type_in(result) == index and birth_of(@ledger.stamp, result) == @ledger.epoch
  }

  Tag(@ledger.era | u32(index))
}

pub inline fn Space.tag_at(self, address: Size) -> Tag {
  claim result == @tag(address)

  @pages[address / page_words].tag
}

pub inline fn Space.rank_at(self, address: Size) -> u32 {
  claim result == @rank(address)

  @pages[address / page_words].rank
}

// This is 0 if the object is there. It's a number so that a caller can add a test of its own, and
// still take only one branch.
pub inline fn Space.mismatch(self, address: Size, stamp: Stamp, tag: Tag) -> u32 {
  claim if words.is_stamp(stamp) and @word(null) is :value(_) {
    (result == 0) == (@word(address) == :stamp(stamp) and @tag(address) == tag)
  }

  // No object is past the end, and none is at `null`. Looking there instead saves a branch.
  at = if address < @words.count() { address } else { null }
  (u32(@words.stamp_at(at)) ^ u32(stamp)) | (u32(@tag_at(at)) ^ u32(tag))
}

// This visits every page, but only if a type that was already there has a new rank.
pub fn Space.set_ranks(edit self, take ranks: List<u32>) {
  proved require @is_settled() and ranks.size >= @ledger.ranks.size
  claim @is_settled() and @ledger.ranks == ranks and @has_objects_of(old self)
  claim every at: Int {
    @home(at) == (old self).home(at) and @tag(at) == (old self).tag(at)
  }

  claim every pool: Pool { pool.is_sound(self) or not pool.is_sound(old self) }

  if ranks.size >= max_types { @clear_free_pages() }
  @rank_pages(ranks)
}

fn Space.clear_free_pages(edit self) {
  proved require @is_settled()
  claim every at: Int {
    if @is_used(at) { @word(at) == (old self).word(at) } else { @word(at) is :value(_) }
  }

  proof unfold are_sound_pages(@pages, @ledger.free_pages, @ledger.ranks)
  for page in 0..@pages.size {
    invariant every at: Int {
      is_cleared = 0 <= at < page * page_words and not @is_used(at)
      @word(at) == if is_cleared { :value(0) } else { (old self).word(at) }
    }

    prove every at in page * page_words..(page + 1) * page_words { @home(at) == @pages[page].home }
    if page == 0 or @ledger.free_pages.is_free(page) {
      @words.clear(page * page_words, (page + 1) * page_words)
    }
  }
}

fn Space.rank_pages(edit self, take ranks: List<u32>) {
  proved require are_sound_pages(@pages, @ledger.free_pages, @ledger.ranks)
    and ranks.size >= @ledger.ranks.size
  claim are_sound_pages(@pages, @ledger.free_pages, @ledger.ranks) and @ledger.ranks == ranks
  claim every at: Int {
    @home(at) == (old self).home(at) and @tag(at) == (old self).tag(at)
  }

  if not ranks.starts_with(@ledger.ranks) {
    for edit page in @pages {
      if ranks.get(Int(type_in(page.tag))) is some(rank) { page.rank = rank }
    }
  }

  @ledger.ranks = ranks
  prove every at: Int {
    @home(at) == (old self).home(at) and @tag(at) == (old self).tag(at)
  }
}

// Writes one of an object's words, other than its stamp.
pub inline fn Space.store(edit self, object: ProofOnly<Size>, at: Int, value: Int) {
  proved require @is_settled() and @is_object(object) and object < at < object + @slot_words(object)
  claim @is_settled() and @has_stored(old self, at, value)
  claim every address: Int { @is_object(address) == (old self).is_object(address) }
  claim every address: Int {
    address == object or not @is_object(address) or (old self).has_same_object(self, address)
  }

  claim every pool: Pool { pool.is_spared(old self, self) }

  // The word is inside an object, so it isn't in any pool's run of zeroed slots.
  proof {
    slots_are_apart(self)
    objects_are_apart(self)
    prove every pool: Pool {
      if pool.is_sound(self) { not pool.cursor <= at < pool.run_end }
    }
  }

  @words.set(at, value)
}

pub inline fn Space.prefetch(self, address: Size) {
  @words.prefetch(address)
  @pages.prefetch(address / page_words)
}

pub inline fn Space.is_marked(self, address: Int) -> Bool {
  claim result == @has_mark(address)

  @starts.is_set(address)
}

pub inline fn Space.mark(edit self, address: Int) {
  claim every at: Int { @has_mark(at) == (at == address or (old self).has_mark(at)) }

  @starts.set(address)
}

// Clears all but the marked slots. If those are few, it's quicker than a visit to each slot.
fn Space.clear_gaps(edit self, from: Size, end: Size, slot_words: Size) {
  proved require @is_sound() and @is_span(from, end, slot_words)
  claim @has_swept(old self, from, end)

  var address = from
  while address < end {
    invariant address >= from and @has_swept(old self, from, min(address, end))
    invariant @home(from).is_edge(address) or address >= end

    marked = @starts.next_set(address, end)
    proof next_edge(@home(from), marked)
    @words.clear(address, marked)
    address = marked + slot_words
  }
}

fn Space.clear_stamps(edit self, from: Size, end: Size, slot_words: Size) {
  proved require @is_sound() and @is_span(from, end, slot_words)
  claim @has_swept(old self, from, end)

  var address = from
  while address < end {
    invariant @home(from).is_edge(address) and @has_swept(old self, from, min(address, end))

    @words.clear_unless(address, @is_marked(address))
    address += slot_words
  }
}

// Frees a span's unmarked objects, and gives it back if that leaves none. Returns how many are
// left. It only visits the slots if some died and others didn't, to erase the stamps of the dead.
fn Space.sweep_span(edit self, span: Span, page_count: Size, slot_words: Size) -> Size {
  spec to = span.address + page_count * page_words
  proved require @is_collecting() and @is_span(span.address, to, slot_words)
  proved require span.object_count == @starts_before.count(span.address, to)
  claim @is_collecting() and @is_part_of(old self)
  claim every at: Int { span.address <= at < to or @is_same_at(old self, at) }
  claim every at in span.address..to {
    if result == 0 {
      not @is_used(at)
    } else {
      @home(at) == (old self).home(at)
        and @tag(at) == (old self).tag(at)
        and @is_object(at) == @has_mark(at)
    }
  }

  end = span.address + page_count * page_words
  count = @starts.count_range(span.address, end)
  proof span_is_whole(self, span.address)

  // The count alone shows that none survived, or that all did.
  proof {
    none_are_set(@starts, span.address, end)
    all_are_set(@starts, @starts_before, span.address, end)
  }

  if count == 0 {
    @give_back(span.address, page_count)
  } else if count < span.object_count / 4 {
    @clear_gaps(span.address, end, slot_words)
  } else if count < span.object_count {
    @clear_stamps(span.address, end, slot_words)
  }

  count
}

// Returns the address of a new span, which is all zeros. That takes in the end that no slot fits
// in, where an old stamp could be left too.
fn Space.take_pages(edit self, count: Size, tag: Tag, slot_words: ProofOnly<Int>) -> Size {
  proved require @is_settled() and count > 0 and slot_words > 0
  claim @is_settled() and result % page_words == 0
  claim every at: Int {
    end = result + count * page_words
    if result <= at < end {
      not (old self).is_used(at)
        and @home(at) == Home { first: result, end, slot_words }
        and @tag(at) == tag
        and @word(at) == :value(0)
    } else {
      @is_same_at(old self, at)
    }
  }

  first = @ledger.free_pages.find(count, @pages.size)
  @ledger.free_pages.remove(first, first + count)
  (address, end) = (first * page_words, (first + count) * page_words)
  spec home = Home { first: address, end, slot_words }
  owner = Page { tag, rank: @ledger.ranks[Int(type_in(tag))], home: proof_only(home) }
  @words.grow_to(end)
  @words.clear(address, end)
  @starts.grow_to(end)
  @pages.grow_to(first + count, owner)
  @pages[first..first + count].fill(owner)

  prove every at in address..end { page_at(old @pages, at).home.slot_words <= 0 }
  prove every at: Int {
    identical(
      page_at(@pages, at),
      if address <= at < end { owner } else { page_at(old @pages, at) },
    )
  }

  prove are_sound_pages(@pages, @ledger.free_pages, @ledger.ranks)

  address
}

// The stamps can stay in a free page, since its tag no longer matches. But the last type of the
// last era has the free pages' tag, so they're erased in a heap that has that type.
fn Space.give_back(edit self, address: Size, count: Size) {
  spec end = address + count * page_words
  proved require @is_sound() and @is_span(address, end, @slot_words(address))
  proved require every at in address..end { not @has_mark(at) }
  claim @is_sound()
  claim every at: Int {
    if address <= at < end { not @is_used(at) } else { @is_same_at(old self, at) }
  }

  first = address / page_words
  if @ledger.ranks.size >= max_types { @words.clear(address, address + count * page_words) }
  @pages[first..first + count].fill(free_page())
  @words.drop_rows(first, first + count)
  @ledger.free_pages.add(first, first + count)

  prove every at: Int {
    identical(
      page_at(@pages, at),
      if address <= at < end { free_page() } else { page_at(old @pages, at) },
    )
  }
}
