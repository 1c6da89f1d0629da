// The heap's memory: a list of words in pages, which pools take in spans and cut into equal slots.
//
// One bitmap says both where objects are and which ones a trace has reached. A collection clears
// the bits of the chosen pools, and the trace sets some of them again. Every other object then
// looks as if it had been reached already, so the trace stops there without asking whose it is.
import bitset { BitSet }

// A page's bits fill one cache line.
pub const page_words = 512

// No object has this address, but its bit is set, so a trace needs no test for an empty pointer.
pub const null = 0

pub type Space {
  pub words: List<Int>,
  // The size of every slot that has ever been handed out. This is the collector's clock.
  pub readonly allocated_words: Size = 0,
  // This has a bit for each word, which is set where an object starts.
  starts: List<u64>,
  free_pages: BitSet = BitSet.new(),
  // For each number of pages, no free run of that many starts before this page.
  search_starts: Map<Size, Size> = Map(),
}

pub fn Space.new() -> Space {
  var space = Space { words: List.filled(page_words, 0), starts: List.filled(page_words / 64, 0) }
  space.mark(null)
  space
}

pub inline fn Space.is_marked(self, address: Int) -> Bool {
  ((@starts[address >> 6] >> (address & 63)) & 1) == 1
}

pub inline fn Space.mark(edit self, address: Int) {
  @starts[address >> 6] |= u64(1) << (address & 63)
}

// Returns the first marked address from `from` on, or `end` if none comes before that.
fn Space.next_marked(self, from: Size, end: Size) -> Size {
  var address = from
  while address < end {
    bits = @starts[address >> 6] >> (address & 63)
    if bits != 0 { return min(address + bits.trailing_zeros(), end) }
    address = (address | 63) + 1
  }

  end
}

// Takes the lowest run of free pages that's long enough, or grows the space. Returns its address.
fn Space.take_pages(edit self, count: Size) -> Size {
  page_count = @words.size / page_words
  var first = @search_starts.get(count) else 0
  loop {
    first = @free_pages.first_from(first) else page_count
    var end = first
    while end < first + count and @free_pages.has(end) { end += 1 }
    if end == first + count or end == page_count { break }
    first = end
  }

  for page in first..first + count { @free_pages.remove(page) }
  @search_starts[count] = first + count
  @words.grow_to((first + count) * page_words, 0)
  @starts.grow_to(@words.size / 64, 0)
  first * page_words
}

fn Space.give_back(edit self, address: Size, count: Size) {
  _ = @free_pages.add_range(address / page_words, address / page_words + count)
  @search_starts.clear()
}

// Slots of one size. Allocation goes through the spans in order, a run of free slots at a time.
pub type Pool {
  pub readonly slot_words: Size,
  pub readonly object_count: Size = 0,
  span_pages: Size,
  // The address of each span.
  pub readonly spans: List<Size> = [],
  next_span: Size = 0,
  // The slots from `cursor` to `run_end` are free and zeroed, and the span's last ends at
  // `slots_end`.
  cursor: Size = 0,
  run_end: Size = 0,
  slots_end: Size = 0,
}

// A span is the fewest pages that leave at most an eighth unused.
pub fn Pool.new(slot_words: Size) -> Pool {
  require slot_words > 0

  var span_pages = slot_words.ceil_div(page_words)
  while span_pages * page_words % slot_words > span_pages * page_words / 8 { span_pages += 1 }
  Pool { slot_words, span_pages }
}

pub fn Pool.span_words(self) -> Size { @span_pages * page_words }

// Returns the address of a slot that's full of zeros.
pub inline fn Pool.allocate(edit self, edit space: Space) -> Size {
  if @cursor == @run_end { @open_next_run(edit space) }
  address = @cursor
  @cursor += @slot_words
  @object_count += 1
  space.allocated_words += @slot_words
  space.mark(address)
  address
}

fn Pool.open_next_run(edit self, edit space: Space) {
  loop {
    while @cursor < @slots_end and space.is_marked(@cursor) { @cursor += @slot_words }
    if @cursor < @slots_end { break }

    if @next_span == @spans.size { @spans.push(space.take_pages(@span_pages)) }
    @cursor = @spans[@next_span]
    @slots_end = @cursor + @span_words().round_down(@slot_words)
    @next_span += 1
  }

  @run_end = space.next_marked(@cursor, @slots_end)
  space.words[@cursor..@run_end].fill(0)
}

// Begins a collection of this pool. Whatever isn't marked again before `sweep` is freed.
pub fn Pool.unmark(self, edit space: Space) {
  for span in @spans { space.starts[span / 64..(span + @span_words()) / 64].fill(0) }
}

// Counts the survivors and gives back the empty spans. It only reads the bitmap, and no object.
pub fn Pool.sweep(edit self, edit space: Space) {
  var survivors = 0
  span_words = @span_words()
  @spans.retain(span => {
    marks = space.starts[span / 64..(span + span_words) / 64]
    count = marks.sum(bits => bits.count_ones())
    if count == 0 { space.give_back(span, @span_pages) }
    survivors += count
    count > 0
  })

  @object_count = survivors
  (@next_span, @cursor, @run_end, @slots_end) = (0, 0, 0, 0)
}

// Objects with items share a few slot sizes: each size up to 8 words, and then four to each
// doubling. This numbers the smallest that fits.
pub fn size_class(words: Size) -> Size {
  require words > 0

  if words <= 8 { return words - 1 }
  shift = u64(words - 1).bit_width() - 3
  4 * shift + ((words - 1) >> shift)
}

pub fn class_words(class: Size) -> Size {
  if class < 8 { class + 1 } else { (class % 4 + 5) << (class / 4 - 1) }
}
