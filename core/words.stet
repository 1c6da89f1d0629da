// A list of 64-bit words that keeps most of them in 32 bits. Using the heap is mostly waiting for
// memory, so this makes it faster as well as smaller.
//
// Each word has a cell, which holds one of three things:
// - A narrow value, which is one from about -2^30 to 2^30, as itself.
// - A marker, with the low 24 bits of any other value. The other five bytes are in the page's row,
//   which is made when the page first needs it.
// - An object's stamp. No value's cell looks like one, so data can't pass for an object.
import ./sparse { PageRun, Sparse }

// A page's bits fill one cache line.
pub const page_words = 512

const marker_bits = 24
const first_marker = -(1 << 30)
const first_narrow = first_marker + (1 << marker_bits)
const narrow_end = 1 << 30
const row_stride = 5

// The stamps are the half of the cells' range that's left.
pub const stamp_count = 1 << 31

type WideSize = Size where it > 0

pub type Stamp = distinct u32

pub spec fn is_stamp(cell: Stamp) -> Bool { narrow_end <= u32(cell) < narrow_end + stamp_count }

pub fn stamp(number: Size) -> Stamp {
  require number < stamp_count
  claim is_stamp(result) and u32(result) == narrow_end + number

  Stamp(narrow_end + number)
}

pub type Words { cells: List<i32> = [], rows: List<List<u8>> = [] }

// The claims speak of what a word holds, however it's stored.
pub spec type Word = value(Int) | stamp(Stamp)

pub spec fn Words.word(self, at: Int) -> Word {
  opaque

  claim if result is :value(value) { Int.min_value() <= value <= Int.max_value() }

  cell = @cells.get(at) else 0
  if not first_marker <= cell < narrow_end { return :stamp(Stamp(u32.wrap(cell))) }
  :value(if cell >= first_narrow { cell } else { wide_value(@rows, at, cell) })
}

spec fn wide_value(rows: [List<u8>], at: Int, marker: Int) -> Int {
  high_part(rows, at) * (1 << marker_bits) + marker - first_marker
}

// The signed number in a word's five bytes of its row.
spec fn high_part(rows: [List<u8>], at: Int) -> Int {
  page = at / page_words
  start = at % page_words * row_stride
  if at < 0 or page >= rows.size or start + row_stride > rows[page].size { return 0 }
  i32.wrap(rows[page].load_le32(start + 1)) * 256 + rows[page][start]
}

pub fn Words.new() -> Words { Words {} }

pub inline fn Words.count(self) -> Size { @cells.size }

pub fn Words.stored_bytes(self) -> Size { 4 * @cells.size + @rows.sum(row => row.size) }

pub spec fn Words.has_sizes_of(self, other: Words) -> Bool {
  @cells.size == other.cells.size and @rows == other.rows
}

// A free page's row is empty already.
pub type SavedWords {
  cells: Sparse<i32>,
  rows: List<List<u8>>,
  pub readonly original: ProofOnly<Words>,
}
  claim @cells.original == @original.cells and @rows == @original.rows

pub spec fn SavedWords.keeps(self, at: Int) -> Bool { @cells.keeps(at) }

pub fn Words.save(self, runs: [PageRun]) -> SavedWords {
  claim identical(result.original, self)
  claim every at in 0..@count() { result.keeps(at) or not sparse.covers(runs, page_words, at) }

  SavedWords { cells: Sparse.of(@cells, runs, page_words), rows: @rows, original: proof_only(self) }
}

pub fn SavedWords.expand(self) -> Words {
  claim result.has_sizes_of(@original)
  claim every at: Int {
    result.word(at) == if @keeps(at) { @original.word(at) } else { :value(0) }
  }

  Words { cells: @cells.expand(0), rows: @rows }
}

pub fn Words.grow_to(edit self, count: Size) {
  claim every at: Int { @word(at) == (old self).word(at) }

  @cells.grow_to(count, 0)
}

pub inline fn Words.prefetch(self, at: Int) { @cells.prefetch(at) }

// Prefetches what this word points at. That does no harm if it isn't a pointer.
pub inline fn Words.prefetch_target(self, at: Int) {
  if at < @cells.size { @cells.prefetch(@cells[at]) }
}

pub inline fn Words.clear(edit self, from: Size, to: Size) {
  claim every at: Int {
    @word(at) == if from <= at < to { :value(0) } else { (old self).word(at) }
  }

  @cells[from..to].fill(0)
}

// This doesn't branch, since a sweep can't predict which objects survive.
pub inline fn Words.clear_unless(edit self, at: Int, is_kept: Bool) {
  claim every other: Int {
    @word(other) == if other == at and not is_kept { :value(0) } else { (old self).word(other) }
  }

  @cells[at] &= -i32(Int(is_kept))
}

// Frees these pages' rows. Their words have to be cleared before they're read again.
pub fn Words.drop_rows(edit self, first_page: Size, end_page: Size) {
  claim every at: Int {
    first_page * page_words <= at < end_page * page_words or @word(at) == (old self).word(at)
  }

  claim every at: Int { @word(at) is :value(_) or @word(at) == (old self).word(at) }

  for page in first_page..min(end_page, @rows.size) { @rows[page] = [] }
}

pub inline fn Words.stamp_at(self, at: Int) -> Stamp {
  // No value can pass for a stamp.
  claim if @word(at) is :stamp(stamp) { result == stamp } else { not is_stamp(result) }

  Stamp(u32.wrap(@cells[at]))
}

pub inline fn Words.set_stamp(edit self, at: Int, stamp: Stamp) {
  claim if is_stamp(stamp) { @word(at) == :stamp(stamp) }
  claim every other: Int { other == at or @word(other) == (old self).word(other) }

  @cells[at] = i32.wrap(u32(stamp))
}

pub inline fn Words.get(self, at: Int) -> Int {
  claim if @word(at) is :value(value) { result == value }

  cell = @cells[at]
  if cell >= first_narrow { cell } else { get_wide(@rows, at, cell) }
}

// Reads a word that can't be negative, such as an address or a length.
pub inline fn Words.get_size(self, at: Int) -> Size {
  claim if @word(at) is :value(value) and value >= 0 { result == value }

  cell = @cells[at]
  if cell >= 0 { Size(cell) } else { get_wide_size(@rows, at, cell) }
}

// Reads an address, which is none if it's 0.
pub inline fn Words.get_pointer(self, at: Int) -> Size? {
  claim if @word(at) is :value(value) and value >= 0 { (result else 0) == value and result != 0 }

  cell = @cells[at]
  if cell > 0 { Size(cell) } else if cell == 0 { none } else { get_wide_size(@rows, at, cell) }
}

// Whether an index is below the length in this word. A marker is negative, so it fails the first
// test.
pub inline fn Words.is_above(self, at: Int, index: Int) -> Bool {
  claim if @word(at) is :value(length) and length >= 0 and index >= 0 { result == (index < length) }

  cell = @cells[at]
  index < cell or is_wide_above(@rows, at, cell, index)
}

pub inline fn Words.set(edit self, at: Int, value: Int) {
  // A word keeps any value, and no other word changes.
  claim @word(at) == :value(value)
  claim every other: Int { other == at or @word(other) == (old self).word(other) }
  claim @count() == (old self).count()

  @cells[at] = if first_narrow <= value < narrow_end {
    i32(value)
  } else {
    set_wide(edit @rows, at, value)
  }
}

// The rest are the rare paths, for values that need a row.
simd fn get_wide(rows: [List<u8>], at: Int, marker: i32) -> Int {
  claim if first_marker <= marker < first_narrow and at >= 0 {
    result == wide_value(rows, at, marker)
  }

  row = rows[at / page_words]
  start = at % page_words * row_stride
  high = (u64(row.load_le32(start + 1)) << 8) | u64(row[start])
  Int.wrap((high << marker_bits) | u64(marker - first_marker))
}

simd fn get_wide_size(rows: [List<u8>], at: Int, marker: i32) -> WideSize {
  get_wide(rows, at, marker)
}

simd fn is_wide_above(rows: [List<u8>], at: Int, cell: i32, index: Int) -> Bool {
  cell < 0 and index < get_wide(rows, at, cell)
}

// Returns the marker for the word's cell.
simd fn set_wide(edit rows: List<List<u8>>, at: Int, value: Int) -> i32 {
  claim first_marker <= result < first_narrow
  claim if at >= 0 { wide_value(rows, at, result) == value }
  claim every other: Int {
    other == at or high_part(rows, other) == high_part(old rows, other)
  }

  page = at / page_words
  while rows.size <= page { rows.push([]) }
  edit row = rows[page]
  if row.is_empty() { row = List.filled(page_words * row_stride, 0) }

  start = at % page_words * row_stride
  row[start] = u8.wrap(value >> marker_bits)
  row.store_le32(start + 1, u32.wrap(value >> (marker_bits + 8)))
  i32(first_marker + (value & ((1 << marker_bits) - 1)))
}
