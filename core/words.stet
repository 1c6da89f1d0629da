// A list of 64-bit words that keeps most of them in 32 bits. Using the heap is mostly waiting for
// memory, so this makes it faster as well as smaller.
//
// Each word has a cell, which holds one of three things:
// - A narrow value, which is one from about -2^30 to 2^30, as itself.
// - A marker, with the low 24 bits of any other value. The other five bytes are in the page's row,
//   which is made when the page first needs it.
// - An object's stamp. No value's cell looks like one, so data can't pass for an object.

// A page's bits fill one cache line.
pub const page_words = 512

const marker_bits = 24
const first_marker = -(1 << 30)
const first_narrow = first_marker + (1 << marker_bits)
const narrow_end = 1 << 30
const row_stride = 5

// The stamps are the half of the cells' range that's left.
pub const stamp_count = 1 << 31

pub type Stamp = distinct u32

pub fn stamp(number: Size) -> Stamp {
  require number < stamp_count

  Stamp(narrow_end + number)
}

pub type Words { cells: List<i32> = [], rows: List<List<u8>> = [] }

pub fn Words.new() -> Words { Words {} }

pub inline fn Words.count(self) -> Size { @cells.size }

pub fn Words.stored_bytes(self) -> Size { 4 * @cells.size + @rows.sum(row => row.size) }

pub fn Words.grow_to(edit self, count: Size) { @cells.grow_to(count, 0) }

pub inline fn Words.prefetch(self, at: Int) { @cells.prefetch(at) }

// Prefetches what this word points at. That does no harm if it isn't a pointer.
pub inline fn Words.prefetch_target(self, at: Int) {
  if at < @cells.size { @cells.prefetch(@cells[at]) }
}

pub inline fn Words.clear(edit self, from: Size, to: Size) { @cells[from..to].fill(0) }

// This doesn't branch, since a sweep can't predict which objects survive.
pub inline fn Words.clear_unless(edit self, at: Int, is_kept: Bool) {
  @cells[at] &= -i32(Int(is_kept))
}

// Frees these pages' rows. Their words have to be cleared before they're read again.
pub fn Words.drop_rows(edit self, first_page: Size, end_page: Size) {
  for page in first_page..min(end_page, @rows.size) { @rows[page] = [] }
}

pub inline fn Words.stamp_at(self, at: Int) -> Stamp { Stamp(u32.wrap(@cells[at])) }

pub inline fn Words.set_stamp(edit self, at: Int, stamp: Stamp) {
  @cells[at] = i32.wrap(u32(stamp))
}

pub inline fn Words.get(self, at: Int) -> Int {
  cell = @cells[at]
  if cell >= first_narrow { cell } else { get_wide(@rows, at, cell) }
}

// Reads a word that can't be negative, such as an address or a length.
pub inline fn Words.get_size(self, at: Int) -> Size {
  cell = @cells[at]
  if cell >= 0 { Size(cell) } else { get_wide_size(@rows, at, cell) }
}

// Reads an address, which is none if it's 0.
pub inline fn Words.get_pointer(self, at: Int) -> Size? {
  cell = @cells[at]
  if cell > 0 { Size(cell) } else if cell == 0 { none } else { get_wide_size(@rows, at, cell) }
}

// Whether an index is below the length in this word. A marker is negative, so it fails the first
// test.
pub inline fn Words.is_above(self, at: Int, index: Int) -> Bool {
  cell = @cells[at]
  index < cell or is_wide_above(@rows, at, cell, index)
}

pub inline fn Words.set(edit self, at: Int, value: Int) {
  @cells[at] = if first_narrow <= value < narrow_end {
    i32(value)
  } else {
    set_wide(edit @rows, at, value)
  }
}

// These rare paths say `simd` only because that keeps them from being inlined. The compiler won't
// move the tests that don't change out of a caller's loop, if the loop has too much code.
simd fn get_wide(rows: [List<u8>], at: Int, marker: i32) -> Int {
  row = rows[at / page_words]
  start = at % page_words * row_stride
  high = (u64(row.load_le32(start + 1)) << 8) | u64(row[start])
  Int.wrap((high << marker_bits) | u64(marker - first_marker))
}

simd fn get_wide_size(rows: [List<u8>], at: Int, marker: i32) -> Size { get_wide(rows, at, marker) }

simd fn is_wide_above(rows: [List<u8>], at: Int, cell: i32, index: Int) -> Bool {
  cell < 0 and index < get_wide(rows, at, cell)
}

// Returns the marker for the word's cell.
simd fn set_wide(edit rows: List<List<u8>>, at: Int, value: Int) -> i32 {
  page = at / page_words
  while rows.size <= page { rows.push([]) }
  edit row = rows[page]
  if row.is_empty() { row = List.filled(page_words * row_stride, 0) }

  start = at % page_words * row_stride
  row[start] = u8.wrap(value >> marker_bits)
  row.store_le32(start + 1, u32.wrap(value >> (marker_bits + 8)))
  i32(first_marker + (value & ((1 << marker_bits) - 1)))
}
