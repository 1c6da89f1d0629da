// How many times the program holds each object. They're kept by address, so a collection only reads
// those of its own pages.
import ./bitmap { Bitmap, SavedBitmap }
import ./sparse { PageRun }
import ./words { page_words }

// A table with room for this many more isn't worth shrinking.
const spare_repeats = 64

pub type Roots {
  held: Bitmap = Bitmap.new(),
  // An object is seldom held more than once. This counts the holds after the first.
  repeats: Map<Size, Size> = Map(),
  // How many entries that has lost since it was last shrunk.
  removed_count: Size = 0,
}
  claim every address, count in @repeats { @held.has(address) and count > 0 }

pub spec fn Roots.count(self, address: Int) -> Int {
  if @held.has(address) { 1 + (@repeats.get(address) else 0) } else { 0 }
}

pub fn Roots.new() -> Roots {
  claim every address: Int { result.count(address) == 0 }

  Roots {}
}

pub inline fn Roots.add(edit self, address: Size) {
  claim every other: Int {
    @count(other) == (old self).count(other) + Int(other == address)
  }

  if address >= @held.size() { @held.grow_to(address + 1) }
  if @held.is_set(address) { @repeats.get_or_insert(address, 0) += 1 } else { @held.set(address) }
}

// Returns false if the object wasn't held.
pub inline fn Roots.remove(edit self, address: Size) -> Bool {
  claim result == ((old self).count(address) > 0)
  claim result or identical(self, old self)
  claim every other: Int {
    @count(other) == (old self).count(other) - Int(result and other == address)
  }

  if address >= @held.size() or not @held.is_set(address) { return false }
  if @repeats.is_empty() or not @remove_repeat(address) { @held.clear(address) }
  true
}

fn Roots.remove_repeat(edit self, address: Size) -> Bool {
  edit count = @repeats.get(address) else return false
  count -= 1
  if count > 0 { return true }

  _ = @repeats.swap_remove(address)
  @removed_count += 1

  // A save copies the map's whole table, however few entries are left in it.
  if @removed_count > 2 * @repeats.size + spare_repeats {
    @repeats.shrink_to_fit()
    @removed_count = 0
  }

  true
}

pub inline fn Roots.first_in(self, from: Size, to: Size) -> Size? {
  claim if result is some(address) { from <= address < to and @count(address) > 0 }
  claim every address in from..(result else to) { @count(address) == 0 }

  end = min(to, @held.size())
  address = @held.next_set(from, end)
  if address < end { address } else { none }
}

pub type SavedRoots {
  held: SavedBitmap,
  repeats: Map<Size, Size>,
  removed_count: Size,
  pub readonly original: ProofOnly<Roots>,
}
  claim identical(@held.original, @original.held) and identical(@repeats, @original.repeats)
  claim @removed_count == @original.removed_count

pub fn Roots.save(self, runs: [PageRun]) -> SavedRoots {
  proved require every at: Int { sparse.covers(runs, page_words, at) or @count(at) == 0 }
  claim identical(result.original, self)

  SavedRoots {
    held: @held.save(runs),
    repeats: @repeats,
    removed_count: @removed_count,
    original: proof_only(self),
  }
}

pub fn SavedRoots.expand(self) -> Roots {
  claim identical(result, @original)

  Roots { held: @held.expand(), repeats: @repeats, removed_count: @removed_count }
}
