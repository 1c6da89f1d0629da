// How many times the program holds each object. They're kept by address, so a collection only reads
// those of its own pages.
import bitset { BitSet }

pub type Roots {
  held: BitSet = BitSet.new(),
  // An object is seldom held more than once. This counts the holds after the first.
  repeats: Map<Size, Size> = Map(),
}

pub fn Roots.new() -> Roots { Roots {} }

pub inline fn Roots.add(edit self, address: Size) {
  if not @held.add(address) { @repeats.get_or_insert(address, 0) += 1 }
}

// Returns false if the object wasn't held.
pub inline fn Roots.remove(edit self, address: Size) -> Bool {
  (not @repeats.is_empty() and @remove_repeat(address)) or @held.remove(address)
}

fn Roots.remove_repeat(edit self, address: Size) -> Bool {
  edit count = @repeats.get(address) else return false
  count -= 1
  if count == 0 { _ = @repeats.swap_remove(address) }
  true
}

pub inline fn Roots.each_in(self, from: Size, to: Size, visit: fn(Int)) {
  @held.each_in(from, to, visit)
}
