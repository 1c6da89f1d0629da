// What the collections so far have shown about the heap as a whole. Sizes are in words, and time is
// the number of words that the heap has allocated.
import ./forecast { trust_span }

pub type Census {
  freed_words: Size = 0,
  // What the last whole collection left, and when. A whole one takes in every type with objects.
  pub readonly left_words: Size = 0,
  whole_at: Size = 0,
  // The most that one collection has found alive, or less if a later one left less in the heap.
  // Adding up several won't do, since what one found may have died by the next.
  pub readonly live_size: Size = 0,
}

pub fn Census.new() -> Census { Census {} }

pub inline fn Census.used_words(self, now: Size) -> Size { now - @freed_words }

// Whether it's time for a whole collection. That finds the live size of a heap whose types are
// otherwise traced one at a time, and bounds how long any garbage waits.
pub fn Census.is_stale(self, now: Size) -> Bool { now - @whole_at >= trust_span * @live_size }

// Learns from a collection that freed this much of its types, and found this much of them alive.
pub fn Census.record(edit self, freed_words: Size, survivors: Size, now: Size) {
  claim @live_size <= max(old @live_size, survivors)

  @freed_words += freed_words
  used_words = @used_words(now)
  @live_size = min(max(@live_size, survivors), used_words)
  is_whole = survivors == used_words
  if is_whole { (@left_words, @whole_at) = (survivors, now) }
}
