// What the collections so far have shown about the heap as a whole. Sizes are in words, and time is
// the number of words that the heap has allocated.

pub type Census {
  freed_words: Size = 0,
  // What the last whole collection left. That's one which took in every type that had objects.
  pub readonly left_words: Size = 0,
}

pub fn Census.new() -> Census { Census {} }

pub inline fn Census.used_words(self, now: Size) -> Size { now - @freed_words }

// Learns from a collection that freed this much of its types, and found this much of them alive.
pub fn Census.record(edit self, freed_words: Size, survivors: Size, now: Size) {
  @freed_words += freed_words
  is_whole = survivors == @used_words(now)
  if is_whole { @left_words = survivors }
}
