// No test could wait for an era to end.
pub fn skip_to_epoch(edit space: Space, count: Size) {
  space.epoch = count
  space.stamp = words.stamp(count % stamp_count)
  space.era = u32((count / stamp_count) << type_bits)
}

// A space has values that only proofs can read, and so it has no ==.
pub fn is_same(a: Space, b: Space) -> Bool {
  // This names every field, so that a new one can't be left out.
  Space {
    words: cells,
    pages,
    ranks,
    epoch,
    stamp,
    era,
    allocated_words,
    starts,
    starts_before: _,
    free_pages,
  } = a

  (cells, ranks, starts) == (b.words, b.ranks, b.starts)
    and (epoch, stamp, era) == (b.epoch, b.stamp, b.era)
    and allocated_words == b.allocated_words
    and free_pages == b.free_pages
    and pages.map(stored_part) == b.pages.map(stored_part)
}

fn stored_part(page: Page) -> (Tag, u32) {
  Page { tag, rank, home: _ } = page
  (tag, rank)
}
