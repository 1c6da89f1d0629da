// No test could wait for an era to end.
pub fn skip_to_epoch(edit space: Space, count: Size) {
  space.ledger.epoch = count
  space.ledger.stamp = words.stamp(count % stamp_count)
  space.ledger.era = u32((count / stamp_count) << type_bits)
}

// A space has values that only proofs can read, and so it has no ==.
pub fn is_same(a: Space, b: Space) -> Bool {
  // This names every field, so that a new one can't be left out.
  Space { words: cells, pages, starts, starts_before: _, ledger } = a
  (cells, starts, ledger) == (b.words, b.starts, b.ledger)
    and pages.map(stored_part) == b.pages.map(stored_part)
}

fn stored_part(page: Page) -> (Tag, u32) {
  Page { tag, rank, home: _ } = page
  (tag, rank)
}
