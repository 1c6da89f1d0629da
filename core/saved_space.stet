// A copy of a space, which has only a small record for each free page.

part of space

pub type SavedSpace {
  words: SavedWords,
  pages: List<Page>,
  starts: SavedBitmap,
  ledger: SpaceLedger,
  pub readonly original: ProofOnly<Space>,
}
  claim @original.is_settled() and identical(@pages, @original.pages)
  claim identical(@ledger, @original.ledger)
  claim identical(@words.original, @original.words)
    and identical(@starts.original, @original.starts)
  claim every at: Int { @words.keeps(at) or not @original.is_used(at) }

// The first page is among these, since it's never free.
pub fn Space.used_runs(self) -> List<PageRun> {
  proved require @is_sound()
  claim every at: Int {
    if at == null or @is_used(at) { sparse.covers(result, page_words, at) }
  }

  @ledger.free_pages.runs_between(@pages.size)
}

pub fn Space.save(self) -> SavedSpace {
  proved require @is_settled()
  claim identical(result.original, self)

  runs = @used_runs()
  SavedSpace {
    words: @words.save(runs),
    pages: @pages,
    starts: @starts.save(runs),
    ledger: @ledger,
    original: proof_only(self),
  }
}

// This is the space as it was, except that the free pages' words may now be zeros.
pub fn SavedSpace.expand(self) -> Space {
  claim result.is_settled() and result.is_copy_of(@original) and result.has_objects_of(@original)
  claim every pool: Pool { pool.is_spared(@original, result) }

  Space {
    words: @words.expand(),
    pages: @pages,
    starts: @starts.expand(),
    starts_before: proof_only(@original.starts_before),
    ledger: @ledger,
  }
}
