// A copy of a list that has some items for each page, which leaves out the pages that are free.

// The pages from `first` up to `end`.
pub data PageRun { first: Size, end: Size }

pub spec fn covers(runs: [PageRun], per_page: Int, at: Int) -> Bool {
  any run in runs { run.first * per_page <= at < run.end * per_page }
}

data Piece<T: Plain> { from: Size, items: List<T> }

pub type Sparse<T: Plain> {
  size: Size,
  pieces: List<Piece<T>>,
  pub readonly original: ProofOnly<List<T>>,
}
  claim @size == @original.size and every piece in @pieces {
    piece.from + piece.items.size <= @size
      and identical(piece.items, @original[piece.from..piece.from + piece.items.size])
  }

pub spec fn Sparse.keeps(self, at: Int) -> Bool {
  any piece in @pieces { piece.from <= at < piece.from + piece.items.size }
}

// The list may end before the runs do, as the bitmap of holds does.
pub fn Sparse.of(items: [T], runs: [PageRun], per_page: Size) -> Sparse<T> {
  claim identical(result.original, items)
  claim every at in 0..items.size { result.keeps(at) or not covers(runs, per_page, at) }

  pieces = runs.map(run => {
    (from, to) = (min(run.first * per_page, items.size), min(run.end * per_page, items.size))
    Piece { from, items: copy items[from..to] }
  })

  Sparse { size: items.size, pieces, original: proof_only(items) }
}

pub fn Sparse.expand(self, zero: T) -> List<T> {
  claim result.size == @original.size
  claim every at, item in result {
    identical(item, if @keeps(at) { @original[at] } else { zero })
  }

  var items = List.filled(@size, zero)
  for piece in @pieces {
    items[piece.from..piece.from + piece.items.size].copy_from(piece.items)
  }

  items
}
