// The pages that no span has. A tree over their bits finds the lowest run of any length, without
// a visit to each shorter one. So the gaps in one partition don't slow the others down.
import ./bitmap { Bitmap }
import ./sparse { PageRun }

// Within some pages, the lengths of the free runs at each end, and of the longest.
data Runs { leading: Size = 0, longest: Size = 0, trailing: Size = 0 }

pub type FreePages {
  pages: Bitmap = Bitmap.new(),
  // Node 1 is for all the pages, and the halves of node n are 2n and 2n + 1. The second half of the
  // list has a leaf for each of the bitmap's blocks, so the number of those is a power of two.
  tree: List<Runs> = [],
}

pub spec fn FreePages.has(self, page: Int) -> Bool { @pages.has(page) }

pub fn FreePages.new() -> FreePages {
  claim every page: Int { not result.has(page) }

  FreePages {}
}

pub fn FreePages.add(edit self, first: Size, end: Size) {
  claim every page: Int { @has(page) == ((old self).has(page) or first <= page < end) }

  while @pages.size() < end { @double() }
  for page in first..end { @pages.set(page) }
  @measure(first, end)
}

// These may include pages past the space's end, which were never added.
pub fn FreePages.remove(edit self, first: Size, end: Size) {
  claim every page: Int {
    @has(page) == ((old self).has(page) and not first <= page < end)
  }

  known_end = min(end, @pages.size())
  for page in first..known_end { @pages.clear(page) }
  @measure(first, known_end)
}

// Finds the lowest run that's long enough, or else that reaches the space's end.
pub fn FreePages.find(self, count: Size, end: Size) -> Size {
  proved require count > 0
  claim result == end or @has(result)
  claim every page in result..result + count { @has(page) or page >= end }

  if (@tree.get(1)?.longest else 0) < count {
    var first = end
    while @is_free(first - 1) { first -= 1 }
    return first
  }

  first = @lowest_run(count)
  for page in first..first + count {
    if not @is_free(page) { panic("the tree has the runs that the bitmap has") }
  }

  first
}

pub fn FreePages.is_free(self, page: Int) -> Bool {
  claim result == @has(page)

  0 <= page < @pages.size() and @pages.is_set(page)
}

// The runs of pages before `end` that aren't free.
pub fn FreePages.runs_between(self, end: Size) -> List<PageRun> {
  claim every page in 0..end { @has(page) or sparse.covers(result, 1, page) }

  var runs = List<PageRun>(), first: Size = 0
  for page in 0..end + 1 {
    invariant first <= page and (page <= end or first == page)
    invariant every passed in 0..min(first, end) { @has(passed) or sparse.covers(runs, 1, passed) }

    if page < end and not @is_free(page) { continue }
    if first < page { runs.push(PageRun { first, end: page }) }
    first = page + 1
  }

  runs
}

// There has to be a run that's this long.
fn FreePages.lowest_run(self, count: Size) -> Size {
  var node = 1, first = 0, width = @pages.size()
  while width > 64 {
    (node, width) = (2 * node, width / 2)
    low = @tree[node]
    if low.longest >= count { continue }

    (node, first) = (node + 1, first + width)
    if low.trailing + @tree[node].leading >= count { return first - low.trailing }
  }

  var starts = @pages.block(first / 64)
  for _ in 1..count { starts &= starts >> 1 }
  first + starts.trailing_zeros()
}

fn FreePages.double(edit self) {
  @pages.grow_to(max(2 * @pages.size(), 64))
  @tree = List.filled(2 * (@pages.size() / 64), Runs {})
  @measure(0, @pages.size())
}

// Brings the tree up to date with these pages.
fn FreePages.measure(edit self, first: Size, end: Size) {
  for block in first / 64..end.ceil_div(64) {
    var node = @tree.size / 2 + block, width = 64
    @tree[node] = runs_in(@pages.block(block))
    while node > 1 {
      node /= 2
      @tree[node] = joined(@tree[2 * node], @tree[2 * node + 1], width)
      width *= 2
    }
  }
}

fn runs_in(bits: u64) -> Runs {
  var longest = 0, rest = bits
  while rest != 0 {
    rest >>= rest.trailing_zeros()
    longest = max(longest, (~rest).trailing_zeros())
    rest &= rest +% 1  // This clears the run.
  }

  Runs { leading: (~bits).trailing_zeros(), longest, trailing: (~bits).leading_zeros() }
}

// Each half has `width` pages.
fn joined(low: Runs, high: Runs, width: Int) -> Runs {
  Runs {
    leading: if low.leading == width { width + high.leading } else { low.leading },
    longest: max(max(low.longest, high.longest), low.trailing + high.leading),
    trailing: if high.trailing == width { width + low.trailing } else { high.trailing },
  }
}
