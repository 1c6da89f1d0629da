import random

fn choose(needs: [(Int, Int)], gains: [Int]) -> List<Bool> {
  Chooser.new(Graph.from_edges(gains.size, needs) else panic("bad test")).choose(gains)
}

expect choose([], []).is_empty()

test "a loss is taken only if what needs it gains more" {
  expect choose([(1, 0)], [-5, 6]) == [true, true]
  expect choose([(1, 0)], [-5, 5]) == [false, false]
  expect choose([(1, 0)], [5, -1]) == [true, false]
}

test "two nodes share a loss that neither could bear alone" {
  expect choose([(1, 0), (2, 0)], [-5, 3, 3]) == [true, true, true]
}

test "gains beyond 32 bits are told apart by one" {
  expect choose([(1, 0)], [-(1 << 55), (1 << 55) + 1]) == [true, true]
  expect choose([(1, 0)], [-(1 << 55), (1 << 55) - 1]) == [false, false]
}

// Tries every set. Of the best ones, it returns the first, which has the fewest nodes.
fn plain_choose(needs: [(Int, Int)], gains: [Int]) -> List<Bool> {
  var best = List.filled(gains.size, false), best_total = 0
  for bits in 0..1 << gains.size {
    set = List.filled_by(gains.size, node => ((bits >> node) & 1) == 1)
    if needs.any(((node, needed)) => set[node] and not set[needed]) { continue }

    var total = 0
    for node, gain in gains {
      if set[node] { total += gain }
    }

    if total > best_total { (best, best_total) = (set, total) }
  }

  best
}

test "the choice is the best of all sets, and the smallest in a tie" (seed: u32) {
  var rng = random.new(seed)
  for count in 1..=9 {
    spread = 1 + rng.below(12)
    gains = List.filled_by(count, _ => rng.between(-spread, spread))
    needs = List.filled_by(rng.below(2 * count), _ => (rng.below(count), rng.below(count)))
    expect choose(needs, gains) == plain_choose(needs, gains)
  }
}

test "one gain pays for a long chain of losses, or for none of it" {
  count = 20_000
  needs = List.filled_by(count, node => (node + 1, node))
  losses = List.filled(count, -1)
  expect choose(needs, losses + [count + 1]).all(is_chosen => is_chosen)
  expect not choose(needs, losses + [count]).has(true)
}
