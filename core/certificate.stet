// Checks that a set is a maximum-weight closure, in linear time, whatever found it.
//
// The evidence is an amount that's paid along each need. A closed set that has the payer also has
// the payee, so payments can't lower its total. Suppose that they leave the chosen set's total as
// it was, with no debt inside it and no surplus outside. Then no set can do better.

// A set that has the node `by` must also have the node `needed`.
pub data Need { by: Size, needed: Size }

// A set is a flag for each node.
pub spec fn has(set: [Bool], node: Int) -> Bool { 0 <= node < set.size and set[node] }

pub spec fn is_closed(needs: [Need], set: [Bool]) -> Bool {
  every need in needs {
    if has(set, need.by) { has(set, need.needed) }
  }
}

pub spec fn total(gains: [Int], set: [Bool]) -> Int {
  range_list(0, gains.size).sum(node => if has(set, node) { gains[node] } else { 0 })
}

pub spec fn is_best(needs: [Need], gains: [Int], chosen: [Bool]) -> Bool {
  every other: List<Bool> {
    if is_closed(needs, other) { total(gains, other) <= total(gains, chosen) }
  }
}

// If no node has a loss, the set has each one that has a gain.
pub spec fn takes_every_gain(gains: [Int], set: [Bool]) -> Bool {
  (any gain in gains { gain < 0 }) or every node, gain in gains { gain == 0 or has(set, node) }
}

pub proof fn best_takes_every_gain(needs: [Need], gains: [Int], chosen: [Bool]) {
  require is_best(needs, gains, chosen) and gains.size <= 1 << 48
  require every need in needs { need.needed < gains.size }
  claim takes_every_gain(gains, chosen)

  all = gains.map(_ => true)
  prove is_closed(needs, all)
  prove total(gains, all) <= total(gains, chosen)
  if every gain in gains { gain >= 0 } { omissions_cost(gains, chosen, all, gains.size) }
}

proof fn omissions_cost(gains: [Int], set: [Bool], all: [Bool], count: Int) {
  require 0 <= count <= gains.size and every node, gain in gains { gain >= 0 and has(all, node) }
  decreases count

  spec part = range_list(0, count).sum(node => if has(set, node) { gains[node] } else { 0 })
  spec whole = range_list(0, count).sum(node => if has(all, node) { gains[node] } else { 0 })
  claim part <= whole
  claim part < whole or every node in 0..count { gains[node] == 0 or has(set, node) }

  if count > 0 { omissions_cost(gains, set, all, count - 1) }
}

pub fn is_certified(needs: [Need], gains: [Int], chosen: [Bool], paid: [Int]) -> Bool {
  require chosen.size == gains.size, paid.size == needs.size
  claim if result { is_closed(needs, chosen) and is_best(needs, gains, chosen) }
  claim if result {
    every need in needs { need.needed < gains.size }
  }

  var balances = copy gains
  for at, need in needs {
    invariant total(balances, chosen) == total(gains, chosen)
    invariant every other: List<Bool> {
      if is_closed(needs, other) { total(gains, other) <= total(balances, other) }
    }

    if paid[at] < 0 or (chosen[need.by] and not chosen[need.needed]) { return false }
    if paid[at] > 0 and chosen[need.by] != chosen[need.needed] { return false }
    add_to(edit balances, need.by, -paid[at])
    add_to(edit balances, need.needed, paid[at])
  }

  for node, balance in balances {
    if (chosen[node] and balance < 0) or (not chosen[node] and balance > 0) { return false }
  }

  true
}

fn add_to(edit balances: List<Int>, node: Size, amount: Int) {
  claim balances.size == old balances.size
  claim every set: List<Bool> {
    total(balances, set) == total(old balances, set) + if has(set, node) { amount } else { 0 }
  }

  balances[node] += amount
}
