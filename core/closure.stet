// Finds a maximum-weight closure: among the sets of nodes that include all that their members need,
// the one with the greatest total gain.
//
// A node with a gain can pay for the losses of the nodes that it needs. Once as much as possible
// has been paid, the nodes with something left over are worth choosing, along with all that they
// could still pay. That's a maximum flow, which is found by push-relabel. The library's max_flow
// won't do, because its capacities have 32 bits, and a heap's gains can be larger.
import graph { Graph }
import ./certificate { Need, has, total }

// One end of a need. Any amount can be paid forward, but only what was paid can be handed back.
data Arc { to: u32, need: u32, is_forward: Bool }

pub type Chooser { needs: List<Need>, arcs: List<List<Arc>> }

spec fn has_edge(requirements: Graph, by: Int, needed: Int) -> Bool {
  0 <= by < requirements.node_count and any node in requirements.successors(by) { node == needed }
}

spec fn is_closure(requirements: Graph, set: [Bool]) -> Bool {
  every need: Need {
    if has_edge(requirements, need.by, need.needed) and has(set, need.by) { has(set, need.needed) }
  }
}

// The set has the successors of all its members, and no other such set gains more.
pub spec fn is_best_closure(requirements: Graph, gains: [Int], set: [Bool]) -> Bool {
  is_closure(requirements, set) and every other: List<Bool> {
    if is_closure(requirements, other) { total(gains, other) <= total(gains, set) }
  }
}

// It has a need for each edge, and no other.
pub spec fn Chooser.follows(self, requirements: Graph) -> Bool {
  every need: Need {
    @needs.has(need) == has_edge(requirements, need.by, need.needed)
  }
}

// Each node needs its successors.
pub fn Chooser.new(requirements: Graph) -> Chooser {
  claim result.follows(requirements)

  var needs = List<Need>(), arcs = List.filled(requirements.node_count, List<Arc>())
  for node in 0..requirements.node_count {
    successors = requirements.successors(node)
    for done, needed in successors {
      invariant every need: Need {
        needs.has(need)
          == if need.by == node {
            any each in successors[..done] { each == need.needed }
          } else {
            need.by < node and has_edge(requirements, need.by, need.needed)
          }
      }

      arcs[node].push(Arc { to: needed, need: u32(needs.size), is_forward: true })
      arcs[needed].push(Arc { to: u32(node), need: u32(needs.size), is_forward: false })
      needs.push(Need { by: node, needed })
    }
  }

  Chooser { needs, arcs }
}

// Flags the nodes of the best set. If several are equally good, it's the one that they all contain.
pub fn Chooser.choose(self, gains: [Int]) -> List<Bool> {
  require gains.size == @arcs.size
  claim certificate.is_closed(@needs, result)
  claim certificate.is_best(@needs, gains, result)
  claim certificate.takes_every_gain(gains, result)
  claim every requirements: Graph {
    if @follows(requirements) { is_best_closure(requirements, gains, result) }
  }

  var flow = Flow {
    balances: copy gains,
    paid: List.filled(@needs.size, 0),
    distances: List.filled(gains.size, 0),
  }

  flow.maximize(@arcs)
  chosen = flow.reached_from_surplus(@arcs)
  if not certificate.is_certified(@needs, gains, chosen, flow.paid) {
    panic("a maximum flow vouches for the set that it gives")
  }

  proof certificate.best_takes_every_gain(@needs, gains, chosen)
  chosen
}

type Flow {
  // Each node's gain, plus what it was paid, less what it has paid.
  balances: List<Int>,
  // How much has been paid along each need.
  paid: List<Int>,
  // At least this many arcs lie between each node and a node in debt. It's the number of nodes if
  // there's no way to one.
  distances: List<Int>,
}

fn Flow.is_open(self, arc: Arc) -> Bool { arc.is_forward or @paid[arc.need] > 0 }

fn Flow.maximize(edit self, arcs: [List<Arc>]) {
  round_work = arcs.size + 2 * @paid.size
  var queue = Deque<Size>(), next_arcs = List.filled(arcs.size, 0)
  loop {
    // The furthest nodes go first, so that surpluses gather and travel on together.
    for node in reverse @measure_distances(arcs) {
      if @balances[node] > 0 { queue.push_back(node) }
    }

    if queue.is_empty() { return }

    // The distances grow stale as debts are paid. They're measured again once repairing them a
    // node at a time has cost as much as measuring does.
    var work = 0
    next_arcs.fill(0)
    while work < round_work and queue.pop_front() is some(node) {
      while @balances[node] > 0 and @distances[node] < arcs.size {
        if arcs[node].get(next_arcs[node]) is some(arc) {
          if @is_open(arc) and @distances[node] == @distances[arc.to] + 1 {
            @pay(node, arc, edit queue)
          } else {
            next_arcs[node] += 1
          }
        } else {
          @repair_distance(node, arcs[node])
          next_arcs[node] = 0
          work += 1 + arcs[node].size
        }
      }
    }

    queue.clear()
  }
}

// Pays as much as the arc can carry, and queues the payee if that gives it a surplus.
fn Flow.pay(edit self, payer: Size, arc: Arc, edit queue: Deque<Size>) {
  amount = if arc.is_forward { @balances[payer] } else { min(@balances[payer], @paid[arc.need]) }
  @paid[arc.need] += if arc.is_forward { amount } else { -amount }
  @balances[payer] -= amount
  @balances[arc.to] += amount
  if 0 < @balances[arc.to] <= amount { queue.push_back(arc.to) }
}

fn Flow.repair_distance(edit self, node: Size, arcs: [Arc]) {
  var distance = @distances.size
  for arc in arcs {
    if @is_open(arc) { distance = min(distance, @distances[arc.to] + 1) }
  }

  @distances[node] = distance
}

// Makes the distances exact, and returns the nodes that have a way to a debt, nearest first.
fn Flow.measure_distances(edit self, arcs: [List<Arc>]) -> List<Size> {
  var found = List<Size>()
  for node, balance in @balances {
    @distances[node] = if balance < 0 { 0 } else { arcs.size }
    if balance < 0 { found.push(node) }
  }

  var at = 0
  while found.get(at) is some(node) {
    at += 1
    for arc in arcs[node] {
      is_open_inward = not arc.is_forward or @paid[arc.need] > 0
      if is_open_inward and @distances[arc.to] == arcs.size {
        @distances[arc.to] = @distances[node] + 1
        found.push(arc.to)
      }
    }
  }

  found
}

fn Flow.reached_from_surplus(self, arcs: [List<Arc>]) -> List<Bool> {
  var is_reached = @balances.map(balance => balance > 0), pending = List<Size>()
  for node, has_surplus in is_reached {
    if has_surplus { pending.push(node) }
  }

  while pending.pop() is some(node) {
    for arc in arcs[node] {
      if @is_open(arc) and not is_reached[arc.to] {
        is_reached[arc.to] = true
        pending.push(arc.to)
      }
    }
  }

  is_reached
}
