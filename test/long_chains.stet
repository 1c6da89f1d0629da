// Checks that a chain among 10,000 types takes well under a second, however they're related, and
// whether they were declared before or after an undo.
import partitions { Content, Declaration, ObjectHeap }

const type_count = 10_000
const time_limit = 250ms

fn main() {
  check("subtypes of one that points at itself", 1, index => {
    if index == 0 { linked(0, 0) } else { Declaration { name: "{index}", parent: "0" } }
  })

  check("subtypes that each point at the next, and inherit 100 fields", type_count - 2, index => {
    if index > 0 {
      return Declaration { ..linked(index, min(index + 1, type_count - 1)), parent: "0" }
    }

    Declaration {
      name: "0",
      fields: List.filled_by(100, field => ("{field}", Content.pointer("1"))),
    }
  })

  check("lines of 100 subtypes that each point at the next line", 99, index => {
    parent: Text? = if index % 100 == 0 { none } else { "{index - 1}" }
    Declaration { ..linked(index, (index / 100 + 1) % 100 * 100), parent }
  })
}

fn linked(index: Int, target: Int) -> Declaration {
  Declaration { name: "{index}", fields: [("next{index}", :pointer("{target}"))] }
}

fn check(name: Str, step_count: Int, declaration: fn(Int) -> Declaration) {
  var heap = ObjectHeap.new()
  empty = heap.save()
  for when in ["before an undo", "after one"] {
    heap.declare(List.filled_by(type_count, index => declaration(index)))
    time_chain(heap, "{name}, {when}", step_count)
    heap.restore(empty)
  }
}

// The chain is from the second type to the last. This takes the best of a few tries, since the
// machine may be busy during any one of them.
fn time_chain(heap: ObjectHeap, name: Str, step_count: Int) {
  (from, to) = (heap.type_named("1"), heap.type_named("{type_count - 1}"))
  var best = 24h
  for _ in 0..5 {
    start = Clock.monotonic()
    chain = heap.chain(from, to)
    best = min(best, Clock.monotonic() - start)
    if chain.size != step_count { panic("a chain has the wrong length") }
  }

  Console.print("{name}: {best}")
  if best > time_limit { panic("a chain takes too long") }
}
