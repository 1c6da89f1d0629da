// Checks a heap that has as many types as it can. It needs about 11 GB of memory.
import partitions { Declaration, ObjectHeap }

const type_count = 1 << 24

fn main() {
  var heap = ObjectHeap.new()
  heap.declare(List.filled_by(type_count, index => {
    if index < type_count - 1 { return Declaration { name: "{index}" } }
    Declaration { name: "Last", parent: "0", fields: [("next", :pointer("0"))] }
  }))

  last = heap.type_named("Last")
  next = heap.pointer_field(last, "next")
  (held, kept, lost) = (heap.allocate(last), heap.allocate(last), heap.allocate(last))
  heap.hold(held)
  heap.set_pointer(held, next, kept)

  done = heap.collect_types([last])
  if (done.traced_objects, done.freed_objects) != (2, 1) { panic("the trace went astray") }
  if heap.has(lost) { panic("a lost object is still there") }
  if heap.pointer(held, next) != kept { panic("a pointer has changed") }
  if heap.name_of(kept.type_id()) != "Last" { panic("an object has changed its type") }

  heap.declare([Declaration { name: "Extra" }]) catch :too_many_types {
    Console.print("a heap of {type_count.with_commas()} types works, and refuses another")
    return
  }

  panic("one type too many was accepted")
}
