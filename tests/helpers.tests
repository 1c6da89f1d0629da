// Ways to name what a heap answers, so that a test never depends on the numbers in its ids.
import partitions { Misuse, ObjectHeap, TypeId }
import ./model

// This is none if the call is accepted.
pub fn refusal(call: fn() fails Misuse) -> Misuse? {
  call() catch problem { return problem }
  none
}

pub fn names(heap: ObjectHeap, types: [TypeId]) -> Text {
  types.map(id => heap.name_of(id)).join(" ")
}

// A step reads "Wall.stud > Part", or "CutList[] > Wall" if it goes by the items. This fails if a
// step has an undone type, even one whose name another type has taken.
pub fn chain(heap: ObjectHeap, from: Str, to: Str) -> List<Text> {
  heap.chain(heap.type_named(from), heap.type_named(to)).map(step => {
    via = if step.via is :field(name) { ".{name}" } else { "[]" }
    "{heap.name_of(step.from)}{via} > {heap.name_of(step.to)}"
  })
}

// These two go between a heap's ids and the indexes of the types in model.tests. They go by name,
// since the two numbers differ after an undo.
pub fn id_at(heap: ObjectHeap, index: Int) -> TypeId { heap.type_named("{index}") }
pub fn index_of(heap: ObjectHeap, id: TypeId) -> Int { model.index_of(heap.name_of(id)) }
