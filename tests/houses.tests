// The heap that the tests share, and add their own types to. A quote leads to a cut list, that to
// walls, and a wall to a part. Meshes are apart from them all. A part takes 16 bytes, and a
// wall 24.
import partitions { Declaration, NumberField, ObjectHeap, PointerField, Ref, TypeId }

pub data Houses {
  part: TypeId,
  wall: TypeId,
  cut_list: TypeId,
  quote: TypeId,
  mesh: TypeId,
  price: NumberField,
  stud: PointerField,
  next: PointerField,
  cuts: PointerField,
}

pub fn declarations() -> List<Declaration> {
  [
    Declaration { name: "Part", fields: [("price", :number)] },
    Declaration { name: "Wall", fields: [("stud", :pointer("Part")), ("next", :pointer("Wall"))] },
    Declaration { name: "CutList", items: :pointer("Wall") },
    Declaration { name: "Quote", fields: [("cuts", :pointer("CutList"))], items: :number },
    Declaration { name: "Mesh", items: :number },
  ]
}

pub fn declare(edit heap: ObjectHeap) -> Houses {
  heap.declare(declarations())
  part = heap.type_named("Part")
  wall = heap.type_named("Wall")
  quote = heap.type_named("Quote")
  Houses {
    part,
    wall,
    cut_list: heap.type_named("CutList"),
    quote,
    mesh: heap.type_named("Mesh"),
    price: heap.number_field(part, "price"),
    stud: heap.pointer_field(wall, "stud"),
    next: heap.pointer_field(wall, "next"),
    cuts: heap.pointer_field(quote, "cuts"),
  }
}

pub fn make_part(edit heap: ObjectHeap, ids: Houses, price: Int) -> Ref {
  part = heap.allocate(ids.part)
  heap.set_number(part, ids.price, price)
  part
}

// A part that points back at its quote, so that a wall can lead to a quote.
pub fn special_order() -> Declaration {
  Declaration { name: "SpecialOrder", parent: "Part", fields: [("quote", :pointer("Quote"))] }
}
