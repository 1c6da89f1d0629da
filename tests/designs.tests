// A design's heap of walls, quotes and meshes, for the tests of other heaps, undo and limits.
import partitions { Declaration, NumberField, ObjectHeap, PointerField, Ref, TypeId }

pub data Design {
  wall: TypeId,
  quote: TypeId,
  mesh: TypeId,
  height: NumberField,
  quoted_wall: PointerField,
}

pub fn declare(edit heap: ObjectHeap) -> Design {
  heap.declare([
    Declaration { name: "Wall", fields: [("height", :number)] },
    Declaration { name: "Quote", fields: [("wall", :pointer("Wall"))] },
    Declaration { name: "Mesh", items: :number },
  ])

  (wall, quote) = (heap.type_named("Wall"), heap.type_named("Quote"))
  Design {
    wall,
    quote,
    mesh: heap.type_named("Mesh"),
    height: heap.number_field(wall, "height"),
    quoted_wall: heap.pointer_field(quote, "wall"),
  }
}

pub fn build_wall(edit heap: ObjectHeap, ids: Design, height: Int) -> Ref {
  wall = heap.allocate(ids.wall)
  heap.set_number(wall, ids.height, height)
  wall
}
