// A heap of walls, catalogs of parts and scenes of meshes.
import partitions { Declaration, NumberField, ObjectHeap, TypeId }

pub data Catalogs { wall: TypeId, part: TypeId, catalog: TypeId, mesh: TypeId, height: NumberField }

pub fn declare(edit heap: ObjectHeap) -> Catalogs {
  heap.declare([
    Declaration { name: "Wall", fields: [("height", :number)] },
    Declaration { name: "Part", fields: [("cents", :number)] },
    Declaration { name: "Catalog", items: :pointer("Part") },
    Declaration { name: "Mesh", items: :number },
    Declaration { name: "Scene", items: :pointer("Mesh") },
  ])

  wall = heap.type_named("Wall")
  Catalogs {
    wall,
    part: heap.type_named("Part"),
    catalog: heap.type_named("Catalog"),
    mesh: heap.type_named("Mesh"),
    height: heap.number_field(wall, "height"),
  }
}
