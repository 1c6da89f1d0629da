fn walls() -> Schema {
  var schema = Schema.new()
  schema.declare([
    Declaration { name: "Wall", fields: [("height", :number), ("stud", :pointer("Part"))] },
    Declaration { name: "Part", items: :number },
    Declaration { name: "Gable", parent: "Wall", fields: [("below", :pointer("Wall"))] },
  ])

  schema
}

test "a type's own fields come after those that it inherits" {
  schema = walls()
  wall = schema.type_named("Wall")
  gable = schema.type_named("Gable")

  stud = schema.layout(gable).field_named("stud")
  expect stud is some(:pointer(_)) and stud == schema.layout(wall).field_named("stud")
  height = schema.layout(gable).field_named("height") else panic("a gable has no height")
  expect height is :number(_)
  expect schema.number_fields[height.index()].offset == 1
  expect schema.layout(gable).fixed_words == 4
  expect schema.layout(gable).pointers == [
    PointerSlot { owner: wall, offset: 2, target: schema.type_named("Part") },
    PointerSlot { owner: gable, offset: 3, target: wall },
  ]
}

fn expect_refused(bad: Declaration, expected: SchemaError) {
  var schema = walls()
  good = Declaration {
    name: "Roof",
    fields: [("pitch", :number), ("on", :pointer("Wall")), ("was_on", :weak_pointer("Wall"))],
  }

  schema.declare([good, bad, Declaration { name: "Later" }]) catch problem {
    expect problem == expected
    expect schema == walls()
    return
  }

  panic("{bad.name} was accepted")
}

test "one bad declaration leaves out its whole batch" {
  expect_refused(Declaration { name: "Wall" }, :duplicate_type("Wall"))
  expect_refused(Declaration { name: "Roof" }, :duplicate_type("Roof"))
  expect_refused(Declaration { name: "A", parent: "B" }, :unknown_type("B"))
  expect_refused(Declaration { name: "A", items: :pointer("B") }, :unknown_type("B"))
  expect_refused(Declaration { name: "A", fields: [("b", :pointer("B"))] }, :unknown_type("B"))
  expect_refused(Declaration { name: "A", parent: "A" }, :parent_comes_later("A"))
  expect_refused(Declaration { name: "A", parent: "Later" }, :parent_comes_later("A"))
  expect_refused(Declaration { name: "A", parent: "Part", items: :number }, :duplicate_items("A"))
  expect_refused(
    Declaration { name: "A", parent: "Wall", fields: [("stud", :number)] },
    :duplicate_field("A.stud"),
  )
}

test "a weak pointer's declaration is refused as an ordinary one's is" {
  (known, unknown) = (Content.weak_pointer("Wall"), Content.weak_pointer("B"))
  expect_refused(Declaration { name: "A", items: unknown }, :unknown_type("B"))
  expect_refused(Declaration { name: "A", fields: [("b", unknown)] }, :unknown_type("B"))
  expect_refused(Declaration { name: "A", parent: "Part", items: known }, :duplicate_items("A"))
  expect_refused(
    Declaration { name: "A", parent: "Wall", fields: [("stud", unknown)] },
    :duplicate_field("A.stud"),
  )
}
