import random
import ../tests/model
import ./schema { Declaration }

fn is_a(types: Schema, actual: TypeIndex, declared: TypeIndex) -> Bool {
  access = Access.new(types)
  access.family(declared).has(access.family(actual).first)
}

test "a type stands for itself and its ancestors, and for nothing else" {
  var types = Schema.new()
  types.declare([
    Declaration { name: "Wall" },
    Declaration { name: "Part" },
    Declaration { name: "Gable", parent: "Wall" },
  ])

  types.declare([
    Declaration { name: "Dormer", parent: "Gable" },
    Declaration { name: "Screen", parent: "Wall" },
  ])

  for (name, expected) in [
    ("Wall", "Wall"),
    ("Part", "Part"),
    ("Dormer", "Wall Gable Dormer"),
    ("Screen", "Wall Screen"),
  ] {
    actual = types.type_named(name)
    names = types.layouts.map(layout => layout.name)
    expect names.filter(other => is_a(types, actual, types.type_named(other))).join(" ") == expected
  }
}

test "a family has exactly the types that extend its first" (seed: u32) {
  var rng = random.new(seed), types = Schema.new()
  declarations = model.more_declarations(edit rng, [], 30)
  types.declare(declarations)

  families = Access.new(types).families
  for declared, family in families {
    for actual in 0..declarations.size {
      expect family.has(families[actual].first) == model.is_a(declarations, actual, declared)
    }
  }
}
