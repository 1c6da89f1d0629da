import random
import ../tests/model
import ./schema { Declaration }

fn expect_agreement(schema: Schema, types: [Declaration]) {
  ordering = Ordering.new(schema)
  leads = model.leads_to(types)
  expect ordering.members.sum(members => members.size) == types.size
  for b in 0..types.size {
    to = ordering.partition_of(TypeIndex(b))
    is_source = ordering.with_sources([TypeIndex(b)])
    is_target = ordering.targets.reached([to])
    expect ordering.members[to].has(TypeIndex(b))

    for a in 0..types.size {
      from = ordering.partition_of(TypeIndex(a))
      expect (from == to) == (leads[a][b] and leads[b][a])
      expect is_source[from] == leads[a][b] and is_target[from] == leads[b][a]
      if leads[a][b] { expect from <= to }
    }
  }
}

test "partitions agree with what the declarations can lead to" (seed: u32) {
  var rng = random.new(seed), schema = Schema.new(), types = List<Declaration>()
  for _ in 0..4 {
    batch = model.more_declarations(edit rng, types, 1 + rng.below(4))
    schema.declare(batch)
    types.extend(batch)
    expect_agreement(schema, types)
  }
}

test "the partitions of a whole program's 300 types agree too" {
  set_time_limit(120s)
  var rng = random.new(each(1, 2, 3)), schema = Schema.new()
  types = model.more_declarations(edit rng, [], 300)
  schema.declare(types)
  expect_agreement(schema, types)
}

test "many fields of a much extended type don't need an edge for each pair" {
  var declarations: List<Declaration> = [Declaration { name: "Part" }]
  for n in 0..300 {
    declarations.push(Declaration { name: "Part{n}", parent: "Part" })
    declarations.push(Declaration { name: "Quote{n}", fields: [("part", :pointer("Part"))] })
  }

  var schema = Schema.new()
  schema.declare(declarations)
  expect Ordering.new(schema).targets.targets.size == 601
}
