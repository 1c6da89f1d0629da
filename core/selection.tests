import random
import ../tests/model

test "a set is closed exactly when the declarations let nothing else point into it" (seed: u32) {
  var rng = random.new(seed), types = Schema.new()
  declarations = model.more_declarations(edit rng, [], 6)
  types.declare(declarations)
  rules = Access.new(types)

  all = List.filled_by(6, index => index)
  for set in 0..1 << 6 {
    inside = all.filter(index => ((set >> index) & 1) == 1)
    is_open = all.any(from => {
      not inside.has(from) and inside.any(to => model.can_point(declarations, from, to))
    })

    expect Selection.new(rules, inside.map(index => TypeIndex(index))).is_closed(types, rules)
      == not is_open
  }
}
