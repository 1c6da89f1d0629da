// The types that a collection takes in. It's the last check of a set, however that was chosen, so
// it goes by the declared fields and the ranks that a store tests, and knows nothing of partitions.
import ./access { Access, Family }
import ./schema { Schema, TypeIndex, is_in }

pub type Selection {
  pub readonly type_indexes: List<TypeIndex>,
  // There's one for each type.
  is_selected: List<Bool>,
  // This counts the selected types below each rank.
  below: List<u32>,
}
  claim every index, is_selected in @is_selected { is_selected == is_in(@type_indexes, index) }
  // A type that was unmarked twice would forget how many objects it had.
  claim every position, index in @type_indexes { not is_in(@type_indexes[..position], Int(index)) }

pub spec fn has_rank_in(indexes: [TypeIndex], families: [Family], from: Int, to: Int) -> Bool {
  any index, family in families { is_in(indexes, index) and from <= family.first < to }
}

pub spec fn Selection.follows(self, rules: Access) -> Bool {
  @is_selected.size == rules.families.size and every to in 0..@below.size {
    every from in 0..=to {
      (@below[to] > @below[from]) == has_rank_in(@type_indexes, rules.families, from, to)
    }
  }
}

pub fn Selection.new(rules: Access, take indexes: List<TypeIndex>) -> Selection {
  claim result.type_indexes == indexes and result.follows(rules)

  var is_selected = List.filled(rules.families.size, false)
  var below = List.filled(rules.families.size + 1, u32(0))
  for done, index in indexes {
    invariant every other, flag in is_selected { flag == is_in(indexes[..done], other) }
    invariant every rank in 1..below.size {
      (below[rank] > 0) == has_rank_in(indexes[..done], rules.families, rank - 1, rank)
    }

    invariant every position in 0..done { not is_in(indexes[..position], Int(indexes[position])) }

    if is_selected[Int(index)] { panic("a type is in only one partition") }
    is_selected[Int(index)] = true
    below[rules.family(index).first + 1] = 1
  }

  for rank in 1..below.size {
    invariant every to in 0..rank {
      every from in 0..=to {
        below[to] >= below[from]
          and (below[to] > below[from]) == has_rank_in(indexes, rules.families, from, to)
      }
    }

    below[rank] += below[rank - 1]
  }

  Selection { type_indexes: indexes, is_selected, below }
}

pub fn Selection.has_any(self, family: Family) -> Bool {
  @below[family.first + family.size] > @below[family.first]
}

// Whether no other type can point at one of these.
pub fn Selection.is_closed(self, types: Schema, rules: Access) -> Bool {
  proved require rules.follows(types) and @follows(rules)
  claim result == types.is_closed(@type_indexes)

  for index in 0..types.layouts.size {
    if not @is_selected[index] and @is_target_of(TypeIndex(index), types, rules) { return false }
  }

  true
}

fn Selection.is_target_of(self, index: TypeIndex, types: Schema, rules: Access) -> Bool {
  proved require rules.follows(types) and @follows(rules)
  claim result == types.can_point_into(Int(index), @type_indexes)

  types.layout(index).pointers.any(slot => @has_any(rules.family(slot.target)))
    or @has_any(rules.shape(index).targets)
}
