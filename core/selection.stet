// The types that a collection takes in. It's the last check of a set, however that was chosen, so
// it goes by the declared fields and the ranks that a store tests, and knows nothing of partitions.
import ./access { Access, Family }
import ./schema { Schema, TypeIndex, is_in }

pub type Selection {
  pub readonly ids: List<TypeIndex>,
  // There's one for each type.
  is_selected: List<Bool>,
  // This counts the selected types below each rank.
  below: List<u32>,
}
  claim every id, is_selected in @is_selected { is_selected == is_in(@ids, id) }
  // A type that was unmarked twice would forget how many objects it had.
  claim every index, id in @ids { not is_in(@ids[..index], Int(id)) }

pub spec fn has_rank_in(ids: [TypeIndex], families: [Family], from: Int, to: Int) -> Bool {
  any id, family in families { is_in(ids, id) and from <= family.first < to }
}

pub spec fn Selection.follows(self, rules: Access) -> Bool {
  @is_selected.size == rules.families.size and every to in 0..@below.size {
    every from in 0..=to {
      (@below[to] > @below[from]) == has_rank_in(@ids, rules.families, from, to)
    }
  }
}

pub fn Selection.new(rules: Access, take ids: List<TypeIndex>) -> Selection {
  claim result.ids == ids and result.follows(rules)

  var is_selected = List.filled(rules.families.size, false)
  var below = List.filled(rules.families.size + 1, u32(0))
  for done, id in ids {
    invariant every other, flag in is_selected { flag == is_in(ids[..done], other) }
    invariant every rank in 1..below.size {
      (below[rank] > 0) == has_rank_in(ids[..done], rules.families, rank - 1, rank)
    }

    invariant every index in 0..done { not is_in(ids[..index], Int(ids[index])) }

    if is_selected[Int(id)] { panic("a type is in only one partition") }
    is_selected[Int(id)] = true
    below[rules.family(id).first + 1] = 1
  }

  for rank in 1..below.size {
    invariant every to in 0..rank {
      every from in 0..=to {
        below[to] >= below[from]
          and (below[to] > below[from]) == has_rank_in(ids, rules.families, from, to)
      }
    }

    below[rank] += below[rank - 1]
  }

  Selection { ids, is_selected, below }
}

pub fn Selection.has_any(self, family: Family) -> Bool {
  @below[family.first + family.size] > @below[family.first]
}

// Whether no other type can point at one of these.
pub fn Selection.is_closed(self, types: Schema, rules: Access) -> Bool {
  proved require rules.follows(types) and @follows(rules)
  claim result == types.is_closed(@ids)

  for id in 0..types.layouts.size {
    if not @is_selected[id] and @is_target_of(TypeIndex(id), types, rules) { return false }
  }

  true
}

fn Selection.is_target_of(self, id: TypeIndex, types: Schema, rules: Access) -> Bool {
  proved require rules.follows(types) and @follows(rules)
  claim result == types.can_point_into(Int(id), @ids)

  types.layout(id).pointers.any(slot => @has_any(rules.family(slot.target)))
    or @has_any(rules.shape(id).targets)
}
