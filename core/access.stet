// What the declared types allow, in flat tables that a load or a store can check in a few
// instructions.
//
// The types are ranked so that each is followed by all of its subtypes, and a subtype test is then
// one comparison. It mustn't branch on which subtype it meets. That's known only once the pointer
// has been fetched, and a wrong guess would discard all the fetches that were started after it.
import ./schema { NumberField, PointerField, Schema, TypeId }

// The ranks of a type and its subtypes.
pub data Family { first: u32, size: u32 }

// A rank below the first wraps to one that's too large.
pub inline fn Family.has(self, rank: u32) -> Bool { rank -% @first < @size }

pub type Items = absent | numbers | pointers

// `targets` is what the items may point at, and is empty unless they're pointers.
pub data Shape { fixed_words: u32, items: Items, targets: Family }

pub data NumberRule { owners: Family, offset: u32 }
pub data PointerRule { owners: Family, offset: u32, targets: Family }

// A declaration changes the ranks, so these are all worked out again after each.
pub type Access {
  // There's one for each type, and its first rank is the type's own.
  pub readonly families: List<Family>,
  shapes: List<Shape>,
  number_rules: List<NumberRule>,
  pointer_rules: List<PointerRule>,
}

pub fn Access.new(types: Schema) -> Access {
  families = families_of(types)
  Access {
    shapes: types.layouts.map(layout => {
      (items, targets) = match layout.items {
        :absent => (Items.absent, Family { first: 0, size: 0 })
        :numbers => (Items.numbers, Family { first: 0, size: 0 })
        :pointers(target) => (Items.pointers, families[Int(target)])
      }

      Shape { fixed_words: layout.fixed_words, items, targets }
    }),
    number_rules: types.number_fields.map(slot => {
      NumberRule { owners: families[Int(slot.owner)], offset: slot.offset }
    }),
    pointer_rules: types.pointer_fields.map(slot => {
      (owners, targets) = (families[Int(slot.owner)], families[Int(slot.target)])
      PointerRule { owners, offset: slot.offset, targets }
    }),
    families,
  }
}

// This relies on a parent being declared before its subtypes.
fn families_of(types: Schema) -> List<Family> {
  var families = List.filled(types.layouts.size, Family { first: 0, size: 1 })
  for id, layout in reverse types.layouts {
    if layout.lineage is [.., parent, _] { families[Int(parent)].size += families[id].size }
  }

  // These are the next ranks to give out: inside each family, and after all of them.
  var next_inside = List.filled(families.size, u32(0)), next_outside: u32 = 0
  for id, layout in types.layouts {
    edit next = if layout.lineage is [.., parent, _] {
      next_inside[Int(parent)]
    } else {
      next_outside
    }

    families[id].first = next
    next += families[id].size
    next_inside[id] = families[id].first + 1
  }

  families
}

pub fn Access.family(self, id: TypeId) -> Family { @families[Int(id)] }

pub inline fn Access.shape(self, id: TypeId) -> read Shape { @shapes[Int(id)] }

pub inline fn Access.number_rule(self, field: NumberField) -> NumberRule {
  @number_rules[Int(field)]
}

pub inline fn Access.pointer_rule(self, field: PointerField) -> PointerRule {
  @pointer_rules[Int(field)]
}
