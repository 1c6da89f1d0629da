// What the declared types allow, in flat tables that a load or a store can check in a few
// instructions.
//
// The types are ranked so that each is followed by all of its subtypes, and a subtype test is then
// one comparison. It mustn't branch on which subtype it meets. That's known only once the pointer
// has been fetched, and a wrong guess would discard all the fetches that were started after it.
import ./schema { FieldId, Items, Layout, PointerSlot, Schema, TypeIndex }

// The ranks of a type and its subtypes.
pub data Family { first: u32, size: u32 }

pub spec fn Family.end(self) -> Int { @first + @size }

// A rank below the first wraps to one that's too large.
pub inline fn Family.has(self, rank: u32) -> Bool {
  claim if @end() <= u32.max_value() { result == (@first <= rank < @end()) }

  rank -% @first < @size
}

// A type's family has exactly the ranks of that type and its subtypes.
pub spec fn are_families_of(families: [Family], types: Schema) -> Bool {
  families.size == types.layouts.size and every declared, family in families {
    family.end() <= u32.max_value() and every actual, other in families {
      (family.first <= other.first < family.end()) == types.is_a(actual, declared)
    }
  }
}

// A type's `Items` without their target, so that two can be compared as one byte.
pub type ItemKind = absent | numbers | pointers | weak_pointers

table kind_of(items: Items) -> ItemKind {
  :absent           => :absent
  :numbers          => :numbers
  :pointers(_)      => :pointers
  :weak_pointers(_) => :weak_pointers
}

// The size of this many items.
pub inline fn ItemKind.words(self, count: Int) -> Int {
  if self is :weak_pointers { count * schema.weak_words } else { count }
}

const no_family = Family { first: 0, size: 0 }

// A family here is what the items may point at, and is empty unless they're that kind of pointer.
// A collection only goes by `targets`.
pub data Shape {
  generation: u32,
  fixed_words: u32,
  items: ItemKind,
  targets: Family = no_family,
  weak_targets: Family = no_family,
}

// The size of an object that has items, with its header, fields and length.
pub inline fn Shape.sized_words(self, length: Int) -> Int {
  @items.words(length) + @fixed_words + 1
}

const no_shape = Shape { generation: 0, fixed_words: 0, items: :absent }

// The types that have a field, and where they keep it. A number has no targets.
pub data FieldRule { generation: u32, owners: Family, offset: u32, targets: Family = no_family }

// A field that's in force has at least the type that declared it as an owner.
pub inline fn FieldRule.is_undone(self) -> Bool { @owners.size == 0 }

const no_rule = FieldRule { generation: 0, owners: no_family, offset: 0 }

// A declaration changes the ranks, so these are all worked out again after each.
pub type Access {
  // There's one for each type, and its first rank is the type's own.
  pub readonly families: List<Family>,
  // There's one for each type, and then `no_shape`.
  shapes: List<Shape>,
  // These have one for each field, and then one that has no owners.
  number_rules: List<FieldRule>,
  pointer_rules: List<FieldRule>,
  weak_rules: List<FieldRule>,
} where shapes.size > 0, number_rules.size > 0, pointer_rules.size > 0, weak_rules.size > 0

// The tables say just what the declared types do.
pub spec fn Access.follows(self, types: Schema) -> Bool {
  are_families_of(@families, types)
    and @shapes.size == types.layouts.size + 1
    and @shapes.last() == no_shape
    and @number_rules.size == types.number_fields.size + 1
    and @number_rules.last() == no_rule
    and (every index, layout in types.layouts { is_shape_of(@shapes[index], layout, @families) })
    and (every field, slot in types.number_fields {
      rule = @number_rules[field]
      rule.offset == slot.offset
        and types.layouts.get(Int(slot.owner))?.generation == rule.generation
        and @families.get(Int(slot.owner)) == rule.owners
    })
    and are_rules_of(@pointer_rules, types.pointer_fields, types, @families)
    and are_rules_of(@weak_rules, types.weak_fields, types, @families)
}

spec fn are_rules_of(
  rules: [FieldRule],
  slots: [PointerSlot],
  types: Schema,
  families: [Family],
) -> Bool {
  rules.size == slots.size + 1 and rules.last() == no_rule and every field, slot in slots {
    rule = rules[field]
    rule.offset == slot.offset
      and types.layouts.get(Int(slot.owner))?.generation == rule.generation
      and families.get(Int(slot.owner)) == rule.owners
      and families.get(Int(slot.target)) == rule.targets
  }
}

pub spec fn is_shape_of(shape: Shape, layout: Layout, families: [Family]) -> Bool {
  shape.generation == layout.generation
    and shape.fixed_words == layout.fixed_words
    and match layout.items {
      :absent => shape.items is :absent and shape.targets.size == 0
      :numbers => shape.items is :numbers and shape.targets.size == 0
      :pointers(target) => shape.items is :pointers and families.get(Int(target)) == shape.targets
      :weak_pointers(target) => {
        shape.items is :weak_pointers
          and shape.targets.size == 0
          and families.get(Int(target)) == shape.weak_targets
      }
    }
}

pub fn Access.new(types: Schema) -> Access {
  proved require schema.has_lineages(types.layouts)
  claim result.follows(types)

  families = families_of(types)
  Access {
    shapes: table_of(types.layouts, no_shape, layout => shape_for(layout, families)),
    number_rules: table_of(types.number_fields, no_rule, slot => {
      rule_for(slot.owner, slot.offset, types, families)
    }),
    pointer_rules: pointer_rules_for(types.pointer_fields, types, families),
    weak_rules: pointer_rules_for(types.weak_fields, types, families),
    families,
  }
}

// There's a row for each entry, and then `last`.
inline fn table_of<Entry, Row: Plain>(
  entries: [Entry],
  last: Row,
  row_for: pure fn(Entry) -> Row,
) -> List<Row> {
  List.filled_by(entries.size + 1, at => if at < entries.size {
    row_for(entries[at])
  } else {
    last
  })
}

fn shape_for(layout: Layout, families: [Family]) -> Shape {
  Shape {
    generation: layout.generation,
    fixed_words: layout.fixed_words,
    items: kind_of(layout.items),
    targets: if layout.items is :pointers(target) { families[Int(target)] } else { no_family },
    weak_targets: if layout.items is :weak_pointers(target) {
      families[Int(target)]
    } else {
      no_family
    },
  }
}

fn rule_for(owner: TypeIndex, offset: u32, types: Schema, families: [Family]) -> FieldRule {
  FieldRule { generation: types.layout(owner).generation, owners: families[Int(owner)], offset }
}

fn pointer_rules_for(slots: [PointerSlot], types: Schema, families: [Family]) -> List<FieldRule> {
  table_of(slots, no_rule, slot => {
    FieldRule {
      ..rule_for(slot.owner, slot.offset, types, families),
      targets: families[Int(slot.target)],
    }
  })
}

// The size of the families of a type's children, leaving out the children that come before `from`.
spec fn size_from(layouts: [Layout], index: Int, from: Int) -> Int {
  decreases layouts.size - from
  claim result >= 0

  child = layouts.get(from) else return 0
  later = size_from(layouts, index, from + 1)
  if child.parent() == index { later + 1 + size_from(layouts, from, from + 1) } else { later }
}

fn families_of(types: Schema) -> List<Family> {
  proved require schema.has_lineages(types.layouts)
  claim are_families_of(result, types)

  var families = List.filled(types.layouts.size, Family { first: 0, size: 1 })
  for index, layout in reverse types.layouts {
    invariant every other, family in families {
      family.size == 1 + size_from(types.layouts, other, max(index, other + 1))
    }

    if layout.lineage is [.., parent, _] { families[Int(parent)].size += families[index].size }
  }

  // These are the next ranks to give out: inside each family, and after all of them.
  var next_inside = List.filled(families.size, u32(0)), next_outside: u32 = 0
  for index, layout in types.layouts {
    // Each family has just enough ranks left for the children that are still to come.
    invariant every a in 0..index {
      families[a].first < next_inside[a]
        and next_inside[a] + size_from(types.layouts, a, index) == families[a].end()
        and families[a].end() <= next_outside
    }

    // A family is inside those of its ancestors, and apart from any other that came before it.
    invariant every a in 0..index {
      every b in 0..a {
        if types.is_a(a, b) {
          families[b].first < families[a].first and families[a].end() <= next_inside[b]
        } else {
          families[a].end() <= families[b].first or families[b].end() <= families[a].first
        }
      }
    }

    edit next = if layout.lineage is [.., parent, _] {
      next_inside[Int(parent)]
    } else {
      next_outside
    }

    families[index].first = next
    next += families[index].size
    next_inside[index] = families[index].first + 1
  }

  families
}

pub fn Access.family(self, index: TypeIndex) -> Family { @families[Int(index)] }

// A reference may have a type that isn't declared here. That gets `no_shape`, without a branch.
pub inline fn Access.shape(self, index: TypeIndex) -> read Shape {
  @shapes[min(Int(index), @shapes.size - 1)]
}

// An undone field has no owners, so the test of an object's rank refuses it too. Neither that nor
// finding the rule takes a branch, which lets the compiler move them out of a caller's loop. The
// field's kind is known wherever this is inlined.
pub inline fn Access.rule(self, field: FieldId) -> FieldRule {
  rules = match field {
    :number(_) => @number_rules[..]
    :pointer(_) => @pointer_rules[..]
    :weak_pointer(_) => @weak_rules[..]
  }

  rule = rules[min(Int(field.index()), rules.size - 1)]
  size = rule.owners.size * u32(Int(field.generation() == rule.generation))
  FieldRule { ..rule, owners: Family { ..rule.owners, size } }
}
