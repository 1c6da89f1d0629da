// What the declared types mean, in the terms that the claims use.

part of schema

// The declared type of the word at this offset, if that's a pointer.
pub spec fn Layout.target_at(self, offset: Int) -> TypeIndex? {
  if offset > @fixed_words and @items is :pointers(target) { return target }
  field_target(@pointers, offset)
}

pub spec fn field_target(pointers: [PointerSlot], offset: Int) -> TypeIndex? {
  claim if result is some(target) {
    any slot in pointers { slot.offset == offset and slot.target == target }
  }

  last = try pointers.last()
  if last.offset == offset {
    last.target
  } else {
    field_target(pointers[..pointers.size - 1], offset)
  }
}

pub spec fn Layout.has_field(self, offset: Int, target: TypeIndex?) -> Bool {
  0 < offset < @fixed_words and field_target(@pointers, offset) == target
}

pub spec fn Layout.is_sound(self) -> Bool {
  @fixed_words > 0 and every slot in @pointers { @has_field(slot.offset, slot.target) }
}

// Whether `actual` is the declared type, or extends it.
pub spec fn Schema.is_a(self, actual: Int, declared: Int) -> Bool {
  0 <= actual < @layouts.size and is_in(@layouts[actual].lineage, declared)
}

pub spec fn is_in(indexes: [TypeIndex], index: Int) -> Bool {
  any each in indexes { Int(each) == index }
}

// Whether a pointer with this declared type may lead to one of these types.
pub spec fn Schema.admits_any(self, declared: TypeIndex, indexes: [TypeIndex]) -> Bool {
  any to in 0..@layouts.size { is_in(indexes, to) and @is_a(to, Int(declared)) }
}

// An object of exactly one type can have an ordinary pointer to one of exactly the other.
pub spec fn Schema.can_point(self, from: Int, to: Int) -> Bool {
  layout = @layouts.get(from) else return false
  (any slot in layout.pointers { @is_a(to, Int(slot.target)) })
    or (layout.items is :pointers(declared) and @is_a(to, Int(declared)))
}

pub spec fn Schema.can_point_into(self, from: Int, indexes: [TypeIndex]) -> Bool {
  layout = @layouts.get(from) else return false
  (any slot in layout.pointers { @admits_any(slot.target, indexes) })
    or (layout.items is :pointers(declared) and @admits_any(declared, indexes))
}

// The set includes every type that could point into it.
pub spec fn Schema.is_closed(self, indexes: [TypeIndex]) -> Bool {
  every from in 0..@layouts.size { is_in(indexes, from) or not @can_point_into(from, indexes) }
}

// The set includes every type that one of its own could point at.
pub spec fn Schema.has_no_way_out(self, indexes: [TypeIndex]) -> Bool {
  every from: Int {
    every to: Int {
      if is_in(indexes, from) and @can_point(from, to) { is_in(indexes, to) }
    }
  }
}

// This is -1 for a type that extends no other.
pub spec fn Layout.parent(self) -> Int {
  if @lineage is [.., parent, _] { Int(parent) } else { -1 }
}

pub spec fn are_subtypes(subtypes: [List<Int>], layouts: [Layout]) -> Bool {
  subtypes.size == layouts.size and every parent, children in subtypes {
    every index: Int {
      children.has(index) == (0 <= index < layouts.size and layouts[index].parent() == parent)
    }
  }
}

// Each type comes after its parent, and adds itself to its parent's lineage.
spec fn has_lineage(layout: Layout, index: Int, layouts: [Layout]) -> Bool {
  parent = layout.parent()
  parent < index <= layouts.size
    and layout.lineage is [.., last]
    and Int(last) == index
    and every other: Int {
      is_in(layout.lineage, other)
        == (other == index
          or (other < index and parent >= 0 and is_in(layouts[parent].lineage, other)))
    }
}

pub spec fn has_lineages(layouts: [Layout]) -> Bool {
  every index, layout in layouts { has_lineage(layout, index, layouts) }
}

// A field is in the same place in every type that extends its owner.
pub spec fn Layout.has_fields(self, pointers: [PointerSlot], numbers: [NumberSlot]) -> Bool {
  (every slot in pointers {
    if is_in(@lineage, Int(slot.owner)) { @has_field(slot.offset, slot.target) }
  })
    and every slot in numbers {
      if is_in(@lineage, Int(slot.owner)) { @has_field(slot.offset, none) }
    }
}

// No two of the type's fields share a word. `has_fields` already keeps numbers off pointers.
spec fn Layout.keeps_apart(self, pointers: [PointerSlot], numbers: [NumberSlot]) -> Bool {
  (every j, b in pointers {
    every i in 0..j {
      a = pointers[i]
      if is_in(@lineage, Int(a.owner)) and is_in(@lineage, Int(b.owner)) { a.offset != b.offset }
    }
  })
    and every j, b in numbers {
      every i in 0..j {
        a = numbers[i]
        if is_in(@lineage, Int(a.owner)) and is_in(@lineage, Int(b.owner)) { a.offset != b.offset }
      }
    }
}

// Each of the type's weak pointers has two words to itself, which a trace doesn't follow.
spec fn Layout.has_weak_fields(self, weak: [PointerSlot], numbers: [NumberSlot]) -> Bool {
  every j, b in weak {
    if is_in(@lineage, Int(b.owner)) {
      @has_field(b.offset, none)
        and @has_field(b.offset + 1, none)
        and (every i in 0..j {
          if is_in(@lineage, Int(weak[i].owner)) { weak[i].offset + 2 <= b.offset }
        })
        and every a in numbers {
          if is_in(@lineage, Int(a.owner)) { not b.offset <= a.offset < b.offset + 2 }
        }
    }
  }
}

pub spec fn Schema.is_sound(self) -> Bool {
  has_lineages(@layouts)
    and (every layout in @layouts { layout.is_sound() })
    and (every layout in @layouts { layout.has_fields(@pointer_fields, @number_fields) })
    and (every layout in @layouts { layout.keeps_apart(@pointer_fields, @number_fields) })
    and (every layout in @layouts { layout.has_weak_fields(@weak_fields, @number_fields) })
    and (every slot in @weak_fields { Int(slot.owner) < @layouts.size })
    and (every slot in @pointer_fields { Int(slot.owner) < @layouts.size })
    and (every slot in @number_fields { Int(slot.owner) < @layouts.size })
}

pub spec fn Schema.extends(self, earlier: Schema) -> Bool {
  earlier.layouts.size <= @layouts.size
    and identical(@layouts[..earlier.layouts.size], earlier.layouts)
    and earlier.pointer_fields.is_prefix_of(@pointer_fields)
    and earlier.number_fields.is_prefix_of(@number_fields)
    and earlier.weak_fields.is_prefix_of(@weak_fields)
}
