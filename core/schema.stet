// The declared types, and where each one keeps its fields.
//
// An object is a run of words: a header, the inherited fields, and then its own fields. If
// its type has items, their count and the items themselves come last. Each field or item is one
// word, except that a weak pointer is two.

part ids, specs/schema, specs/ids

// A page's tag has this many bits for its type.
pub const type_bits = 24
pub const max_types = 1 << type_bits

// A type's place among those that are declared now. Callers get a `TypeId` instead.
pub type TypeIndex = distinct u32

// What a field or an item holds. A pointer may be empty, and may lead to the named type or to any
// type that extends it. A weak pointer is the same, but keeps nothing alive and merges no
// partitions. It reads as empty once its target has been freed.
pub type Content = number | pointer(Text) | weak_pointer(Text)

// A type inherits its parent's fields and items. With `items`, each object also has an array, whose
// length is set when it's allocated.
pub data Declaration {
  name: Text,
  parent: Text? = none,
  fields: List<(Text, Content)> = [],
  items: Content? = none,
}

pub type SchemaError =
  | unknown_type(Text)
  | duplicate_type(Text)
  | duplicate_field(Text)
  | duplicate_items(Text)
  | parent_comes_later(Text)
  | no_pointer_field(Text)
  | no_number_field(Text)
  | too_many_types
  | no_weak_pointer_field(Text)
  | no_such_type

SchemaError is Shown {
  fn text(self) -> Text {
    match self {
      :unknown_type(name) => "no type is called {name}"
      :duplicate_type(name) => "the type {name} is declared twice"
      :duplicate_field(name) => "the field {name} is declared twice"
      :duplicate_items(name) => "{name} declares items, but already inherits them"
      :parent_comes_later(name) => "{name} has to be declared after its parent"
      :no_pointer_field(name) => "{name} isn't a pointer field"
      :no_number_field(name) => "{name} isn't a number field"
      :too_many_types => "a heap can declare at most {max_types} types"
      :no_weak_pointer_field(name) => "{name} isn't a weak pointer field"
      :no_such_type => "the type's declaration has been undone"
    }
  }
}

pub const weak_words = 2

pub type Items = absent | numbers | pointers(TypeIndex) | weak_pointers(TypeIndex)

// An offset counts words from the object's header.
pub data PointerSlot { owner: TypeIndex, offset: u32, target: TypeIndex }
pub data NumberSlot { owner: TypeIndex, offset: u32 }

pub type Layout {
  pub readonly name: Text,
  // This is in the type's id, and in those of the fields that it adds.
  pub readonly generation: u32,
  // The type's ancestors, from the most distant, and then the type itself.
  pub readonly lineage: List<TypeIndex> = [],
  // The size of the header and the fields, which is also the offset of the items' count.
  pub readonly fixed_words: u32 = 1,
  // The weak ones aren't here, so the partitions and the trace never see them.
  pub readonly pointers: List<PointerSlot> = [],
  pub readonly items: Items = :absent,
  fields: Map<Text, FieldId> = Map(),
}

pub type Schema {
  pub readonly layouts: List<Layout> = [],
  pub readonly pointer_fields: List<PointerSlot> = [],
  pub readonly number_fields: List<NumberSlot> = [],
  pub readonly weak_fields: List<PointerSlot> = [],
  indexes: Map<Text, TypeIndex> = Map(),
  // This counts the undone types too. The generation is what it was at the last undo.
  pub readonly declared_count: Size = 0,
  generation: u32 = 0,
}

pub fn Schema.new() -> Schema { Schema {} }

// Adds types that may point at each other and at earlier ones. If it fails, it adds none of them.
pub fn Schema.declare(edit self, declarations: [Declaration]) fails SchemaError {
  proved require @is_sound()
  claim @is_sound() and @extends(old self) and @keeps_ids_of(old self)
  claim @counts_declarations() or not (old self).counts_declarations()
  claim if fails { identical(self, Schema { ..old self, indexes: @indexes }) }
  claim if succeeds { @layouts.size == old @layouts.size + declarations.size }
  claim (fails :too_many_types) == (old @declared_count + declarations.size > 1 << 24)

  if @declared_count + declarations.size > max_types { fail :too_many_types }
  type_count = @layouts.size
  pointer_count = @pointer_fields.size
  number_count = @number_fields.size
  weak_count = @weak_fields.size

  @add_types(declarations) catch problem {
    @layouts.truncate(type_count)
    @pointer_fields.truncate(pointer_count)
    @number_fields.truncate(number_count)
    @weak_fields.truncate(weak_count)
    @indexes.retain((_, index) => Int(index) < type_count)
    fail problem
  }

  @declared_count += declarations.size
}

fn Schema.add_types(edit self, declarations: [Declaration]) fails SchemaError {
  proved require @is_sound()
  claim @extends(old self)
  claim if succeeds { @is_sound() and @adds_in_generation(old self) }
  claim if succeeds { @layouts.size == old @layouts.size + declarations.size }

  // The names go in first, since a field may point at a type that comes later.
  for declaration in declarations {
    if @indexes.has(declaration.name) { fail :duplicate_type(declaration.name) }
    index = TypeIndex(@indexes.size)
    @indexes[declaration.name] = index
  }

  for declaration in declarations {
    invariant @is_sound() and @extends(old self)

    @add_layout(declaration)
  }
}

fn Schema.add_layout(edit self, declaration: Declaration) fails SchemaError {
  proved require @is_sound()
  claim @extends(old self)
  claim if succeeds { @is_sound() and @adds_in_generation(old self) }
  claim if succeeds { @layouts.size == old @layouts.size + 1 }

  owner = TypeIndex(@layouts.size)
  var layout = Layout { name: declaration.name, generation: @generation }
  if declaration.parent is some(parent_name) {
    parent = @type_named(parent_name)
    if parent >= owner { fail :parent_comes_later(declaration.name) }
    layout = Layout { ..@layout(parent), name: declaration.name, generation: @generation }
  }

  layout.lineage.push(owner)

  for (name, content) in declaration.fields {
    invariant layout.is_sound()
    invariant layout.generation == @generation and @adds_in_generation(old self)
    invariant layout.has_fields(@pointer_fields, @number_fields)
    invariant every other in @layouts { other.has_fields(@pointer_fields, @number_fields) }
    invariant layout.keeps_apart(@pointer_fields, @number_fields)
    invariant every other in @layouts { other.keeps_apart(@pointer_fields, @number_fields) }
    invariant layout.has_weak_fields(@weak_fields, @number_fields)
    invariant every other in @layouts { other.has_weak_fields(@weak_fields, @number_fields) }

    if layout.fields.has(name) { fail :duplicate_field(layout.full_name(name)) }
    offset = layout.fixed_words
    layout.fixed_words += if content is :weak_pointer(_) { weak_words } else { 1 }
    layout.fields[name] = @next_field_id(content)

    match content {
      :number => @number_fields.push(NumberSlot { owner, offset })
      :pointer(target) => {
        slot = PointerSlot { owner, offset, target: @type_named(target) }
        layout.pointers.push(slot)
        @pointer_fields.push(slot)
      }
      :weak_pointer(target) => {
        @weak_fields.push(PointerSlot { owner, offset, target: @type_named(target) })
      }
    }
  }

  if declaration.items is some(content) {
    if layout.items is not :absent { fail :duplicate_items(declaration.name) }
    layout.items = match content {
      :number => :numbers
      :pointer(target) => :pointers(@type_named(target))
      :weak_pointer(target) => :weak_pointers(@type_named(target))
    }
  }

  @layouts.push(layout)
}

pub fn Schema.type_named(self, name: Str) -> TypeIndex fails SchemaError {
  @indexes.get(name) else fail :unknown_type(name)
}

// This finds an inherited field too.
pub fn Layout.field_named(self, name: Str) -> FieldId? { @fields.get(name) }

// How a failure names a field.
pub fn Layout.full_name(self, field_name: Str) -> Text { "{@name}.{field_name}" }

pub fn Schema.layout(self, index: TypeIndex) -> read Layout { @layouts[Int(index)] }

// For each type, those that extend it directly.
pub fn Schema.subtypes(self) -> List<List<Int>> {
  claim are_subtypes(result, @layouts)

  var subtypes = List.filled(@layouts.size, List<Int>())
  for index, layout in @layouts {
    invariant subtypes.size == @layouts.size and every parent, children in subtypes {
      every child: Int {
        children.has(child) == (0 <= child < index and @layouts[child].parent() == parent)
      }
    }

    if layout.lineage is [.., parent, _] { subtypes[Int(parent)].push(index) }
  }

  subtypes
}

// The owner's own fields are its last, so this never looks through those that it inherits.
pub fn Schema.pointer_name(self, slot: PointerSlot) -> Str {
  fields = @layout(slot.owner).fields
  for position in reverse 0..fields.size {
    field = fields.value_at(position)
    if field is :pointer(_) and @pointer_fields[field.index()] == slot {
      return fields.key_at(position)
    }
  }

  panic("a slot is one of its owner's fields")
}
