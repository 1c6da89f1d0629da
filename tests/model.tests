// Random declarations, and what they mean, worked out slowly from the declarations alone.
import random
import ../core/schema { Content, Declaration }

// The types are called "0", "1" and so on. This adds some that may point at any of them.
pub fn more_declarations(
  edit rng: random.Rng,
  earlier: [Declaration],
  count: Size,
) -> List<Declaration> {
  var all = copy earlier
  total = earlier.size + count
  for index in earlier.size..total {
    var declaration = Declaration { name: "{index}" }
    if index > 0 and rng.below(3) == 0 { declaration.parent = "{rng.below(index)}" }
    for field in 0..rng.below(4) {
      declaration.fields.push(("{index}.{field}", any_content(edit rng, index, total)))
    }

    all.push(declaration)
    if items_of(all, index) is none and rng.below(4) == 0 {
      all[index].items = any_content(edit rng, index, total)
    }
  }

  all.split_off(earlier.size)
}

// Most ordinary pointers lead to earlier types, or nearly everything would end up in one partition.
fn any_content(edit rng: random.Rng, index: Int, total: Int) -> Content {
  match rng.below(10) {
    0 | 1 | 2 => :number
    3 => :pointer("{rng.below(total)}")
    4 | 5 => :weak_pointer("{rng.below(total)}")
    else => :pointer("{rng.below(index + 1)}")
  }
}

pub fn index_of(name: Str) -> Int { name.to_int() else panic("a type's name is its index") }

pub fn is_a(types: [Declaration], actual: Int, declared: Int) -> Bool {
  if actual == declared { return true }
  types[actual].parent is some(parent) and is_a(types, index_of(parent), declared)
}

pub fn fields_of(types: [Declaration], index: Int) -> List<(Text, Content)> {
  parent = types[index].parent else return types[index].fields
  fields_of(types, index_of(parent)) + types[index].fields
}

pub fn items_of(types: [Declaration], index: Int) -> Content? {
  types[index].items else items_of(types, index_of(try types[index].parent))
}

pub fn can_hold(types: [Declaration], content: Content, actual: Int) -> Bool {
  match content {
    :number => false
    :pointer(declared) | :weak_pointer(declared) => is_a(types, actual, index_of(declared))
  }
}

pub fn can_keep(types: [Declaration], content: Content, actual: Int) -> Bool {
  content is :pointer(_) and can_hold(types, content, actual)
}

pub fn can_point(types: [Declaration], from: Int, to: Int) -> Bool {
  fields_of(types, from).any(((_, content)) => can_keep(types, content, to))
    or (items_of(types, from) is some(content) and can_keep(types, content, to))
}

// Item [a][b] says whether a chain of pointers, which may be empty, can lead from type a to type b.
pub fn leads_to(types: [Declaration]) -> List<List<Bool>> {
  n = types.size
  var leads = List.filled_by(n, a => List.filled_by(n, b => a == b or can_point(types, a, b)))
  for via in 0..n {
    for a in 0..n {
      for b in 0..n {
        if leads[a][via] and leads[via][b] { leads[a][b] = true }
      }
    }
  }

  leads
}
