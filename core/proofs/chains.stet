// Why a search misses no type, and no shorter chain.

part of chains

proof fn family_is_reached(search: Search, types: Schema, declared: Int, index: Int) {
  require schema.has_lineages(types.layouts) and search.has_whole_families(types)
  decreases max(index + 1, 0)
  claim if search.steps_to(declared) > 0 and types.is_a(index, declared) {
    search.steps_to(index) > 0
  }

  if types.layouts.get(index) is some(layout) {
    family_is_reached(search, types, declared, layout.parent())
  }
}

proof fn chain_is_no_shorter(
  search: Search,
  types: Schema,
  chain: [Link],
  to: TypeIndex,
  index: Int,
) {
  require search.is_complete(types) and is_chain(types, chain, search.start, to)
  require 0 <= index < chain.size
  decreases index
  claim 0 < search.steps_to(Int(chain[index].to)) <= index + 1

  if index > 0 { chain_is_no_shorter(search, types, chain, to, index - 1) }
}
