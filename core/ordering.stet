// Groups the types that can lead to each other into partitions, and orders those so that pointers
// only go from earlier partitions to later ones.
//
// A field can lead to every type that extends its declared one, and an edge for each of those could
// make the graph quadratic. So a type that's extended gets a second node, its junction, which leads
// to the type and its subtypes. A junction that isn't on a cycle becomes a partition with no types.
import graph { Graph }
import ./schema { Schema, TypeIndex, is_in }

pub type Ordering {
  // Each partition's types, in the order of their declarations.
  pub readonly members: List<List<TypeIndex>>,
  // Each partition has an edge to the other partitions that it can point into directly.
  pub readonly targets: Graph,
  // These are the same edges, reversed.
  pub readonly sources: Graph,
  partition_of_type: List<Size>,
}
  claim every index, partition in @partition_of_type {
    partition < @members.size and is_in(@members[partition], index)
  }

// A Graph has no ==, so this goes by the edges. The other two fields follow from these.
Ordering is Equal {
  fn equals(self, other: Self) -> Bool {
    @members == other.members and @targets.to_lists() == other.targets.to_lists()
  }
}

pub spec fn Ordering.type_count(self) -> Int { @partition_of_type.size }

pub fn Ordering.new(schema: Schema) -> Ordering {
  claim result.type_count() == schema.layouts.size

  nodes = type_graph(schema)
  components = nodes.strongly_connected_components()

  // A component is numbered after those that it leads to, which is the reverse of our order.
  partition_of_node = components.labels.map(label => Size(components.count - 1 - label))
  var members = List.filled(components.count, List<TypeIndex>())
  for node in 0..schema.layouts.size {
    invariant every index in 0..node {
      partition_of_node.get(index) is some(partition)
        and partition < members.size
        and is_in(members[partition], index)
    }

    members[partition_of_node[node]].push(TypeIndex(node))
  }

  var targets = Graph.new(), last_source = List.filled(components.count, -1)
  for partition in 0..components.count {
    for node in components.members(components.count - 1 - partition) {
      for successor in nodes.successors(node) {
        target = partition_of_node[successor]
        if target != partition and last_source[target] != partition {
          last_source[target] = partition
          targets.add(target)
        }
      }
    }

    targets.end_node()
  }

  Ordering {
    members,
    sources: targets.reversed(),
    targets,
    partition_of_type: copy partition_of_node[..schema.layouts.size],
  }
}

// The first nodes are the types, and the rest are the junctions.
fn type_graph(schema: Schema) -> Graph {
  subtypes = schema.subtypes()

  // This is the node that stands for a type together with its subtypes.
  var entry = List.filled_by(schema.layouts.size, node => node), extended = List<Int>()
  for node in 0..schema.layouts.size {
    if subtypes[node].is_empty() { continue }
    entry[node] = schema.layouts.size + extended.size
    extended.push(node)
  }

  var nodes = Graph.new()
  for layout in schema.layouts {
    for slot in layout.pointers { nodes.add(entry[Int(slot.target)]) }
    if layout.items is :pointers(target) { nodes.add(entry[Int(target)]) }
    nodes.end_node()
  }

  for node in extended {
    nodes.add(node)
    for subtype in subtypes[node] { nodes.add(entry[subtype]) }
    nodes.end_node()
  }

  nodes
}

pub fn Ordering.partition_of(self, index: TypeIndex) -> Size { @partition_of_type[Int(index)] }

spec fn Ordering.is_flagged(self, flags: [Bool], index: Int) -> Bool {
  @partition_of_type.get(index) is some(partition) and flags.get(partition) == true
}

// Flags these types' partitions, and every partition that could lead into one of them.
pub fn Ordering.with_sources(self, types: [TypeIndex]) -> List<Bool> {
  claim every index in types { @is_flagged(result, Int(index)) }

  // allow(slow-guard): testing the starts costs less than the search does.
  @sources.reached(types.map(index => Int(@partition_of(index))))
}

pub spec fn Ordering.are_types_of(self, types: [TypeIndex], flags: [Bool]) -> Bool {
  every index: TypeIndex {
    types.has(index)
      == any partition, members in @members { flags.get(partition) == true and members.has(index) }
  }
}

// The types of the flagged partitions, in order.
pub fn Ordering.types_in(self, is_chosen: [Bool]) -> List<TypeIndex> {
  claim every index in 0..@type_count() {
    is_in(result, index) or not @is_flagged(is_chosen, index)
  }

  claim @are_types_of(result, is_chosen)

  var types = List<TypeIndex>()
  for partition, members in @members {
    if is_chosen[partition] { types.extend(members) }
  }

  types
}
