// Shows that a merge makes equal all that follows from it, and nothing else. Each of its steps
// leaves the same labelings allowed.
part of pool

spec fn joins(pairs: [(u32, u32)], labels: [u32]) -> Bool {
  every pair in pairs { label_of(labels, pair.0) == label_of(labels, pair.1) }
}

// Some live node has this symbol, and these labels for its operands and its class.
spec fn Pool.has_labeled(self, labels: [u32], symbol: u32, operands: [u32], class: u32) -> Bool {
  opaque
  any n, node in @nodes {
    @has_node(n)
      and node.symbol == symbol
      and labeled(@operand_list(n), labels) == operands
      and label_of(labels, node.class) == class
  }
}

spec fn Pool.has_same_nodes(self, other: Pool, labels: [u32]) -> Bool {
  every symbol: u32 {
    every operands: List<u32> {
      every class: u32 {
        @has_labeled(labels, symbol, operands, class)
          == other.has_labeled(labels, symbol, operands, class)
      }
    }
  }
}

// The labelings that this pool and its pending merges allow are those that the other's did, and
// under each of them the two have the same nodes.
spec fn Pool.means_the_same(
  self,
  pending: [(u32, u32)],
  other: Pool,
  other_pending: [(u32, u32)],
) -> Bool {
  opaque
  every labels: List<u32> {
    (@allows(labels) and joins(pending, labels))
        == (other.allows(labels) and joins(other_pending, labels))
      and if @allows(labels) and joins(pending, labels) { @has_same_nodes(other, labels) }
  }
}

// The two pools differ only in which names they use for equal classes.
spec fn Pool.is_renaming_of(self, other: Pool) -> Bool {
  @leaders == other.leaders and @nodes.size == other.nodes.size and every n, node in @nodes {
    node.symbol == other.nodes[n].symbol
      and @has_node(n) == other.has_node(n)
      and @leader_of(node.class) == @leader_of(other.nodes[n].class)
      and labeled(@operand_list(n), @leaders) == labeled(other.operand_list(n), @leaders)
  }
}

proof fn renaming_means_the_same(before: Pool, after: Pool, pending: [(u32, u32)]) {
  require after.is_renaming_of(before)
    and has_leaders(after.classes, after.leaders)
    and after.classes.size <= max_size
  claim after.means_the_same(pending, before, pending)

  prove every labels: List<u32> { after.allows(labels) == before.allows(labels) } by {
    if follows_leaders(after.leaders, labels) {
      prove every n in 0..after.nodes.size {
        label_of(labels, after.nodes[n].class) == label_of(labels, before.nodes[n].class)
          and labeled(after.operand_list(n), labels) == labeled(before.operand_list(n), labels)
      }
    }
  }
}

proof fn union_means_the_pair(
  before: Pool,
  after: Pool,
  first: u32,
  second: u32,
  winner: u32,
  loser: u32,
  pending: [(u32, u32)],
) {
  require has_leaders(before.classes, before.leaders)
    and first < before.leaders.size
    and second < before.leaders.size
  require (winner, loser) == (before.leader_of(first), before.leader_of(second))
    or (loser, winner) == (before.leader_of(first), before.leader_of(second))
  require after.leaders
    == before.leaders.map(leader => if leader == loser { winner } else { leader })
  require after.nodes == before.nodes and after.operands == before.operands
  claim after.means_the_same(pending, before, pending + [(first, second)])
}

// A twin says nothing that the other doesn't, apart from that their classes are equal.
proof fn twin_means_the_pair(
  before: Pool,
  after: Pool,
  node: u32,
  twin: u32,
  pending: [(u32, u32)],
) {
  require node != twin
    and before.has_node(node)
    and before.has_contents(twin, before.nodes[node].symbol, before.operand_list(node))
  require after.leaders == before.leaders
    and after.nodes.size == before.nodes.size
    and after.has_contents_of(before)
  require every n, left in after.nodes {
    left.class == if n == max(node, twin) { nothing } else { before.nodes[n].class }
  }

  spec pair = (before.nodes[node].class, before.nodes[twin].class)
  claim after.means_the_same(pending + [pair], before, pending)
}

proof fn leaders_are_allowed(pool: Pool) {
  require pool.is_valid()
  claim pool.leaders.size == pool.classes.size
    and pool.leaders.size <= max_size
    and pool.allows(pool.leaders)
  claim every n, node in pool.nodes {
    if pool.has_node(n) {
      labeled(pool.operand_list(n), pool.leaders) == pool.operand_list(n)
        and pool.leader_of(node.class) == node.class
    }
  }

  prove every n in 0..pool.nodes.size {
    if pool.has_node(n) {
      labeled(pool.operand_list(n), pool.leaders) == pool.operand_list(n)
    }
  }
}

proof fn same_meaning_is_closure(before: Pool, after: Pool, first: u32, second: u32) {
  require after.is_valid() and after.means_the_same([], before, [(first, second)])
  claim after.is_closure_of(before, first, second) and after.has_merged_nodes_of(before)

  leaders_are_allowed(after)
  prove after.has_same_nodes(before, after.leaders)
  prove every was in 0..before.nodes.size {
    if before.has_node(was) {
      any node in 0..after.nodes.size { after.is_merged_node(node, before, was) }
    }
  } by {
    node_is_labeled(before, after.leaders, was)
  }

  prove every node in 0..after.nodes.size {
    if after.has_node(node) {
      any was in 0..before.nodes.size { after.is_merged_node(node, before, was) }
    }
  } by {
    node_is_labeled(after, after.leaders, node)
  }
}

proof fn node_is_labeled(pool: Pool, labels: [u32], node: Int) {
  claim if pool.has_node(node) {
    operands = labeled(pool.operand_list(node), labels)
    class = label_of(labels, pool.nodes[node].class)
    pool.has_labeled(labels, pool.nodes[node].symbol, operands, class)
  }
}
