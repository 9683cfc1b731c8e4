// What keeps the pool's tables in step with its nodes.
part of pool

// A link always leads to a lower rank, and skips no member of its list. That says which nodes or
// uses a list has, without following it.
spec data Ranks { nodes: List<Int>, uses: List<Int> }

spec fn rank_above(ranks: [Int], next: u32) -> Int { (ranks.get(next) else 0) + 1 }

spec fn Ranks.with_node_before(self, node: u32, next: u32) -> Ranks {
  if node >= @nodes.size { return self }
  Ranks { ..self, nodes: @nodes.with_item_at(node, rank_above(@nodes, next)) }
}

spec fn Ranks.with_new_use(self, next: u32) -> Ranks {
  Ranks { ..self, uses: @uses + [rank_above(@uses, next)] }
}

spec fn Ranks.with_use_before(self, at: u32, next: u32) -> Ranks {
  if at >= @uses.size { return self }
  Ranks { ..self, uses: @uses.with_item_at(at, rank_above(@uses, next)) }
}

// Partway through a merge, the class that lost still has the ends of its two lists.
spec data Loser { class: u32, first_node: u32, first_use: u32 }

spec fn no_loser() -> Loser {
  Loser { class: nothing, first_node: nothing, first_use: nothing }
}

spec fn Pool.is_valid_with(self, loser: Loser) -> Bool {
  @is_linked(loser) and @indexes_all_but(nothing)
}

spec fn Pool.is_linked(self, loser: Loser) -> Bool {
  @has_layout()
    and has_leaders(@classes, @leaders)
    and (loser.class == nothing
      or (loser.class < @classes.size and not is_root(@classes, loser.class)))
    and lists_nodes(@nodes, @classes, @ranks.nodes, loser.class, loser.first_node)
    and lists_uses(@uses, @operands, @classes, @ranks.uses, loser.class, loser.first_use)
    and @lists_live_uses(loser)
    and @has_hashes()
}

spec fn is_root(classes: [Class], class: Int) -> Bool {
  0 <= class < classes.size and classes[class].parent == class
}

spec fn has_leaders(classes: [Class], leaders: [u32]) -> Bool {
  opaque
  leaders.size == classes.size and every c, class in classes {
    class.parent < classes.size
      and leaders[class.parent] == leaders[c]
      and is_root(classes, leaders[c])
      and if class.parent == c {
        leaders[c] == c
      } else {
        class.first_node == nothing and class.first_use == nothing
      }
  }
}

spec fn Node.owns(self, at: Int) -> Bool { @first_operand <= at < @first_operand + @arity }

// The operands are in the order of their nodes, and each one's use names its node.
spec fn Pool.has_layout(self) -> Bool {
  @nodes.size <= max_size
    and @operands.size <= max_size
    and @classes.size <= max_size
    and @uses.size == @operands.size
    and has_owners(@nodes, @uses)
}

spec fn has_owners(nodes: [Node], uses: [Use]) -> Bool {
  opaque
  (every node in nodes { node.first_operand + node.arity <= uses.size })
    and (every n, node in nodes {
      every m, later in nodes {
        if n < m { node.first_operand + node.arity <= later.first_operand }
      }
    })
    and (every at, use in uses { use.node < nodes.size and nodes[use.node].owns(at) })
    and every n, node in nodes {
      every at, use in uses {
        if node.owns(at) { use.node == n }
      }
    }
}

spec fn node_head(classes: [Class], class: Int, loser: u32, rest: u32) -> u32 {
  if class == loser {
    rest
  } else if 0 <= class < classes.size {
    classes[class].first_node
  } else {
    nothing
  }
}

spec fn is_member(nodes: [Node], node: u32, class: Int) -> Bool {
  node < nodes.size and nodes[node].class == class
}

// Each class's list has just its live nodes.
spec fn lists_nodes(nodes: [Node], classes: [Class], ranks: [Int], loser: u32, rest: u32) -> Bool {
  opaque
  ranks.size == nodes.size
    and (rest == nothing or (loser != nothing and is_member(nodes, rest, loser)))
    and (every c, class in classes {
      class.first_node == nothing or is_member(nodes, class.first_node, c)
    })
    and (every n, node in nodes {
      if node.class != nothing {
        head = node_head(classes, node.class, loser, rest)
        head != nothing
          and head < nodes.size
          and ranks[n] <= ranks[head]
          and (node.next == nothing
            or (is_member(nodes, node.next, node.class) and ranks[node.next] < ranks[n]))
      }
    })
    and (every n, node in nodes {
      if node.class != nothing and node.class != loser {
        if node.previous == nothing {
          node_head(classes, node.class, loser, rest) == n
        } else {
          is_member(nodes, node.previous, node.class) and nodes[node.previous].next == n
        }
      }
    })
    and every n, node in nodes {
      every m, other in nodes {
        if node.class != nothing and other.class == node.class and m != n and ranks[m] <= ranks[n] {
          node.next != nothing and node.next < nodes.size and ranks[m] <= ranks[node.next]
        }
      }
    }
}

spec fn use_head(classes: [Class], class: Int, loser: u32, rest: u32) -> u32 {
  if class == loser {
    rest
  } else if 0 <= class < classes.size {
    classes[class].first_use
  } else {
    nothing
  }
}

// A dead node's use stays on its class's list until that class loses a merge.
spec fn is_listed(
  operands: [u32],
  classes: [Class],
  ranks: [Int],
  at: Int,
  loser: u32,
  rest: u32,
) -> Bool {
  0 <= at < operands.size
    and ranks.size == operands.size
    and (is_root(classes, operands[at])
      or (operands[at] == loser
        and rest != nothing
        and rest < ranks.size
        and ranks[at] <= ranks[rest]))
}

// Each leader's list has just the operands that name it.
spec fn lists_uses(
  uses: [Use],
  operands: [u32],
  classes: [Class],
  ranks: [Int],
  loser: u32,
  rest: u32,
) -> Bool {
  opaque
  ranks.size == uses.size
    and operands.size == uses.size
    and (every operand in operands { operand < classes.size })
    and (rest == nothing or operands.get(rest) == loser)
    and (every c, class in classes {
      class.first_use == nothing
        or (class.first_use < operands.size and operands[class.first_use] == c)
    })
    and (every at, use in uses {
      if is_listed(operands, classes, ranks, at, loser, rest) {
        head = use_head(classes, operands[at], loser, rest)
        head != nothing
          and head < uses.size
          and ranks[at] <= ranks[head]
          and (use.next == nothing
            or (use.next < uses.size
              and operands[use.next] == operands[at]
              and ranks[use.next] < ranks[at]))
      }
    })
    and every at, use in uses {
      every other in 0..uses.size {
        if is_listed(operands, classes, ranks, at, loser, rest)
            and operands[other] == operands[at]
            and other != at
            and ranks[other] <= ranks[at] {
          use.next != nothing and use.next < uses.size and ranks[other] <= ranks[use.next]
        }
      }
    }
}

spec fn Pool.lists_live_uses(self, loser: Loser) -> Bool {
  opaque
  every at, use in @uses {
    if @has_node(use.node) {
      is_listed(@operands, @classes, @ranks.uses, at, loser.class, loser.first_use)
    }
  }
}

spec fn plain_hash(symbol: u32, operands: [u32]) -> u32 {
  last = operands.last() else return hash_term(nothing, symbol)
  plain_hash(symbol, operands[..operands.size - 1]) +% hash_term(u32.wrap(operands.size - 1), last)
}

proof fn hash_follows_change(symbol: u32, operands: [u32], position: u32, class: u32) {
  require position < operands.size
  claim plain_hash(symbol, operands.with_item_at(position, class))
    == plain_hash(symbol, operands)
      -% hash_term(position, operands[position])
      +% hash_term(position, class)

  rest = operands[..operands.size - 1]
  if position < rest.size { hash_follows_change(symbol, rest, position, class) }
}

spec fn Pool.has_hashes(self) -> Bool {
  opaque
  every n, node in @nodes { node.hash == plain_hash(node.symbol, @operand_list(n)) }
}

// The lookup table has every live node but this one, and no two of those are twins.
spec fn Pool.indexes_all_but(self, missing: u32) -> Bool {
  opaque
  @lookup.is_valid()
    and (every hash: u32 {
      every n: u32 {
        @lookup.has(hash, n) == (@has_node(n) and n != missing and @nodes[n].hash == hash)
      }
    })
    and every n in 0..@nodes.size {
      every m in 0..@nodes.size {
        if @has_node(n) and @has_node(m) and n != m and n != missing and m != missing {
          @nodes[n].symbol != @nodes[m].symbol or @operand_list(n) != @operand_list(m)
        }
      }
    }
}

// Every node has the symbol and the operands that it had in the other pool.
spec fn Pool.has_contents_of(self, other: Pool) -> Bool {
  other.nodes.size <= @nodes.size and every n, node in other.nodes {
    @nodes[n].symbol == node.symbol and @operand_list(n) == other.operand_list(n)
  }
}

// Each old number that has a new one is listed there, and nothing else is.
spec fn are_inverses(new_numbers: [u32], old_numbers: [u32]) -> Bool {
  (every number, new in new_numbers {
    new == nothing or (new < old_numbers.size and old_numbers[new] == number)
  })
    and every new, number in old_numbers {
      number < new_numbers.size and new_numbers[number] == new
    }
}

pub proof fn nodes_are_sound(pool: Pool) {
  require pool.is_valid()
  claim pool.nodes.size <= max_size and pool.classes_made() <= pool.nodes.size
  claim every class in 0..pool.classes_made() {
    pool.is_leader(pool.leader_of(class))
      and pool.is_leader(class) == (pool.leader_of(class) == class)
  }

  claim every n, node in pool.nodes {
    pool.operand_list(n).size == node.arity and node.arity <= max_size
  }

  claim every node in pool.nodes {
    if node.class != nothing { pool.is_leader(node.class) }
  }

  claim every n, node in pool.nodes {
    every operand in pool.operand_list(n) {
      if node.class != nothing { pool.is_leader(operand) }
    }
  }
}

proof fn operands_come_in_order(pool: Pool, kept: [Size], done: Int) {
  require pool.is_valid() and pool.is_closed(kept) and 0 <= done < kept.size
  claim every node in kept { pool.has_node(node) }
  claim every j in done + 1..kept.size {
    pool.nodes[kept[done]].first_operand + pool.nodes[kept[done]].arity
      <= pool.nodes[kept[j]].first_operand
  }
}

// If the next node's copy had a twin in the new pool, the node would have had one in the old.
proof fn copy_is_new(
  source: Pool,
  pool: Pool,
  kept: [Size],
  done: Int,
  new_classes: [u32],
  old_classes: [u32],
  old_symbols: [u32],
  symbol: u32,
) {
  require source.is_valid() and source.is_closed(kept) and 0 <= done < kept.size
  require source.is_renumbered(kept, new_classes, old_classes)
  require pool.is_copy_of(source, kept[..done], new_classes, old_symbols)
  require old_symbols.get(symbol) == source.nodes[kept[done]].symbol
  claim every n in 0..done {
    not pool.has_contents(n, symbol, renumbered(source.operand_list(kept[done]), new_classes))
  } by {
    numbers_are_reversible(source, kept, kept[n], new_classes, old_classes)
  }
}

proof fn numbers_are_reversible(
  pool: Pool,
  kept: [Size],
  node: Size,
  new_classes: [u32],
  old_classes: [u32],
) {
  require pool.is_valid()
    and pool.is_closed(kept)
    and kept.has(node)
    and pool.is_renumbered(kept, new_classes, old_classes)
  claim renumbered(renumbered(pool.operand_list(node), new_classes), old_classes)
    == pool.operand_list(node)

  nodes_are_sound(pool)
}
