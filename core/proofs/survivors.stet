// What's true of the survivors while they're being chosen.
part of survivors

spec fn Survivors.is_choice(self, pool: Pool, prices: Prices, node: Int) -> Bool {
  pool.has_node(node)
    and (prices.node(pool.nodes[node].class) == node or any other in @runners_up { other == node })
}

spec fn Survivors.lists_kept(self) -> Bool {
  opaque
  @classes.all_distinct(class => class)
    and every class: u32 { @is_kept.has(class) == @classes.has(class) }
}

// Each class is a root, or is an operand of a surviving node in an earlier class.
spec fn Survivors.are_wanted(self, pool: Pool, prices: Prices, roots: [u32]) -> Bool {
  opaque
  every i, class in @classes {
    roots.has(class) or any node in 0..pool.nodes.size {
      @is_choice(pool, prices, node)
        and pool.operand_list(node).has(class)
        and @classes[..i].has(pool.nodes[node].class)
    }
  }
}

spec fn has_operands(classes: [u32], pool: Pool, node: u32) -> Bool {
  pool.has_node(node) and every operand in pool.operand_list(node) { classes.has(operand) }
}

// The operands of every runner-up have been kept, and so have those of the first few classes' best
// nodes.
spec fn Survivors.is_traced(self, pool: Pool, prices: Prices, count: Int) -> Bool {
  opaque
  0 <= count <= @classes.size
    and (every i in 0..count { has_operands(@classes, pool, prices.node(@classes[i])) })
    and every node in @runners_up {
      has_operands(@classes, pool, node) and @classes.has(pool.nodes[node].class)
    }
}

spec fn Frontier.waiting(self) -> [Candidate] { @candidates.items() + @too_costly.items() }

spec fn Frontier.is_within(self, pool: Pool, classes: [u32]) -> Bool {
  every candidate in @waiting() {
    pool.has_node(candidate.node) and classes.has(pool.nodes[candidate.node].class)
  }
}

pub proof fn listed_nodes_are_right(
  survivors: Survivors,
  pool: Pool,
  prices: Prices,
  roots: [u32],
  kept: [Size],
) {
  require pool.is_valid() and prices.are_right(pool) and survivors.are_right(pool, prices, roots)
  require survivors.lists_nodes(prices, kept)
  claim is_thinning(pool, prices, roots, kept)
  claim survivors.classes.size <= kept.size <= survivors.classes.size + survivors.runners_up.size
  claim if survivors.runners_up.size == 0 { has_only_best(pool, prices, kept) }

  classes = survivors.classes
  prove every j in 0..kept.size {
    every i in 0..j { kept[i] < kept[j] }
  }

  prove every class in classes {
    pool.has_node(prices.node(class)) and pool.nodes[prices.node(class)].class == class
  }

  prove every class in classes { pool.has_member(kept, class) }
  prove every node in kept { pool.has_node(node) and classes.has(pool.nodes[node].class) }
  prove every node in kept {
    every operand in pool.operand_list(node) { classes.has(operand) }
  }

  prove every node in 0..pool.nodes.size {
    if survivors.is_choice(pool, prices, node) and classes.has(pool.nodes[node].class) {
      any listed in kept { listed == node }
    }
  }

  prove is_trail(pool, roots, kept, classes)

  best = classes.map(class => Int(prices.node(class)))
  prove every class in classes { best.has(prices.node(class)) }
  others = survivors.runners_up.map(node => Int(node))
  pigeonhole(kept, node => Int(node), best + others)
  numbers = kept.map(node => Int(node))
  pigeonhole(classes, class => Int(prices.node(class)), numbers)
}
