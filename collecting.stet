// Thins a graph to a budget of nodes. core/costs.stet finds the cheapest formulas,
// core/survivors.stet chooses the nodes to keep, and core/pool.stet copies them to a new pool.
part of egraph

// The cheapest formulas of the held results have `needed` nodes between them.
pub data BudgetTooSmall { budget: Int, needed: Int }

BudgetTooSmall is Shown {
  fn text(self) -> Text {
    "the held results need {@needed} nodes, and the budget is {@budget}"
  }
}

// What a collection did. It takes four bytes for each old class, so drop it when you're done.
pub type Collection {
  pub readonly nodes_kept: Size,
  pub readonly nodes_removed: Size,
  pub readonly classes_kept: Size,
  pub readonly classes_removed: Size,
  moves: Moves,
}

// Returns the new name of a class from just before this collection, or none if it was removed. Use
// it to carry over a table of your own, such as the facts that you know about each class.
pub fn Collection.moved(self, class: Class) -> Class? fails StaleClass {
  claim succeeds == @moves.knows(class)

  @moves.moved(class)
}

// Returns the smallest budget that `collect` would accept now.
pub fn Graph.min_budget(self) -> Size fails CostOverflow {
  claim fails == any class in @held_classes() { @overflows(class) }

  costs = @costs()
  Survivors.of(@pool, costs, @roots(costs)).node_count()
}

// Thins the graph to at most `budget` nodes, and frees the rest of its memory. It keeps the
// cheapest formula of every held result, and spends what's left on the nodes that would add
// least to a held result's cost. Handles stay valid, and classes become stale.
pub fn Graph.collect(edit self, budget: Int) -> Collection fails BudgetTooSmall | CostOverflow {
  claim if fails { identical(self, old self) }

  // The new classes are numbered above all the old ones, so `leader` refuses an old name.
  claim if succeeds {
    @first_class == old @first_class + (old @pool).classes_made()
  }

  // A budget is refused exactly when it's below `min_budget`, unless a cost overflows.
  claim if any class in (old self).held_classes() { (old self).overflows(class) } {
    fails CostOverflow
  }

  claim if (old self).min_budget() returns needed {
    if budget < needed {
      fails BudgetTooSmall { budget, needed }
    } else {
      succeeds and @pool_size() >= needed
    }
  }

  claim if succeeds { @pool_size() <= budget and @node_count() == @pool_size() }

  // No operator outlives its last node.
  claim if succeeds {
    every symbol in 0..@operators.size {
      any node in @pool.nodes { node.symbol == symbol }
    }
  }

  // Every handle lasts, and the cheapest cost of its class is exactly unchanged.
  claim if succeeds {
    @held.keys() == (old @held).keys() and @next_handle == old @next_handle
  }

  claim if succeeds {
    every i, was in (old self).held_classes() {
      any cost: Total {
        (old self).is_cheapest(was, cost.value) and @is_cheapest(@held_classes()[i], cost.value)
      }
    }
  }

  claim if succeeds {
    every class in @held_classes() { not @overflows(class) }
  }

  // Handles that were equal stay equal, and those that weren't stay apart.
  claim if succeeds {
    every i, a in (old self).held_classes() {
      every j, b in (old self).held_classes() {
        (@held_classes()[i] == @held_classes()[j]) == (a == b)
      }
    }
  }

  // So do the other classes that survive, under the names that `moved` gives them.
  claim if succeeds {
    every a, new_a in result.moves.new_classes {
      every b, new_b in result.moves.new_classes {
        were_equal = (old @pool).leader_of(a) == (old @pool).leader_of(b)
        if new_a != nothing { @pool.is_leader(new_a) and (new_a == new_b) == were_equal }
      }
    }
  }

  // Every class that survives has a finite formula, and a held result reaches it.
  claim if succeeds {
    every class in 0..@pool.classes_made() { has_formula(@pool, class) }
  }

  claim if succeeds {
    every class in 0..@pool.classes_made() { is_reachable(@pool, @held_classes(), class) }
  }

  // Every node that survives is an old one, with its classes renamed as `moved` says.
  claim if succeeds {
    every node in 0..@pool.nodes.size {
      any was in 0..old @pool.nodes.size {
        @is_moved_node(node, old self, was, result.moves.new_classes)
      }
    }
  }

  // The answer has the counts, and says where each held class went.
  claim if succeeds {
    result.nodes_kept == @node_count() and result.classes_kept == @pool.classes_made()
  }

  claim if succeeds {
    result.moves.old_first_class == old @first_class
      and result.moves.new_first_class == @first_class
      and result.moves.new_classes.size == (old @pool).classes_made()
  }

  claim if succeeds {
    @held_classes() == renumbered((old self).held_classes(), result.moves.new_classes)
  }

  // The least budget has no room to spare, since it leaves each class just one node.
  claim if succeeds and (old self).min_budget() returns needed and budget == needed {
    @pool.nodes.all_distinct(node => node.class)
  }

  (collection, _) = @collect_and_list(budget)
  collection
}

// Does all the work of `collect`, and also returns the old number of each new node, which only a
// run needs. The claims above are proved from this body. It's inline so that a run's are too.
inline fn Graph.collect_and_list(edit self, budget: Int) -> (Collection, List<Size>) {
  Thinning { kept, prices } = @thinning(budget)
  Compacted { pool, new_classes, old_symbols, old_classes } = @pool.compacted(kept, @operators.size)
  collection = Collection {
    nodes_kept: pool.live_count(),
    nodes_removed: @node_count() - pool.live_count(),
    classes_kept: pool.leader_count,
    classes_removed: @class_count() - pool.leader_count,
    moves: Moves {
      old_first_class: @first_class,
      new_first_class: @first_class + @pool.classes_made(),
      new_classes,
    },
  }

  for _, edit class in @held { class = collection.moves.new_classes[class] }
  @held.shrink_to_fit()
  @operand_buffer = []
  @operators = Map.of(old_symbols, at => (copy @operators.key_at(at), @operators.value_at(at)))
  @first_class = collection.moves.new_first_class
  @pool = pool

  spec outcome = Outcome {
    before: old @pool,
    prices,
    roots: (old self).held_classes(),
    kept,
    after: @pool,
    symbol_costs: @symbol_costs(),
    new_classes: collection.moves.new_classes,
    old_classes,
    old_symbols,
  }

  prove @operators.size == old_symbols.size and every new, entry in @operators.entry_list() {
    identical(entry, (old @operators).entry_list()[old_symbols[new]])
  }

  proof collection_keeps_promises(old self, self, outcome)
  (collection, kept)
}

type Thinning { kept: List<Size>, prices: ProofOnly<Prices> }

// This is a function of its own so that its tables are freed before the new pool is allocated.
fn Graph.thinning(self, budget: Int) -> Thinning {
  claim if any class in @held_classes() { @overflows(class) } { fails CostOverflow }
  claim if @min_budget() returns needed {
    if budget < needed {
      fails BudgetTooSmall { budget, needed }
    } else {
      succeeds
        and result.kept.size >= needed
        and (budget > needed or has_only_best(@pool, result.prices, result.kept))
    }
  }

  claim if succeeds { result.kept.size <= budget and @is_priced_by(result.prices) }
  claim if succeeds {
    is_thinning(@pool, result.prices, @held_classes(), result.kept)
  }

  claim if succeeds {
    every class in @held_classes() { result.prices.cost(class) < cost_limit() }
  }

  costs = @costs()
  roots = @roots(costs)
  var survivors = Survivors.of(@pool, costs, roots)
  needed = survivors.node_count()
  if needed > budget { fail BudgetTooSmall { budget, needed } }

  survivors.spend(@pool, costs, roots, budget)
  kept = survivors.nodes(costs)
  proof listed_nodes_are_right(survivors, @pool, costs.prices(), roots, kept)
  Thinning { kept, prices: proof_only(costs.prices()) }
}

// Returns the held classes. If a cost overflowed, a collection might drop the cheapest formula.
fn Graph.roots(self, costs: Costs) -> List<u32> {
  proved require @is_priced_by(costs.prices())
  claim fails == any class in @held_classes() { @overflows(class) }
  claim if succeeds {
    result == @held_classes()
      and every class in result { costs.prices().cost(class) < cost_limit() }
  }

  // With `map` in place of this loop, the release of a program that imports us isn't proved.
  var roots = List<u32>()
  for _, class in @held { roots.push(@pool.leader(class)) }
  for root in roots { @check_cost(costs, root) }

  roots
}
