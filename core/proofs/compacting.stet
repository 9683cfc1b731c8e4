// Shows what a pool keeps when its survivors are compacted. Nothing here is compiled.
import ../amounts { ceiling }
import ../pool { Pool, nodes_are_sound, nothing, renumbered }
import ../survivors { is_thinning, is_trail }
import ./formulas { has_formula, is_cheapest, is_reachable, is_within, own_cost }
import ./optimality { Prices, right_prices_are_cheapest }

// A pool before and after a collection, and all that went into it.
pub spec data Outcome {
  before: Pool,
  prices: Prices,
  roots: List<u32>,
  kept: List<Size>,
  after: Pool,
  symbol_costs: List<u64>,
  new_classes: List<u32>,
  old_classes: List<u32>,
  old_symbols: List<u32>,
}

// This is what pricing, choosing and compacting each claim.
pub spec fn Outcome.is_right(self) -> Bool {
  @before.is_valid()
    and @after.is_valid()
    and @prices.are_right(@before)
    and is_thinning(@before, @prices, @roots, @kept)
    and @before.is_renumbered(@kept, @new_classes, @old_classes)
    and @after.is_copy_of(@before, @kept, @new_classes, @old_symbols)
    and @after.classes_made() == @old_classes.size
    and @symbol_costs.size == @old_symbols.size
    and every new, symbol in @old_symbols { @prices.symbol_costs.get(symbol) == @symbol_costs[new] }
}

pub spec fn Outcome.moved(self, class: Int) -> u32 { @new_classes.get(class) else nothing }

// The old prices, under the new numbers.
spec fn Outcome.new_prices(self) -> Prices {
  Prices {
    symbol_costs: @symbol_costs,
    costs: @old_classes.map(class => @prices.cost(class)),
    nodes: @old_classes.map(class => position_of(@kept, @prices.node(class))),
    ranks: @old_classes.map(class => @prices.rank(class)),
  }
}

spec fn position_of(kept: [Size], node: u32) -> u32 {
  opaque

  claim if kept.size <= nothing and any other in kept { other == node } {
    result < kept.size and kept[result] == node
  }

  u32.wrap(kept.find(Size(node)) else 0)
}

pub proof fn roots_survive(outcome: Outcome) {
  require outcome.is_right()
  claim every root in outcome.roots {
    outcome.moved(root) < outcome.old_classes.size
      and outcome.old_classes[outcome.moved(root)] == root
  }

  nodes_are_sound(outcome.before)
}

// Every class that survives has a finite formula, and the same cheapest cost.
pub proof fn costs_survive(outcome: Outcome, class: Int) {
  require outcome.is_right() and 0 <= class < outcome.after.classes_made()

  spec was = outcome.old_classes[class]
  spec cost = outcome.prices.cost(was)
  claim has_formula(outcome.after, class)
  claim if cost < ceiling() {
    is_cheapest(outcome.before, outcome.prices.symbol_costs, was, cost)
      and is_cheapest(outcome.after, outcome.symbol_costs, class, cost)
  }

  prices_stay_right(outcome)
  right_prices_are_cheapest(outcome.before, outcome.prices, was)
  right_prices_are_cheapest(outcome.after, outcome.new_prices(), class)
}

proof fn node_survives(outcome: Outcome, node: Int) {
  require outcome.is_right() and 0 <= node < outcome.after.nodes.size
  claim node < outcome.kept.size
    and outcome.after.has_node(node)
    and outcome.before.has_node(outcome.kept[node])
  claim outcome.old_classes.get(outcome.after.nodes[node].class)
    == outcome.before.nodes[outcome.kept[node]].class
  claim outcome.after.operand_list(node).size
    == outcome.before.operand_list(outcome.kept[node]).size
  claim every i, operand in outcome.after.operand_list(node) {
    outcome.old_classes.get(operand) == outcome.before.operand_list(outcome.kept[node])[i]
  }

  nodes_are_sound(outcome.before)
  prove every operand in outcome.before.operand_list(outcome.kept[node]) {
    outcome.before.has_member(outcome.kept, operand)
  }
}

proof fn node_cost_stays(outcome: Outcome, node: Int) {
  require outcome.is_right() and 0 <= node < outcome.after.nodes.size
  claim node < outcome.kept.size
    and outcome.new_prices().node_cost(outcome.after, node)
      == outcome.prices.node_cost(outcome.before, outcome.kept[node])

  node_survives(outcome, node)
  prove own_cost(outcome.after, outcome.symbol_costs, node)
    == own_cost(outcome.before, outcome.prices.symbol_costs, outcome.kept[node])
}

proof fn best_node_survives(outcome: Outcome, class: Int) {
  require outcome.is_right() and 0 <= class < outcome.old_classes.size

  spec node = outcome.new_prices().node(class)
  claim node != nothing
    and outcome.after.has_node(node)
    and outcome.after.nodes[node].class == class
  claim outcome.prices.node(outcome.old_classes[class]) != nothing
  claim outcome.kept.get(node) == Size(outcome.prices.node(outcome.old_classes[class]))

  nodes_are_sound(outcome.before)
  nodes_are_sound(outcome.after)
  prove outcome.before.has_member(outcome.kept, outcome.old_classes[class])
}

proof fn prices_stay_right(outcome: Outcome) {
  require outcome.is_right()
  claim outcome.new_prices().are_right(outcome.after)

  (prices, pool) = (outcome.new_prices(), outcome.after)
  prove every class in 0..prices.nodes.size { prices.node(class) != nothing } by {
    best_node_survives(outcome, class)
  }

  prove every class, node in prices.nodes {
    pool.has_node(node)
      and pool.nodes[node].class == class
      and prices.rank(class) > 0
      and prices.cost(class) == min(prices.node_cost(pool, node), ceiling())
      and every operand in pool.operand_list(node) {
        prices.node(operand) != nothing and prices.rank(operand) < prices.rank(class)
      }
  } by {
    best_node_survives(outcome, class)
    node_survives(outcome, node)
    node_cost_stays(outcome, node)
  }

  prove every n, node in pool.nodes { prices.cost(node.class) <= prices.node_cost(pool, n) } by {
    node_survives(outcome, n)
  }
}

pub proof fn survivors_are_reachable(outcome: Outcome, class: Int) {
  require outcome.is_right() and 0 <= class < outcome.after.classes_made()
  claim is_reachable(outcome.after, renumbered(outcome.roots, outcome.new_classes), class)

  prove outcome.before.has_member(outcome.kept, outcome.old_classes[class])
  prove every trail: List<u32> {
    if is_trail(outcome.before, outcome.roots, outcome.kept, trail) {
      is_reachable(outcome.after, renumbered(outcome.roots, outcome.new_classes), class)
    }
  } by {
    trail_is_followed(outcome, trail, trail.size)
  }
}

proof fn trail_is_followed(outcome: Outcome, trail: [u32], steps: Int) {
  require outcome.is_right()
    and is_trail(outcome.before, outcome.roots, outcome.kept, trail)
    and 0 <= steps <= trail.size
  claim every i in 0..steps {
    is_within(
      outcome.after,
      renumbered(outcome.roots, outcome.new_classes),
      outcome.moved(trail[i]),
      steps,
    )
  }

  if steps > 0 { trail_is_followed(outcome, trail, steps - 1) }
}
