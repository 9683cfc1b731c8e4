// Carries what's known of a thinned pool over to the graph's operators and handles.
part of egraph

proof fn collection_keeps_promises<Op: Key + Copy + Owned>(
  before: Graph<Op>,
  after: Graph<Op>,
  outcome: Outcome,
) {
  require identical(outcome.before, before.pool) and identical(outcome.after, after.pool)
  require outcome.is_right() and after.pool.has_only_leaders(outcome.old_classes.size)
  require before.is_priced_by(outcome.prices) and outcome.symbol_costs == after.symbol_costs()
  require outcome.roots == before.held_classes()
  require every root in outcome.roots { outcome.prices.cost(root) < cost_limit() }
  require after.operators.size == outcome.old_symbols.size
    and every new, entry in after.operators.entry_list() {
      identical(some(entry), before.operators.entry_list().get(outcome.old_symbols[new]))
    }

  require after.held.size == before.held.size and every i, entry in before.held.entry_list() {
    after.held.entry_list()[i].value == outcome.moved(entry.value)
  }

  spec roots = after.held_classes()
  claim roots == renumbered(outcome.roots, outcome.new_classes)
  claim every i, root in roots { outcome.old_classes.get(root) == outcome.roots[i] }
  claim every i, was in outcome.roots {
    before.is_cheapest(was, outcome.prices.cost(was))
      and after.is_cheapest(roots[i], outcome.prices.cost(was))
  }

  claim every root in roots { not after.overflows(root) }
  claim every class in 0..after.pool.classes_made() {
    has_formula(after.pool, class) and is_reachable(after.pool, roots, class)
  }

  claim every node, was in outcome.kept {
    after.is_moved_node(node, before, was, outcome.new_classes)
  }

  claim if has_only_best(before.pool, outcome.prices, outcome.kept) {
    after.pool.nodes.all_distinct(node => node.class)
  }

  nodes_are_sound(before.pool)
  nodes_are_sound(after.pool)

  // Each root's new number leads back to it, so different roots stay apart.
  roots_survive(outcome)
  prove roots == renumbered(outcome.roots, outcome.new_classes)
  prove every i, was in outcome.roots {
    before.is_cheapest(was, outcome.prices.cost(was))
      and after.is_cheapest(roots[i], outcome.prices.cost(was))
  } by {
    costs_survive(outcome, outcome.moved(was))
  }

  prove every class in 0..after.pool.classes_made() {
    has_formula(after.pool, class) and is_reachable(after.pool, roots, class)
  } by {
    costs_survive(outcome, class)
    survivors_are_reachable(outcome, class)
  }
}
