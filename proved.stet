// The package's promises as a user would check them, by public calls alone. Each function is proved
// to return true for every graph. Users can't import this file.
import ./egraph {
  BudgetTooSmall, Class, Graph, Handle, Patience, RoundLimit, Rule, StaleClass, StaleHandle,
}

pub fn held_cost_is_unchanged(edit graph: Graph<Int>, handle: Handle, budget: Int) -> Bool {
  claim succeeds and result

  before = graph.cheapest().cost(graph.class_of(handle)) catch _ { return true }
  _ = graph.collect(budget) catch _ { return true }
  graph.cheapest().cost(graph.class_of(handle)) == before
}

// A collection never leaves a held result without a formula, even if `cost` can't say what it
// costs.
pub fn held_formula_is_given(edit graph: Graph<Int>, handle: Handle, budget: Int) -> Bool {
  claim succeeds and result

  _ = graph.class_of(handle) catch _ { return true }
  _ = graph.collect(budget) catch _ { return true }
  _ = graph.cheapest().formula(graph.class_of(handle)) catch _ { return false }
  true
}

pub fn handles_stay_equal_or_unequal(
  edit graph: Graph<Int>,
  a: Handle,
  b: Handle,
  budget: Int,
) -> Bool {
  claim succeeds and result

  before = graph.are_equal(graph.class_of(a), graph.class_of(b)) catch StaleHandle(_) {
    return true
  }

  _ = graph.collect(budget) catch _ { return true }
  graph.are_equal(graph.class_of(a), graph.class_of(b)) == before
}

pub fn survivors_stay_equal_or_unequal(
  edit graph: Graph<Int>,
  a: Class,
  b: Class,
  budget: Int,
) -> Bool {
  claim succeeds and result

  before = graph.are_equal(a, b) catch _ { return true }
  collection = graph.collect(budget) catch _ { return true }
  (some(new_a), some(new_b)) = (collection.moved(a), collection.moved(b)) else return true
  graph.are_equal(new_a, new_b) == before
}

pub fn min_budget_is_the_limit(edit graph: Graph<Int>, budget: Int) -> Bool {
  claim succeeds and result

  needed = graph.min_budget() catch _ { return true }
  collection = graph.collect(budget) catch BudgetTooSmall(_) { return budget < needed }
  needed <= collection.nodes_kept <= budget and graph.node_count() == collection.nodes_kept
}

pub fn old_class_is_refused(edit graph: Graph<Int>, class: Class, budget: Int) -> Bool {
  claim succeeds and result

  _ = graph.find(class) catch _ { return true }
  _ = graph.collect(budget) catch _ { return true }
  _ = graph.find(class) catch StaleClass(_) { return true }
  false
}

pub fn moved_follows_the_handle(edit graph: Graph<Int>, handle: Handle, budget: Int) -> Bool {
  claim succeeds and result

  before = graph.class_of(handle) catch _ { return true }
  collection = graph.collect(budget) catch _ { return true }
  collection.moved(before) == graph.class_of(handle)
}

pub fn merge_spreads_upward(edit graph: Graph<Int>, operator: Int, a: Class, b: Class) -> Bool {
  claim succeeds and result

  (left, right) = (graph.lookup(operator, [a]), graph.lookup(operator, [b])) catch _ { return true }
  (some(above_a), some(above_b)) = (left, right) else return true
  graph.merge(a, b)
  graph.are_equal(above_a, above_b)
}

pub fn run_raises_no_held_cost(
  edit graph: Graph<Int>,
  handle: Handle,
  rules: [Rule<Int>],
  budget: Int,
  limit: RoundLimit,
  patience: Patience?,
) -> Bool {
  claim succeeds and result

  before = graph.cheapest().cost(graph.class_of(handle)) catch _ { return true }
  _ = graph.run(rules, budget, limit, patience)
  graph.cheapest().cost(graph.class_of(handle)) <= before
}

pub fn run_follows_the_handle(
  edit graph: Graph<Int>,
  handle: Handle,
  rules: [Rule<Int>],
  budget: Int,
  limit: RoundLimit,
) -> Bool {
  claim succeeds and result

  before = graph.class_of(handle) catch _ { return true }
  run = graph.run(rules, budget, limit)
  run.moved(before) == graph.class_of(handle)
}

pub fn class_is_stale_if_the_run_collected(
  edit graph: Graph<Int>,
  class: Class,
  rules: [Rule<Int>],
  budget: Int,
  limit: RoundLimit,
) -> Bool {
  claim succeeds and result

  _ = graph.find(class) catch _ { return true }
  run = graph.run(rules, budget, limit)
  name = graph.find(class) catch StaleClass(_) { return run.collections > 0 }
  run.collections == 0 and run.moved(class) == name
}
