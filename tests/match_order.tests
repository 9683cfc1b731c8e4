// The order in which a round applies its matches. Each run here is refused when its pool fills, so
// the graph shows which came first.
import egraph { BudgetTooSmall, Graph, Rule, Stop }
import ./helpers/notation { holding, rule }
import ./helpers/operators { Op, cost_of }
import ./helpers/readings { held_cost, summary }

fn refused(needed: Int) -> Stop {
  :refused(:budget_too_small(BudgetTooSmall { budget: 0, needed }))
}

// Returns what f(a), f(b) and k(c) cost after a run that has room for one more node.
fn costs_after(rules: [Rule<Op>]) -> List<Int> {
  var graph = Graph<Op>.new(cost_of, 7)
  handles = ["f:5(a)", "f:5(b)", "k:5(c)"].map(text => holding(edit graph, text))
  expect summary(graph.run(rules, 0, 100)) == (refused(needed: 6), 1, 0)
  handles.map(handle => held_cost(graph, handle))
}

test "the rule with fewer matches goes first" {
  (for_f, for_k) = (rule("f:5(X)", "g(X)"), rule("k:5(X)", "g(X)"))
  expect costs_after([for_f, for_k]) == [6, 6, 2]
  expect costs_after([for_k, for_f]) == [6, 6, 2]
}

test "rules that take as many matches go in the order listed" {
  (for_f, for_k) = (rule("f:5(X)", "g(X)", cap: 1), rule("k:5(X)", "g(X)"))
  expect costs_after([for_f, for_k]) == [6, 2, 6]
  expect costs_after([for_k, for_f]) == [6, 6, 2]
}

test "matches that overlap come last" {
  var graph = Graph<Op>.new(cost_of, 7)
  handle = holding(edit graph, "f:5(f:5(f:5(f:5(a))))")
  expect summary(graph.run([rule("f:5(f:5(X))", "g(X)")], 0, 100)) == (refused(needed: 3), 1, 0)
  expect graph.node_count() == 7 and held_cost(graph, handle) == 3
}
