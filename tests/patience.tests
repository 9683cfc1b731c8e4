import egraph { Class, Graph, Rule, Stop }
import ./helpers/notation { holding, rule, term }
import ./helpers/operators { Op, cost_of, new_graph, op, tower }
import ./helpers/readings { held_cost, summary }

// Holds an operator over a formula that costs 2^(height + 1) - 1.
fn hold_over_tower(edit graph: Graph<Op>, operator: Op, height: Int) -> Class {
  root = graph.add(operator, [tower(edit graph, height)])
  _ = graph.hold(root)
  root
}

// Returns rules that turn each of these operators into the next, which takes a round each.
fn steps(operators: [Str]) -> List<Rule<Op>> {
  List.filled_by(operators.size - 1, i => rule("{operators[i]}(X)", "{operators[i + 1]}(X)"))
}

test "a run that gains nothing stalls, even in its last round" {
  (limit, stop, rounds) = each((100, Stop.stalled, 3), (3, Stop.stalled, 3), (2, Stop.limit, 2))
  var graph = new_graph()
  _ = holding(edit graph, "f(a)")
  run = graph.run([rule("f(X)", "f(g(X))")], 1000, limit, patience: 3)
  expect summary(run) == (stop, rounds, 0) and graph.node_count() == 2 + 2 * rounds
}

test "a gain of 1 counts, however large the cost is below 2^1024" {
  var graph = new_graph()
  root = hold_over_tower(edit graph, op("r", 3), each(0, 61, 62, 63, 200, 1022))
  run = graph.run(steps(["r:3", "p:2", "q:1"]), 1000, 100, patience: 1)
  expect summary(run) == (:saturated, 3, 0)
  expect graph.cheapest().formula(root).last()?.operator == op("q")
}

test "costs from 2^1024 up count as equal" {
  // The tower costs 2^1024 - 1, so only an operator that's free gets below the limit.
  (operators, stop, rounds) = each(
    (["r:3", "p:2", "q:1"], Stop.stalled, 1),
    (["r:3", "p:1", "q:0"], Stop.stalled, 1),
    (["r:3", "p:0", "q:0"], Stop.stalled, 2),
  )

  var graph = new_graph()
  _ = hold_over_tower(edit graph, op("r", 3), 1023)
  expect summary(graph.run(steps(operators), 1000, 100, patience: 1)) == (stop, rounds, 0)
}

test "a fall from a huge cost to a small one is a gain" {
  var graph = new_graph()
  _ = hold_over_tower(edit graph, op("r"), each(70, 2000))
  expect summary(graph.run([rule("r(X)", "a")], 1000, 100, patience: 1)) == (:saturated, 2, 0)
}

test "only rounds in a row count against the patience" {
  (patience, stop, rounds) =
    each((1, Stop.stalled, 1), (2, Stop.stalled, 6), (3, Stop.saturated, 7))
  var graph = new_graph()
  _ = holding(edit graph, "a:5(x)")
  rules = steps(["a:5", "b:5", "c:4", "d:4", "e:3", "f:3", "g:3"])
  expect summary(graph.run(rules, 1000, 100, patience)) == (stop, rounds, 0)
}

test "a gain counts for any held result, and for no other class" {
  var graph = new_graph()
  _ = holding(edit graph, "y")
  improving = term(edit graph, "r:3(x)")
  rules = steps(["r:3", "p:2", "q:1"])
  var unheld = copy graph
  expect summary(unheld.run(rules, 1000, 100, patience: 1)) == (:stalled, 1, 0)

  _ = graph.hold(improving)
  expect summary(graph.run(rules, 1000, 100, patience: 1)) == (:saturated, 3, 0)
}

test "costs are compared across collections" {
  var graph = Graph<Op>.new(cost_of, 3)
  _ = term(edit graph, "unwanted")
  handle = holding(edit graph, "r:3(x)")
  run = graph.run(steps(["r:3", "p:2", "q:1", "s:1"]), 2, 100, patience: 1)
  expect summary(run) == (:stalled, 3, 3) and held_cost(graph, handle) == 2
}

test "being saturated comes before being stalled, and nothing held means no gain" {
  var graph = new_graph()
  _ = term(edit graph, "f(a)")
  expect summary(graph.run([], 1000, 100, patience: 1)) == (:saturated, 1, 0)
  expect summary(graph.run([rule("f(X)", "f(g(X))")], 1000, 100, patience: 2)) == (:stalled, 2, 0)
}

test "a run may stall while a match waits" {
  (patience, stop, rounds, costs) =
    each((2, Stop.stalled, 2, [6, 14, 14]), (3, Stop.saturated, 4, [3, 14, 14]))
  var graph = new_graph()
  handles = ["a", "b:9", "c:9"].map(leaf => holding(edit graph, "f:5({leaf})"))
  run = graph.run([rule("f:5(X)", "g(X, X)", cap: 1)], 1000, 100, patience)
  expect summary(run) == (stop, rounds, 0)
  expect handles.map(handle => held_cost(graph, handle)) == costs
}
