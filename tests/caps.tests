// Rules that may apply only so many matches in a round.
import egraph { Cap, Graph, Handle, Rule }
import ./helpers/notation { holding, pattern, rule, term }
import ./helpers/operators { Op, cost_of, new_graph, op }
import ./helpers/readings { held_cost, summary }
import ./helpers/right_sides { always_answer, either_rule, folded }

fn hold_three(edit graph: Graph<Op>) -> List<Handle> {
  ["a", "b", "c"].map(leaf => holding(edit graph, "f:5({leaf})"))
}

fn sorted_costs(graph: Graph<Op>, handles: [Handle]) -> List<Int> {
  handles.map(handle => held_cost(graph, handle)).sorted()
}

test "a round applies only as many matches as the cap, and a search still lists them all" {
  var graph = new_graph()
  handles = hold_three(edit graph)
  expect sorted_costs(graph, handles) == [6, 6, 6]
  expect summary(graph.run([either_rule("f:5(X)", "g(X)", cap: 2)], 1000, 1)) == (:limit, 1, 0)
  expect graph.node_count() == 8 and sorted_costs(graph, handles) == [2, 2, 6]
  expect graph.search(pattern("f:5(X)")).size == 3
}

test "a cap is 1 or more" {
  expect Cap.of(0) is none and Cap.of(-1) is none and Cap.of(1) == 1
}

test "a cap that has room for every match holds none back" {
  var graph = new_graph()
  handles = hold_three(edit graph)
  rules = [either_rule("f:5(X)", "g(X)", each(3, 1_000_000_000_000, Int.max_value()))]
  expect summary(graph.run(rules, 1000, 100)) == (:saturated, 2, 0)
  expect graph.node_count() == 9 and sorted_costs(graph, handles) == [2, 2, 2]
}

test "each rule has its own cap" {
  var graph = new_graph()
  _ = hold_three(edit graph)
  rules = [rule("f:5(X)", "g(X)", cap: 1), rule("f:5(X)", "h(X)", cap: 2), rule("f:5(X)", "k(X)")]
  expect summary(graph.run(rules, 1000, 1)) == (:limit, 1, 0) and graph.node_count() == 12
  expect ["g(X)", "h(X)", "k(X)"].map(text => graph.search(pattern(text)).size) == [1, 2, 3]
}

test "a match that code passes over doesn't use up the cap" {
  (sums, first) = (["+(a, b)", "+(c, d)", "+(1, 2)", "+(10, 20)", "+(100, 200)"], each(0..5))
  var graph = new_graph()
  handles = (sums[first..] + sums[..first]).map(text => holding(edit graph, text))
  rules = [Rule.computed(pattern("+(X, Y)"), folded, cap: 2)]
  expect summary(graph.run(rules, 1000, 1)) == (:limit, 1, 0)
  expect sorted_costs(graph, handles) == [1, 1, 3, 3, 3]
}

test "a collection doesn't renew the cap" {
  var graph = Graph<Op>.new(cost_of, 8)
  handles = hold_three(edit graph)
  _ = term(edit graph, "z")
  expect summary(graph.run([either_rule("f:5(X)", "g(X)", cap: 2)], 7, 1)) == (:limit, 1, 1)
  expect graph.node_count() == 8 and graph.lookup(op("z")) is none
  expect sorted_costs(graph, handles) == [2, 2, 6]
}

test "a run isn't saturated until the matches that waited have been applied" {
  (cap, rounds) = each((1, 4), (2, 3))
  (right, cost) = each(("g(X)", 2), ("X", 1), ("g(h(X), X)", 4))
  var graph = new_graph()
  handles = hold_three(edit graph)
  expect summary(graph.run([either_rule("f:5(X)", right, cap)], 1000, 100))
    == (:saturated, rounds, 0)
  expect sorted_costs(graph, handles) == [cost, cost, cost]
}

test "a later run takes the matches that waited, even if their right sides are in other classes" {
  var graph = new_graph()
  handles = hold_three(edit graph)
  for leaf in ["a", "b", "c"] { _ = term(edit graph, "g({leaf})") }
  rules = [either_rule("f:5(X)", "g(X)", cap: 1)]
  for costs in [[2, 6, 6], [2, 2, 6], [2, 2, 2]] {
    expect graph.run(rules, 1000, 1).stop == :limit and sorted_costs(graph, handles) == costs
  }

  expect graph.run(rules, 1000, 1).stop == :saturated
}

test "capped code that answers with an unknown variable is still a bad rule" {
  var graph = new_graph()
  _ = hold_three(edit graph)
  bad = Rule.computed(pattern("f:5(X)"), always_answer(_, _, pattern("Y")), cap: 1)
  expect summary(graph.run([rule("f:5(X)", "g(X)", cap: 1), bad], 1000, 100))
    == (:bad_rule(1), 1, 0)
  expect graph.node_count() == 6
}
