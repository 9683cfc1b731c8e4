// Whose turn it is at a rule's cap.
import egraph { Graph }
import ./terms { Op, cost_of, held_cost, holding, rule, summary, term }

// A test that calls this runs once for each order of the three.
fn in_any_order(texts: [Str]) -> List<Text> {
  order = each([0, 1, 2], [0, 2, 1], [1, 0, 2], [1, 2, 0], [2, 0, 1], [2, 1, 0])
  order.map(at => copy texts[at])
}

test "a class gets its turn in a run that keeps collecting" {
  var graph = Graph<Op>.new(cost_of, 11)
  handles = Map.of(in_any_order(["b:9", "a", "c:9"]), leaf => {
    (copy leaf, holding(edit graph, "f:5({leaf})"))
  })

  rules = [
    rule("f:5(X)", "g(X, X)", cap: 1),
    rule("a", "h:9(w:9, v:9)"),
    rule("f:5(a)", "w:9"),
    rule("h:9(X, Y)", "k:9(Y)"),
  ]

  _ = graph.run(rules, 6, 10)
  expect ["a", "b:9", "c:9"].map(leaf => held_cost(graph, handles[leaf])) == [3, 14, 14]
}

test "a collection gives no class a second turn before another has had its first" {
  var graph = Graph<Op>.new(cost_of, 16)
  for i in 0..10 { _ = term(edit graph, "unwanted{i}") }
  handles = ["a", "b", "c"].map(leaf => holding(edit graph, "f:5({leaf})"))
  expect summary(graph.run([rule("f:5(X)", "f:5(s(X))", cap: 1)], 12, 3)) == (:limit, 3, 1)
  expect graph.node_count() == 12
  for handle in handles { expect graph.nodes(graph.class_of(handle)).count() == 2 }
}
