// Patterns that fit in a vast number of ways but for one part. A search that tried those ways one
// by one would run into the tests' time limit.
import egraph { Cap, Rule }
import ./terms { Op, held_cost, holding, new_graph, pattern, rule, summary, term }

// Lists a text for each number from 1 to the count, which takes the place of #.
fn series(text: Str, count: Int) -> Text {
  List.filled_by(count, i => text.replace("#", "{i + 1}")).join(", ")
}

fn sums(width: Int) -> Text { "vec({series("+(A#, B#)", width)})" }

fn vectorizing(width: Int, cap: Cap? = none) -> List<Rule<Op>> {
  [
    rule("+(X, Y)", "+(Y, X)"),
    rule("+(+(X, Y), Z)", "+(X, +(Y, Z))"),
    rule(sums(width), "vadd(vec({series("A#", width)}), vec({series("B#", width)}))", cap),
  ]
}

test "vectorizing is quick if the last of 32 operands isn't a sum" {
  var graph = new_graph()
  _ = holding(edit graph, "vec({series("+(a#, b#)", 31)}, z)")
  run = graph.run(vectorizing(32, each(none, Cap.of(1))), 1000, 100)
  expect summary(run) == (:saturated, 2, 0) and graph.node_count() == 126
  expect graph.search(pattern(sums(32))).is_empty()
}

test "vectorizing is quick if the last operand follows seven long sums" {
  var graph = new_graph()
  _ = holding(edit graph, "vec({series("+(+(+(+(a#, b#), c#), d#), e#)", 7)}, z)")
  expect summary(graph.run(vectorizing(8), 1000, 100)) == (:saturated, 7, 0)
  expect graph.node_count() == 1297
}

test "a run is quick if the part that doesn't fit is below an operand that does" {
  others = series("+(A#, B#)", 39)
  left = each("vec({others}, +(X, g(Y)))", "vec(+(X, g(Y)), {others})")
  var graph = new_graph()
  _ = holding(edit graph, "vec({series("+(a#, b#)", 40)})")
  _ = term(edit graph, "g(z)")
  run = graph.run([rule("+(X, Y)", "+(Y, X)"), rule(left, "X")], 1000, 100)
  expect summary(run) == (:saturated, 2, 0) and graph.node_count() == 163
}

test "a node that doesn't fit hides no match of its class" {
  var graph = new_graph()
  misfit = term(edit graph, "vec(+(a1, b1), +(a2, b2), z)")
  fit = term(edit graph, "vec({series("+(a#, b#)", 3)})")
  graph.merge(misfit, fit)
  handle = graph.hold(fit)
  expect summary(graph.run(vectorizing(3), 1000, 100)) == (:saturated, 3, 0)
  expect graph.node_count() == 31 and held_cost(graph, handle) == 8
  expect graph.search(pattern(sums(3))).size == 8
}
