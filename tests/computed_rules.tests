// Rules whose right side is code.
import egraph { BadRule, Class, Graph, Match, Pattern, Rule }
import ./helpers/notation { holding, pattern, rule, term }
import ./helpers/operators { Op, cost_of, new_graph, op }
import ./helpers/readings { held_cost, names_in, summary }
import ./helpers/right_sides { always_answer, folded }

// Passes over a match unless its X is this class.
fn only_for(graph: Graph<Op>, found: Match, class: Class) -> Pattern<Op>? {
  if graph.are_equal(found.variables["X"], class) { pattern("g(X)") } else { none }
}

test "code folds constants, on the graph as each round found it" {
  var graph = new_graph()
  handle = holding(edit graph, "+(+(1, 2), +(3, 4))")
  rules = [Rule.computed(pattern("+(X, Y)"), folded)]
  expect held_cost(graph, handle) == 7

  var once = copy graph
  expect summary(once.run(rules, 1000, 1)) == (:limit, 1, 0) and held_cost(once, handle) == 3

  expect summary(graph.run(rules, 1000, 100)) == (:saturated, 3, 0)
  expect held_cost(graph, handle) == 1
  expect graph.cheapest().formula(graph.class_of(handle)).map(step => step.operator) == [op("10")]
}

test "a round changes nothing if code answers with a variable that the left side lacks" {
  var graph = new_graph()
  root = graph.class_of(holding(edit graph, "+(+(1, 2), +(3, 4))"))
  bad = Rule.computed(pattern("+(X, Y)"), always_answer(_, _, pattern(each("Z", "f(X, g(Z))"))))
  expect summary(graph.run([bad], 1000, 100)) == (:bad_rule(0), 1, 0)

  run = graph.run([rule("+(X, Y)", "+(Y, X)"), bad, bad], 1000, 100)
  expect summary(run) == (:bad_rule(1), 1, 0) and run.moved(root) == root
  expect graph.node_count() == 7 and graph.class_count() == 7
}

test "a bad rule in a later round leaves the earlier rounds' work, and their new names" {
  var graph = Graph<Op>.new(cost_of, 3)
  unwanted = term(edit graph, "b")
  handle = holding(edit graph, "f(a)")
  root = graph.class_of(handle)
  bad = Rule.computed(pattern("g(X)"), always_answer(_, _, pattern("Y")))
  run = graph.run([rule("f(X)", "g(X)"), bad], 3, 100)
  expect summary(run) == (:bad_rule(1), 2, 1)
  expect run.moved(root) == graph.class_of(handle) and run.moved(unwanted) is none
  expect names_in(graph, graph.class_of(handle)) == ["f", "g"]
}

test "code may pass over some matches, and is a bad rule once it uses a stale class" {
  var graph = new_graph()
  handles = ["f(a)", "f(b)"].map(text => holding(edit graph, text))
  rules = [Rule.computed(pattern("f(X)"), only_for(_, _, term(edit graph, "b")))]
  expect summary(graph.run(rules, 1000, 100)) == (:saturated, 2, 0)
  expect handles.map(handle => names_in(graph, graph.class_of(handle)).join(" ")) == ["f", "f g"]

  _ = graph.collect(1000)
  expect summary(graph.run(rules, 1000, 100)) == (:bad_rule(0), 1, 0)
}

test "code's answer is kept through a collection, unless it uses a class that was removed" {
  (right, names) = each(("g(X)", "c g"), ("g(Y)", "c"))
  var graph = Graph<Op>.new(cost_of, 4)
  handle = holding(edit graph, "c")
  f = term(edit graph, "f(a, b)")
  graph.merge(graph.class_of(handle), f)
  _ = holding(edit graph, "a")

  rules = [Rule.computed(pattern("f(X, Y)"), always_answer(_, _, pattern(right)))]
  expect summary(graph.run(rules, 2, 1)) == (:limit, 1, 1)
  expect names_in(graph, graph.class_of(handle)).join(" ") == names
}

test "a bare variable is refused as the left side of code too" {
  expect Rule.computed(pattern("X"), folded) fails BadRule.bare_variable
}
