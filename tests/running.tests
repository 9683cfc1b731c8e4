import egraph { BudgetTooSmall, CostOverflow, Graph, Rule, StaleClass, Stop }
import ./helpers/notation { holding, pattern, rule, term }
import ./helpers/operators { Op, cost_of, new_graph, op, tower }
import ./helpers/readings { held_cost, names_in, summary }

fn swap_rule() -> Rule<Op> { rule("+(X, Y)", "+(Y, X)") }
fn regroup_rule() -> Rule<Op> { rule("+(+(X, Y), Z)", "+(X, +(Y, Z))") }

test "a run stops at its limit, or once it's saturated" {
  (limit, stop, rounds, nodes, classes) = each(
    (0, Stop.limit, 0, 5, 5),
    (1, Stop.limit, 1, 9, 6),
    (3, Stop.limit, 3, 15, 7),
    (4, Stop.saturated, 4, 15, 7),
    (100, Stop.saturated, 4, 15, 7),
    (Int.max_value(), Stop.saturated, 4, 15, 7),
  )

  var graph = new_graph()
  _ = holding(edit graph, "+(+(a, b), c)")
  before = graph.classes()
  run = graph.run([swap_rule(), regroup_rule()], 1000, limit)
  expect summary(run) == (stop, rounds, 0)
  expect (graph.node_count(), graph.class_count()) == (nodes, classes)
  for class in before { expect run.moved(class) == graph.find(class) }
}

test "a run with no rules or no nodes is saturated in its first round" {
  var graph = new_graph()
  expect summary(graph.run([swap_rule()], 1000, 100)) == (:saturated, 1, 0)
  _ = holding(edit graph, "+(a, b)")
  expect summary(graph.run([], 1000, 100)) == (:saturated, 1, 0)
}

test "a round that only merges isn't saturated, and a full pool isn't collected for it" {
  var graph = Graph<Op>.new(cost_of, 3)
  handle = holding(edit graph, "f(f(a))")
  before = graph.classes()
  run = graph.run([rule("f(X)", "X")], 3, 100)
  expect summary(run) == (:saturated, 2, 0) and held_cost(graph, handle) == 1
  for class in before { expect run.moved(class) == graph.class_of(handle) }
}

test "a run collects a full pool, and says where the old classes went" {
  var graph = Graph<Op>.new(cost_of, 4)
  handle = holding(edit graph, "f:5(a)")
  _ = term(edit graph, "f:5(b)")
  (a, b) = (term(edit graph, "a"), term(edit graph, "b"))

  run = graph.run([rule("f:5(X)", "g(X)")], 3, 100)
  expect summary(run) == (:saturated, 2, 1)
  expect graph.node_count() == 3 and names_in(graph, graph.class_of(handle)) == ["f", "g"]
  expect held_cost(graph, handle) == 2
  expect graph.find(a) fails StaleClass {}
  expect run.moved(a) == graph.lookup(op("a")) and run.moved(a) is not none
  expect run.moved(b) is none
  expect run.moved(graph.class_of(handle)) fails StaleClass {}
}

test "a removed class stays removed, though the run adds its formula again" {
  var graph = Graph<Op>.new(cost_of, 4)
  handle = holding(edit graph, "f:5(a)")
  (b, _) = (term(edit graph, "b"), term(edit graph, "c"))

  run = graph.run([rule("f:5(X)", "g(b)")], 2, 100)
  expect summary(run) == (:saturated, 2, 1)
  expect graph.node_count() == 4 and held_cost(graph, handle) == 2
  expect run.moved(b) is none and graph.lookup(op("b")) is not none
}

test "a run stops if its collection is refused, or leaves no room" {
  refused = Stop.refused(:budget_too_small(BudgetTooSmall { budget: 4, needed: 5 }))
  (budget, stop, collections) = each((4, refused, 0), (5, Stop.no_room, 1))

  var graph = Graph<Op>.new(cost_of, 5)
  handle = holding(edit graph, "+(+(a, b), c)")
  root = graph.class_of(handle)
  run = graph.run([swap_rule()], budget, 100)
  expect summary(run) == (stop, 1, collections)
  expect graph.node_count() == 5 and graph.search(pattern("+(+(a, b), c)")).size == 1
  expect run.moved(root) == graph.class_of(handle)
  if collections == 0 { expect graph.find(root) == root } else { expect graph.find(root) fails _ }
}

test "what a run has added stays if a collection is refused" {
  var graph = Graph<Op>.new(cost_of, 1026)
  leaf = term(edit graph, "x")
  _ = graph.hold(tower(edit graph, 1024))
  run = graph.run([rule("x", "y"), rule("x", "z")], 2000, 100)
  expect summary(run) == (:refused(:cost_overflow(CostOverflow {})), 1, 0)
  expect names_in(graph, leaf) == ["x", "y"]
}

test "a round goes on through several collections" {
  var graph = Graph<Op>.new(cost_of, 9)
  handles = ["a", "b", "c", "d"].map(leaf => holding(edit graph, "f:5({leaf})"))
  before = handles.map(handle => graph.class_of(handle))
  run = graph.run([rule("f:5(X)", "g(X)")], 8, 1)
  expect summary(run) == (:limit, 1, 3)
  for i, handle in handles {
    expect held_cost(graph, handle) == 2 and run.moved(before[i]) == graph.class_of(handle)
  }
}

test "a match is dropped only if a class that its right side uses was removed" {
  (right, names) = each(("g(X)", "c g"), ("g(Y)", "c"))

  // The collection keeps a and c, and removes b and f(a, b).
  var graph = Graph<Op>.new(cost_of, 4)
  (root, f) = (term(edit graph, "c"), term(edit graph, "f(a, b)"))
  graph.merge(root, f)
  handle = graph.hold(root)
  _ = holding(edit graph, "a")
  expect summary(graph.run([rule("f(X, Y)", right)], 2, 1)) == (:limit, 1, 1)
  expect names_in(graph, graph.class_of(handle)).join(" ") == names
}

test "a right side that's interrupted halfway is added again in full" {
  var graph = Graph<Op>.new(cost_of, 5)
  handle = holding(edit graph, "f:9(a)")
  _ = term(edit graph, "unwanted")
  expect summary(graph.run([rule("f:9(X)", "g(h(k(X)))")], 5, 100)) == (:saturated, 2, 1)
  expect held_cost(graph, handle) == 4
}

test "a rule outlasts a collection that forgets its operators" {
  var graph = new_graph()
  rules = [rule("f(X)", "g(X)")]
  _ = term(edit graph, "f(b)")
  _ = graph.run(rules, 1000, 100)
  _ = graph.collect(0)

  root = term(edit graph, "f(a)")
  expect summary(graph.run(rules, 1000, 100)) == (:saturated, 2, 0)
  expect names_in(graph, root) == ["f", "g"]
}
