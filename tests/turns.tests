// Whose turn it is at a rule's cap.
import egraph { Cap, Graph, Handle, Match, Pattern, Rule }
import random
import ./helpers/notation { equal_terms, holding, pattern, rule, term }
import ./helpers/operators { Op, cost_of, new_graph, op }
import ./helpers/readings { held_cost, summary }
import ./helpers/right_sides { either_rule, folded }

// A test that calls this runs once for each order of the three.
fn in_any_order(texts: [Str]) -> List<Text> {
  order = each([0, 1, 2], [0, 2, 1], [1, 0, 2], [1, 2, 0], [2, 0, 1], [2, 1, 0])
  order.map(at => copy texts[at])
}

test "a class that keeps gaining matches doesn't keep the others waiting" {
  // Each use of the rule makes a new match, in the same class or in a new one.
  right = each("f:5(s(X))", "g(f:5(s(X)))")
  var graph = new_graph()
  handles = ["a", "b", "c"].map(leaf => holding(edit graph, "f:5({leaf})"))
  expect summary(graph.run([either_rule("f:5(X)", right, cap: 1)], 1000, 3)) == (:limit, 3, 0)
  for handle in handles { expect graph.nodes(graph.class_of(handle)).count() == 2 }
}

test "matches whose work is collected again and again don't keep the others waiting" {
  // Only 5 + 6 gets cheaper by being folded, and the pool has room for one new node at a time.
  (sums, first) = (["+:0(1:0, 2:0)", "+:0(3:0, 4:0)", "+:0(5, 6)"], each(0..3))
  var graph = Graph<Op>.new(cost_of, 10)
  handles = (sums[first..] + sums[..first]).map(text => holding(edit graph, text))
  run = graph.run([Rule.computed(pattern("+:0(X, Y)"), folded, cap: 1)], 9, 3)
  expect run.stop == :limit
    and handles.map(handle => held_cost(graph, handle)).sorted() == [0, 0, 1]
}

test "a class gets its turn in a run that keeps collecting" {
  var graph = Graph<Op>.new(cost_of, 11)
  handles = Map.of(in_any_order(["b:9", "a", "c:9"]), leaf => {
    (copy leaf, holding(edit graph, "f:5({leaf})"))
  })

  rules = [
    rule("f:5(X)", "g(X, X)", cap: 1),
    rule("a", "h:9(w:9, v:9)"),
    rule("f:5(a)", "w:9"),
    rule("h:9(X, Y)", "k:9(Y)"),
  ]

  _ = graph.run(rules, 6, 10)
  expect ["a", "b:9", "c:9"].map(leaf => held_cost(graph, handles[leaf])) == [3, 14, 14]
}

test "a collection gives no class a second turn before another has had its first" {
  var graph = Graph<Op>.new(cost_of, 16)
  for i in 0..10 { _ = term(edit graph, "unwanted{i}") }
  handles = ["a", "b", "c"].map(leaf => holding(edit graph, "f:5({leaf})"))
  expect summary(graph.run([rule("f:5(X)", "f:5(s(X))", cap: 1)], 12, 3)) == (:limit, 3, 1)
  expect graph.node_count() == 12
  for handle in handles { expect graph.nodes(graph.class_of(handle)).count() == 2 }
}

test "a match isn't kept waiting by new ones in its own class" {
  var graph = new_graph()
  (first, second) = each(("a:30", "b"), ("b", "a:30"))
  handle = graph.hold(equal_terms(edit graph, ["f:50(g({first}))", "f:50(g({second}))"]))
  _ = graph.run([rule("g(X)", "g(s(X))"), rule("f:50(g(X))", "h(X)", cap: 1)], 1000, 10)
  expect held_cost(graph, handle) == 2
}

test "a match isn't kept waiting by others of its class whose work keeps being collected" {
  var graph = Graph<Op>.new(cost_of, 8)
  handle = graph.hold(equal_terms(edit graph, in_any_order([
    "f:5(b:9, x:0)", "f:5(c:9, x:0)", "f:5(a, x:0)",
  ])))
  _ = graph.run([rule("f:5(X, Y)", "g(X, X)", cap: 1)], 7, 10)
  expect held_cost(graph, handle) == 3
}

test "a collection doesn't change which of a class's matches is next" {
  // Each round adds 11 nodes, so the unwanted ones decide which round collects.
  var graph = Graph<Op>.new(cost_of, 90)
  for i in 0..each(40, 50, 60, 70) { _ = term(edit graph, "unwanted{i}") }
  leaves = ["a", "b", "c", "d", "e"]
  _ = graph.hold(equal_terms(edit graph, leaves.map(leaf => "f(g({leaf}))")))
  run = graph.run([rule("g(X)", "g(s(X))"), rule("f(g(X))", "h(X)", cap: 1)], 80, 5)
  expect summary(run) == (:limit, 5, 1)
  for leaf in leaves { expect graph.search(pattern("h({leaf})")).size == 1 }
}

const full_count = 20

// Makes the cheapest formula of a class cheaper by 1. So each class always has just one match to
// take, and its cost shows how many turns it has had.
fn count_down(graph: Graph<Op>, found: Match) -> Pattern<Op>? {
  leaf = try graph.nodes(found.variables["X"]).first()
  cost = graph.cheapest().cost(found.class) catch _ { panic("the costs are small") }
  if cost != leaf.operator().cost { return none }
  :apply(op("f", 0), [:apply(op(leaf.operator().name, leaf.operator().cost - 1), [])])
}

// Holds some classes to count down, among nodes that a collection will remove. Some of those are
// the oldest of a held class. It takes at most six nodes for each class.
fn hold_counters(edit graph: Graph<Op>, count: Int, seed: u32) -> List<Handle> {
  var rng = random.new(seed)
  spares = List.filled_by(count, i => term(edit graph, "spare{i}:99"))
  var handles = List<Handle>()
  for i in rng.sample(List.filled_by(count, n => n), count) {
    for j in 0..rng.below(4) { _ = term(edit graph, "unwanted{i}_{j}") }
    handles.push(holding(edit graph, "f:0(x{i}:{full_count})"))
    if rng.chance(0.5) {
      graph.merge(spares[i], graph.class_of(handles[handles.size - 1]))
    }
  }

  handles
}

test "the classes take equal turns, and in the same order however often it collects" (seed: u32) {
  var rng = random.new(seed)
  count = rng.between(2, 6)
  (cap, budget) = (rng.between(1, count - 1), rng.between(2 * count, 6 * count - 2))
  var rules: List<Rule<Op>> = [Rule.computed(pattern("f:0(X)"), count_down, cap)]
  if rng.chance(0.5) { rules.push(rule("f:0(X)", "g:30(s(X))")) }

  for limit in 1..=10 {
    turns = [6 * count, 1000].map(capacity => {
      var graph = Graph<Op>.new(cost_of, capacity)
      handles = hold_counters(edit graph, count, seed)
      expect graph.run(rules, budget, limit).stop == :limit
      handles.map(handle => full_count - held_cost(graph, handle))
    })

    expect turns[0].sum() == cap * limit
    expect turns[0].all(taken => taken - cap * limit / count is 0 | 1)
    expect turns[0] == turns[1]
  }
}

// Adds a match of the left side for each of several leaves, in one class or two. Returns a handle
// for each match's class, and one for its right side.
fn hold_matches(edit graph: Graph<Op>, left: Str, seed: u32) -> List<(Handle, Handle)> {
  var rng = random.new(seed), pairs = List<(Handle, Handle)>()
  for i in 0..rng.between(3, 6) {
    for part in ["x{i}", "g(x{i})", "g(y{i})"] { _ = holding(edit graph, part) }
    root = holding(edit graph, left.replace("X", "x{i}").replace("Y", "y{i}"))
    if i >= 2 {
      graph.merge(graph.class_of(root), graph.class_of(pairs[rng.below(2)].0))
    }

    pairs.push((root, holding(edit graph, "mark:9(x{i})")))
  }

  pairs
}

test "every match that stays is taken in the end, whatever else the run does" (seed: u32) {
  var rng = random.new(seed), roomy = new_graph()
  left = ["f(X)", "f(g(X))", "f(g(X), g(Y))", "f(g(Y), g(X))"][rng.below(4)]
  _ = hold_matches(edit roomy, left, seed)

  // What the rules add is costlier than the first nodes, so a collection keeps all of those.
  budget = roomy.pool_size() + rng.below(10)
  is_cramped = rng.chance(0.7)
  var graph = Graph<Op>.new(cost_of, budget + if is_cramped { rng.between(6, 16) } else { 100_000 })
  pairs = hold_matches(edit graph, left, seed)

  // These make new matches below a root, beside it, and in a new class.
  floods = [
    rule("g(X)", "g(s(X))", Cap.of(rng.below(4))),
    rule(left, left.replace("X", "s(X)"), rng.between(1, 3)),
  ]

  var rules = rng.sample(floods, rng.between(1, 2))
  if is_cramped and rng.chance(0.5) {
    // Its matches have an X of their own, so they leave the held right sides alone.
    rules.push(rule("s(X)", "t:9(X, {left.replace("Y", "X").replace("X", "u(X)")})", cap: 1))
  }

  rules.insert(rng.between(0, rules.size), rule(left, "mark:9(X)", rng.between(1, 2)))

  expect graph.run(rules, budget, 100).stop == :limit
  for (root, mark) in pairs { expect graph.class_of(root) == graph.class_of(mark) }
}

test "turns start afresh with each run" {
  (run_count, limit, sizes) = each((1, 6, [3, 3, 3]), (6, 1, [1, 1, 7]))
  var graph = new_graph()
  handles = ["a", "b", "c"].map(leaf => holding(edit graph, "f:5({leaf})"))
  for _ in 0..run_count {
    _ = graph.run([rule("f:5(X)", "f:5(s(X))", cap: 1)], 1000, limit)
  }

  expect handles.map(handle => graph.nodes(graph.class_of(handle)).count()) == sizes
}

test "merged classes keep the older one's turn" {
  var graph = new_graph()
  handles = ["a", "b", "c", "d"].map(leaf => holding(edit graph, "f:5({leaf})"))
  run = graph.run([rule("f:5(X)", "g(X)", cap: 1), rule("f:5(c)", "f:5(a)")], 1000, 2)
  expect summary(run) == (:limit, 2, 0) and graph.node_count() == 10
  expect handles.map(handle => held_cost(graph, handle)) == [6, 2, 6, 2]
}
