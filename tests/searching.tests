import egraph { Class, Graph, Match, Pattern }
import ./helpers/notation { pattern, term }
import ./helpers/operators { Op, new_graph, op }

fn match_counts(graph: Graph<Op>) -> List<Int> {
  ["f(X, X)", "f(X, Y)", "g(g(g(X)))"].map(text => graph.search(pattern(text)).size)
}

fn found(class: Class, variables: [(Text, Class)]) -> Match {
  Match { class, variables: Map.of_pairs(variables) }
}

test "a pattern's matches follow the merges" {
  var graph = new_graph()
  for text in ["f(a, a)", "f(a, b)", "f(b, a)", "f(a)"] { _ = term(edit graph, text) }
  (a, b) = (term(edit graph, "a"), term(edit graph, "b"))
  expect match_counts(graph) == [1, 3, 0]

  graph.merge(a, b)
  expect match_counts(graph) == [1, 1, 0]

  graph.merge(a, graph.add(op("g"), [a]))
  expect graph.search(pattern("g(g(g(X)))")) == [found(graph.find(a), [("X", graph.find(a))])]
}

test "a match gives the class that fits, and a class for each variable" {
  var graph = new_graph()
  root = term(edit graph, "f(g(a, b), b, c)")
  _ = term(edit graph, "f(g(a, b), a, c)")
  (a, b) = (term(edit graph, "a"), term(edit graph, "b"))
  expect graph.search(pattern("f(g(X, Y), Y, c)")) == [found(root, [("X", a), ("Y", b)])]
  expect graph.search(pattern("b")) == [found(b, [])]
}

test "an operator fits only an equal one, with as many operands" {
  var graph = new_graph()
  _ = term(edit graph, "f(a)")
  for text in ["f", "f(X, Y)", "f:2(X)", "a(X)", "h(X)"] {
    expect graph.search(pattern(text)).is_empty()
  }
}

test "a bare variable fits each class once" {
  var graph = new_graph()
  expect graph.search(pattern("X")).is_empty()

  (a, f) = (term(edit graph, "a"), term(edit graph, "f(a, b)"))
  graph.merge(a, f)
  expect graph.search(pattern("X")) == graph.classes().map(class => found(class, [("X", class)]))
}

test "a search after a collection gives the new names" {
  var graph = new_graph()
  _ = term(edit graph, "g(b)")
  handle = graph.hold(term(edit graph, "f(a)"))
  _ = graph.collect(2)
  a = term(edit graph, "a")
  expect graph.search(pattern("f(X)")) == [found(graph.class_of(handle), [("X", a)])]
  expect graph.search(pattern("g(X)")).is_empty()
}

test "a pattern may be too deep for recursion" {
  var graph = new_graph(), deep: Pattern<Op> = :variable("X")
  a = term(edit graph, "a")
  graph.merge(a, graph.add(op("g"), [a]))
  for _ in 0..200_000 { deep = :apply(op("g"), [deep]) }
  expect graph.search(deep).size == 1
}
