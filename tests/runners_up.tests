import egraph { Class, Graph }
import ./helpers/notation { equal_terms }
import ./helpers/operators { Op, new_graph, op }
import ./helpers/readings { names_in }
import ./helpers/shapes { chain, doubled }

// Adds a formula of this many nodes, with a leaf of its own.
fn long_formula(edit graph: Graph<Op>, leaf: Str, node_count: Int) -> Class {
  chain(edit graph, op("f"), graph.add(op(leaf)), node_count - 1)
}

test "runners-up are kept in order of what they would add to the result's cost" {
  var graph = new_graph()
  inner = equal_terms(edit graph, ["x:1", "x+4:5", "x+1:2"])
  root = graph.add(op("f", 100), [inner])
  graph.merge(root, graph.add(op("f+2", 103)))
  _ = graph.hold(root)

  spare = each(0..=3)
  collection = graph.collect(2 + spare)
  kept =
    [root, inner].flat_map(class => names_in(graph, collection.moved(class) else panic("kept")))
  nearest_first: List<Text> = ["f", "x", "x+1", "f+2", "x+4"]
  expect kept.sorted() == nearest_first[..2 + spare].sorted()
}

test "a runner-up inside another adds both of their extra costs" {
  var graph = new_graph()
  root = equal_terms(edit graph, ["best:1", "+4:5"])
  inner = equal_terms(edit graph, ["x:1", "x+2:3"])
  graph.merge(root, graph.add(op("+3", 3), [inner]))
  handle = graph.hold(root)

  collection = graph.collect(4)
  expect names_in(graph, graph.class_of(handle)) == ["+3", "+4", "best"]
  expect names_in(graph, try collection.moved(inner)) == ["x"]
}

test "a runner-up that doesn't fit is passed over for one that does" {
  var graph = new_graph()
  root = equal_terms(edit graph, ["best:1", "far:1000"])
  graph.merge(root, graph.add(op("near"), [long_formula(edit graph, "x", 10)]))
  handle = graph.hold(root)

  (budget, names) = each((11, "best far"), (12, "best near"), (13, "best far near"))
  _ = graph.collect(budget)
  expect names_in(graph, graph.class_of(handle)).join(" ") == names
}

test "a runner-up whose cost doesn't fit in an Int comes after one whose cost does" {
  var graph = new_graph()
  root = equal_terms(edit graph, ["best:1", "far:{Int.max_value()}"])
  graph.merge(root, graph.add(op("huge"), [doubled(edit graph, op("+"), root, 70)]))
  handle = graph.hold(root)

  (budget, names) = each((72, "best far"), (73, "best far huge"))
  _ = graph.collect(budget)
  expect names_in(graph, graph.class_of(handle)).join(" ") == names
}

test "a cost above 2^64 doesn't look nearer because its own class is costly" {
  var graph = new_graph()
  costly = graph.add(op("costly", Int.max_value()))
  cheap = graph.add(op("cheap", 0))
  graph.merge(costly, graph.add(op("overflows"), [costly, costly, costly]))
  graph.merge(cheap, graph.add(op("far", 1000), [costly]))
  handles = [graph.hold(costly), graph.hold(cheap)]

  _ = graph.collect(3)
  expect names_in(graph, graph.class_of(handles[1])) == ["cheap", "far"]
}

test "the extra costs on the way to a runner-up can pass 2^64 together" {
  var graph = new_graph()
  costly = graph.add(op("costly", Int.max_value()))
  (root, inner) = (graph.add(op("best", 0)), graph.add(op("x", 0)))

  // "deep" adds 2^64 - 2 to the 2^63 - 1 of "detour", and "far" adds only 2^63 + 4.
  graph.merge(root, graph.add(op("detour", Int.max_value()), [inner]))
  graph.merge(inner, graph.add(op("deep", Int.max_value()), [costly]))
  graph.merge(root, graph.add(op("far", 5), [costly]))
  handles = [graph.hold(root), graph.hold(costly)]

  collection = graph.collect(5)
  expect names_in(graph, graph.class_of(handles[0])) == ["best", "detour", "far"]
  expect names_in(graph, try collection.moved(inner)) == ["x"]
}

// Each of the crowd needs 301 nodes, and there's room for 200. So each search takes 199 steps, and
// eight passes over the operands leave enough for "large" after 21 of them.
test "a crowd that doesn't fit can use up the search for large runners-up, but not small ones" {
  var graph = new_graph()
  root = graph.add(op("best"))
  too_long = long_formula(edit graph, "x", 300)
  crowd = each(8, 21, 22, 300)
  names = if crowd <= 21 { "best large small" } else { "best small" }
  for i in 0..crowd { graph.merge(root, graph.add(op("crowd {i}"), [too_long])) }
  graph.merge(root, graph.add(op("large", 1000), [long_formula(edit graph, "y", 100)]))
  graph.merge(root, graph.add(op("small", 2000), [long_formula(edit graph, "z", 33)]))
  handle = graph.hold(root)

  _ = graph.collect(201)
  expect names_in(graph, graph.class_of(handle)).join(" ") == names
}
