import egraph { BudgetTooSmall, CostOverflow, Full, Graph, StaleClass }
import ./helpers/operators { Op, cost_of, new_graph, op, tower }
import ./helpers/readings { names_in }

test "what no held result reaches is removed, even if it's a loop" {
  var graph = new_graph()
  x = graph.add(op("x"))
  wanted = graph.add(op("f"), [x])
  unwanted = graph.add(op("g"), [x])
  graph.merge(unwanted, graph.add(op("id"), [unwanted]))
  handle = graph.hold(wanted)

  collection = graph.collect(100)
  expect (collection.nodes_kept, collection.nodes_removed) == (2, 2)
  expect (collection.classes_kept, collection.classes_removed) == (2, 1)
  expect collection.moved(wanted) == graph.class_of(handle)
  expect collection.moved(unwanted) is none
  expect graph.lookup(op("g"), [try collection.moved(x)]) is none
}

test "with nothing held, everything goes" {
  var graph = new_graph()
  graph.release(graph.hold(graph.add(op("x"))))
  _ = graph.collect(each(0, Int.max_value()))
  expect graph.pool_size() == 0 and graph.classes() == []
}

test "a class keeps its way out of a loop, though the loop's node is cheaper" {
  var graph = new_graph()
  x = graph.add(op("x", 50))
  graph.merge(x, graph.add(op("id", 0), [x]))
  handle = graph.hold(x)

  _ = graph.collect(1)
  expect names_in(graph, graph.class_of(handle)) == ["x"]
}

test "a budget is refused if it's too small, and a shared part counts once" {
  var graph = new_graph()
  x = graph.add(op("x"))
  for name in ["f", "g"] { _ = graph.hold(graph.add(op(name), [x, x])) }
  unwanted = graph.add(op("y"))

  budget = each(Int.min_value(), 0, 2)
  expect graph.collect(budget) fails BudgetTooSmall { budget, needed: 3 }
  expect names_in(graph, unwanted) == ["y"]
  expect graph.min_budget() == 3 and graph.collect(3).nodes_kept == 3
}

test "handles stay equal when the nodes that made them so are gone" {
  var graph = new_graph()
  (x, y) = (graph.add(op("x")), graph.add(op("y", 9)))
  (fx, fy) = (graph.hold(graph.add(op("f"), [x])), graph.hold(graph.add(op("f"), [y])))
  graph.merge(x, y)

  _ = graph.collect(2)
  expect graph.lookup(op("y", 9)) is none
  expect graph.class_of(fx) == graph.class_of(fy)
}

test "a class from before a collection is refused, even when its number is in use again" {
  var graph = new_graph()
  x = graph.add(op("x"))
  handle = graph.hold(x)
  first = graph.collect(1)
  fresh = graph.class_of(handle)

  expect graph.add(op("f"), [x]) fails StaleClass {}
  expect graph.merge(fresh, x) fails StaleClass {}
  expect graph.hold(x) fails StaleClass {}
  expect graph.lookup(op("f"), [x]) fails StaleClass {}
  expect graph.are_equal(x, fresh) fails StaleClass {}
  expect graph.nodes(x) fails StaleClass {}
  expect graph.cheapest().cost(x) fails StaleClass {}
  expect graph.cheapest().formula(x) fails StaleClass {}
  expect first.moved(fresh) fails StaleClass {}
  expect graph.collect(1).moved(x) fails StaleClass {}
}

test "optimization goes on in a pool that was full" {
  var graph = Graph<Op>.new(cost_of, capacity: 5)
  handles = ["x", "y"].map(name => graph.hold(graph.add(op("f"), [graph.add(op(name))])))
  _ = graph.add(op("unwanted"))
  expect graph.add(op("z")) fails Full { .. }

  _ = graph.collect(4)
  (x, y, z) = (graph.add(op("x")), graph.add(op("y")), graph.add(op("z")))
  expect graph.add(op("f"), [x]) == graph.class_of(handles[0])
  graph.merge(x, z)
  graph.merge(y, z)
  expect graph.class_of(handles[0]) == graph.class_of(handles[1])
}

test "a cost that overflows stops a collection only if it's a held result's cheapest" {
  var graph = new_graph()
  huge = tower(edit graph, 1030)
  handle = graph.hold(huge)
  expect graph.collect(2000) fails CostOverflow {}
  expect graph.min_budget() fails CostOverflow {}

  graph.merge(huge, graph.add(op("y", 7)))
  _ = graph.collect(1)
  expect graph.cheapest().cost(graph.class_of(handle)) == 7
}

test "a refusal says how many nodes are needed" {
  refusal = BudgetTooSmall { budget: 2, needed: 3 }
  expect "{refusal}" == "the held results need 3 nodes, and the budget is 2"
}
