import egraph { Full, Graph, StaleClass }
import ./helpers/operators { Op, cost_of, new_graph, op }
import ./helpers/readings { names_in }

test "a formula is stored once, and the order of its operands matters" {
  var graph = new_graph()
  (x, y) = (graph.add(op("x")), graph.add(op("y")))
  difference = graph.add(op("-"), [x, y])

  expect graph.add(op("-"), [x, y]) == difference
  expect graph.lookup(op("-"), [x, y]) == difference
  expect graph.lookup(op("-"), [y, x]) is none
  expect graph.lookup(op("-"), [x]) is none
  expect graph.lookup(op("z")) is none
  expect graph.node_count() == 3
}

test "a merge makes the formulas above it equal" {
  var graph = new_graph()
  (x, y) = (graph.add(op("x")), graph.add(op("y")))
  (fx, fy) = (graph.add(op("f"), [x]), graph.add(op("f"), [y]))
  expect not graph.are_equal(fx, fy)

  expect graph.merge(x, y)
  expect not graph.merge(fx, fy)
  expect graph.are_equal(fx, fy) and graph.find(fx) == graph.find(fy)
  expect graph.classes() == [graph.find(x), graph.find(fx)]
  expect names_in(graph, y) == ["x", "y"] and names_in(graph, fy) == ["f"]
  expect (graph.class_count(), graph.node_count(), graph.pool_size()) == (2, 3, 4)
}

test "a node can have its own class as an operand" {
  var graph = new_graph()
  (x, one) = (graph.add(op("x")), graph.add(op("1")))
  graph.merge(x, graph.add(op("*"), [x, one]))

  product = try graph.nodes(x).first_where(node => node.arity() == 2)
  expect product.operands() == [graph.find(x), one]
}

test "a full graph refuses a new formula, and keeps nothing of it" {
  var graph = Graph<Op>.new(cost_of, capacity: 1)
  x = graph.add(op("x"))
  expect graph.add(op("f"), [x]) fails Full { capacity: 1 }
  expect graph.lookup(op("f"), [x]) is none and graph.add(op("x")) == x
}

test "a class that the graph has never had is refused" {
  var other = new_graph()
  x = other.add(op("x"))
  expect new_graph().find(x) fails StaleClass {}
}

test "the capacity counts duplicates until a collection removes them" {
  var graph = Graph<Op>.new(cost_of, capacity: 4)
  (x, y) = (graph.add(op("x")), graph.add(op("y")))
  for class in [x, y] { _ = graph.hold(graph.add(op("f"), [class])) }
  graph.merge(x, y)
  expect graph.add(op("z")) fails Full { capacity: 4 }

  _ = graph.collect(4)
  expect graph.add(op("z")) succeeds
}
