// Results that cost more than an Int holds.
import egraph { BudgetTooSmall, Class, CostOverflow, Graph }
import ./terms { Op, doubled, names_in, new_graph, op }

// Adds a formula of height + 1 nodes, which costs 2^(height + 1) - 1.
fn tower(edit graph: Graph<Op>, height: Int) -> Class {
  leaf = graph.add(op("x"))
  doubled(edit graph, leaf, height)
}

// Returns the number of steps in the class's cheapest formula, and the last one's operator.
fn outline(graph: Graph<Op>, class: Class) -> (Int, Text) {
  steps = graph.cheapest().formula(class)
  (steps.size, steps[steps.size - 1].operator.name)
}

// Adds one class with a node for each operator, all on the same operand.
fn add_choices(edit graph: Graph<Op>, operators: [Op], operand: Class) -> Class {
  classes = operators.map(operator => graph.add(operator, [operand]))
  for class in classes { graph.merge(classes[0], class) }
  classes[0]
}

test "a result is collected though its cost doesn't fit in an Int" {
  var graph = new_graph()
  handle = graph.hold(tower(edit graph, 70))
  expect graph.min_budget() == 71
  expect graph.collect(70) fails BudgetTooSmall { budget: 70, needed: 71 }
  expect graph.collect(71).nodes_kept == 71

  expect outline(graph, graph.class_of(handle)) == (71, "+")
  expect graph.cheapest().cost(graph.class_of(handle)) fails CostOverflow {}
}

test "large costs that differ by 1 are told apart" {
  var graph = new_graph()
  operand = tower(edit graph, 200)
  root = add_choices(edit graph, [op("r", 3), op("p", 2), op("q", 1)], operand)
  handle = graph.hold(root)
  expect outline(graph, root) == (202, "q") and graph.min_budget() == 202

  _ = graph.collect(202)
  expect names_in(graph, graph.class_of(handle)) == ["q"]
}

test "a free loop on a large cost is only a runner-up" {
  var graph = new_graph()
  root = tower(edit graph, 100)
  graph.merge(root, graph.add(op("id", 0), [root]))
  handle = graph.hold(root)

  (budget, names) = each((101, "+"), (102, "+ id"))
  _ = graph.collect(budget)
  expect names_in(graph, graph.class_of(handle)).join(" ") == names
  expect outline(graph, graph.class_of(handle)) == (101, "+")
}

test "a held cost of 2^1024 stops a collection, and one less doesn't" {
  var graph = new_graph()
  largest = graph.hold(tower(edit graph, 1023))
  expect graph.collect(1024).nodes_kept == 1024

  operand = graph.class_of(largest)
  graph.release(largest)
  root = graph.add(op("g"), [operand])
  handle = graph.hold(root)
  expect graph.collect(5000) fails CostOverflow {}
  expect graph.min_budget() fails CostOverflow {}
  expect graph.cheapest().formula(root) fails CostOverflow {}
  expect graph.node_count() == 1025

  graph.merge(root, graph.add(op("y", 7)))
  _ = graph.collect(1)
  expect graph.cheapest().cost(graph.class_of(handle)) == 7
}

test "a class that costs too much is no obstacle if it isn't held" {
  var graph = new_graph()
  _ = tower(edit graph, 1100)
  _ = graph.hold(tower(edit graph, 100))
  expect graph.collect(5000).nodes_kept == 101
}
