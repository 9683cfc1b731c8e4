// Results that cost more than an Int holds.
import egraph { BudgetTooSmall, Class, CostOverflow, Graph }
import ./helpers/operators { Op, new_graph, op, tower }
import ./helpers/readings { names_in }
import ./helpers/shapes { chain, merged }

// Returns the number of steps in the class's cheapest formula, and the last one's operator.
fn outline(graph: Graph<Op>, class: Class) -> (Int, Text) {
  steps = graph.cheapest().formula(class)
  (steps.size, steps[steps.size - 1].operator.name)
}

// Adds one class, with a node for each of these operators and its operands.
fn add_choices(edit graph: Graph<Op>, nodes: [(Op, List<Class>)]) -> Class {
  classes = nodes.map(((operator, operands)) => graph.add(operator, operands))
  merged(edit graph, classes)
}

test "a result is collected though its cost doesn't fit in an Int" {
  var graph = new_graph()
  handle = graph.hold(tower(edit graph, 70))
  expect graph.min_budget() == 71
  expect graph.collect(70) fails BudgetTooSmall { budget: 70, needed: 71 }
  expect graph.collect(71).nodes_kept == 71

  expect outline(graph, graph.class_of(handle)) == (71, "+")
  expect graph.cheapest().cost(graph.class_of(handle)) fails CostOverflow {}
}

test "large costs that differ by 1 are told apart" {
  var graph = new_graph()
  d200 = tower(edit graph, 200)
  root = add_choices(edit graph, [(op("r", 3), [d200]), (op("p", 2), [d200]), (op("q", 1), [d200])])
  handle = graph.hold(root)
  expect outline(graph, root) == (202, "q") and graph.min_budget() == 202

  (budget, names) = each((202, "q"), (203, "p q"))
  _ = graph.collect(budget)
  expect names_in(graph, graph.class_of(handle)).join(" ") == names
}

test "a free loop on a large cost is only a runner-up" {
  var graph = new_graph()
  root = tower(edit graph, 100)
  graph.merge(root, graph.add(op("id", 0), [root]))
  handle = graph.hold(root)

  (budget, names) = each((101, "+"), (102, "+ id"))
  _ = graph.collect(budget)
  expect names_in(graph, graph.class_of(handle)).join(" ") == names
  expect outline(graph, graph.class_of(handle)) == (101, "+")
}

test "a held cost of 2^1024 stops a collection, and one less doesn't" {
  var graph = new_graph()
  largest = graph.hold(tower(edit graph, 1023))
  expect graph.collect(1024).nodes_kept == 1024

  operand = graph.class_of(largest)
  graph.release(largest)
  root = graph.add(op("g"), [operand])
  handle = graph.hold(root)
  expect graph.collect(5000) fails CostOverflow {}
  expect graph.min_budget() fails CostOverflow {}
  expect graph.cheapest().formula(root) fails CostOverflow {}
  expect graph.node_count() == 1025

  graph.merge(root, graph.add(op("y", 7)))
  _ = graph.collect(1)
  expect graph.cheapest().cost(graph.class_of(handle)) == 7
}

test "a class that costs too much is no obstacle if it isn't held" {
  var graph = new_graph()
  _ = tower(edit graph, 1100)
  _ = graph.hold(tower(edit graph, 100))
  expect graph.collect(5000).nodes_kept == 101
}

test "runners-up are ranked by their exact extra costs" {
  var graph = new_graph()
  (d80, d70) = (tower(edit graph, 80), tower(edit graph, 70))
  handle = graph.hold(add_choices(edit graph, [(op("y"), []), (op("a"), [d80]), (op("b"), [d70])]))

  expect graph.collect(83).nodes_kept == 73
  expect names_in(graph, graph.class_of(handle)) == ["b", "y"]
}

test "a runner-up that costs 2^1024 comes last, however little it adds" {
  var graph = new_graph()
  (x, d1022) = (tower(edit graph, 0), tower(edit graph, 1022))

  // The best node costs 2^1024 - 2, so "over" adds 2 and "under" adds 1.
  pair: List<Class> = [d1022, d1022]
  root =
    add_choices(edit graph, [(op("over", 2), pair), (op("under", 1), pair), (op("best", 0), pair)])
  other = add_choices(edit graph, [(op("y"), []), (op("far"), [d1022, x])])
  handles = [graph.hold(root), graph.hold(other)]

  spare = each(0..=3)
  _ = graph.collect(1025 + spare)
  kept = handles.flat_map(handle => names_in(graph, graph.class_of(handle)))
  nearest_first: List<Text> = ["best", "y", "under", "far", "over"]
  expect kept.sorted() == nearest_first[..2 + spare].sorted()
}

test "runners-up that would add 2^1024 come last, with the oldest first" {
  var graph = new_graph()
  d1022 = tower(edit graph, 1022)

  // Each of these is below "detour", which adds 2^1023 - 1. Its name says how far the two together
  // are from 2^1024.
  inner = add_choices(edit graph, [
    (op("y", 0), []),
    (op("+1", 3), [d1022]),
    (op("+0", 2), [d1022]),
    (op("-1", 1), [d1022]),
  ])

  _ = graph.hold(add_choices(edit graph, [(op("best", 0), []), (op("detour", 0), [inner, d1022])]))
  (budget, names) = each((1027, "-1 y"), (1028, "+1 -1 y"), (1029, "+0 +1 -1 y"))
  collection = graph.collect(budget)
  expect names_in(graph, try collection.moved(inner)).join(" ") == names
}

test "a runner-up doesn't come last just for being below one that does" {
  var graph = new_graph()
  (d1022, d1023) = (tower(edit graph, 1022), tower(edit graph, 1023))
  inner = add_choices(edit graph, [(op("y", 0), []), (op("+9", 9), []), (op("+5", 5), [])])

  // "first" and "second" each add 1 to a cost of 2^1024 - 1.
  costly = graph.add(op("costly", 2), [d1022, d1022, inner])
  root = add_choices(edit graph, [
    (op("best", 0), [d1023]),
    (op("first", 0), [costly]),
    (op("second", 1), [d1023]),
  ])

  handle = graph.hold(root)
  collection = graph.collect(1029)
  expect names_in(graph, graph.class_of(handle)) == ["best", "first"]
  expect names_in(graph, try collection.moved(inner)) == ["+5", "y"]
}

test "a runner-up far above the limit is still kept if there's room, with a finite formula" {
  var graph = new_graph()
  huge = tower(edit graph, 1100)
  graph.merge(huge, graph.add(op("id", 0), [huge]))
  handle = graph.hold(add_choices(edit graph, [(op("y", 7), []), (op("a"), [huge])]))

  (budget, kept) = each((1102, 1), (1103, 1103), (1104, 1104))
  collection = graph.collect(budget)
  expect collection.nodes_kept == kept and graph.cheapest().cost(graph.class_of(handle)) == 7
  if collection.moved(huge) is some(class) { expect names_in(graph, class).has("+") }
}

test "a chain of 200,000 large costs is kept whole" {
  var graph = new_graph()
  base = tower(edit graph, 1000)
  _ = graph.hold(chain(edit graph, op("u"), base, 200_000))

  expect graph.min_budget() == 201_001
  collection = graph.collect(201_001)
  expect (collection.nodes_kept, collection.nodes_removed) == (201_001, 0)
}
