import egraph { CostOverflow, Step }
import ./helpers/operators { new_graph, op, tower }
import ./helpers/shapes { doubled }

test "an operand that's used twice is paid for twice, and listed once" {
  var graph = new_graph()
  x = graph.add(op("x", 3))
  square = graph.add(op("pow2", 9), [x])
  expect graph.cheapest().cost(square) == 12

  graph.merge(square, graph.add(op("*", 2), [x, x]))
  expect graph.cheapest().cost(square) == 8
  expect graph.cheapest().formula(square) == [
    Step { operator: op("x", 3), operands: [] },
    Step { operator: op("*", 2), operands: [0, 0] },
  ]
}

test "a loop that costs nothing is never chosen" {
  var graph = new_graph()
  x = graph.add(op("x", 5))
  looped = graph.add(op("id", 0), [x])
  y = graph.add(op("y", 4))
  graph.merge(x, looped)
  graph.merge(x, y)
  expect graph.cheapest().formula(x) == [Step { operator: op("y", 4), operands: [] }]
}

test "a free loop isn't chosen even when the formulas are too large to count" {
  var graph = new_graph()
  x = graph.add(op("x", 0))
  huge = doubled(edit graph, op("+", 0), x, 40)
  placeholder = graph.add(op("placeholder", 1))
  looped = graph.add(op("id", 0), [placeholder])
  graph.merge(placeholder, looped)
  graph.merge(placeholder, graph.add(op("newest", 0), [huge]))

  formula = graph.cheapest().formula(looped)
  expect formula.size == 42 and formula[41].operator.name == "newest"
}

test "a cost is exact up to the largest Int, and refused above it" {
  var graph = new_graph()
  largest = tower(edit graph, 62)
  one_more = graph.add(op("f"), [largest])
  far_more = doubled(edit graph, op("+"), largest, 20)

  cheapest = graph.cheapest()
  expect cheapest.cost(largest) == Int.max_value() and cheapest.formula(largest).size == 63
  expect cheapest.cost(each(one_more, far_more)) fails CostOverflow {}
  expect cheapest.formula(one_more).size == 64
}

test "a formula is given up to a cost of 2^1024 - 1, and refused above it" {
  var graph = new_graph()
  largest = tower(edit graph, 1023)
  one_more = graph.add(op("f"), [largest])
  far_more = doubled(edit graph, op("+"), largest, 20)

  cheapest = graph.cheapest()
  expect cheapest.formula(largest).size == 1024
  expect cheapest.formula(each(one_more, far_more)) fails CostOverflow {}
  expect "{CostOverflow {}}" == "the cheapest formula's cost is too large"
}

test "a formula that's too large to count doesn't win a tie as a small one" {
  var graph = new_graph()
  x = graph.add(op("x", 0))
  small = graph.add(op("small", 0), [x, x])

  // Written out, this has 2^32 nodes, which is 0 in 32 bits.
  graph.merge(small, graph.add(op("huge", 0), [doubled(edit graph, op("+", 0), x, 31)]))
  _ = graph.hold(small)

  expect graph.cheapest().formula(small).map(step => step.operator.name).join(" ") == "x small"
  expect graph.min_budget() == 2
}
