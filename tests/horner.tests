// Finds Horner's rule with the demo's costs and rules, in pools that are far too small to saturate.
import egraph { BudgetTooSmall, Cap, Class, Graph, Handle, Rule }
import ./helpers/notation { rule }
import ./helpers/operators { Op, cost_of, op }
import ./helpers/readings { contents, held_cost, summary }
import ./helpers/shapes { nested }

fn demo_rules(cap: Cap? = none) -> List<Rule<Op>> {
  [
    rule("+(X, Y)", "+(Y, X)", cap),
    rule("+(+(X, Y), Z)", "+(X, +(Y, Z))", cap),
    rule("*:4(X, Y)", "*:4(Y, X)", cap),
    rule("*:4(*:4(X, Y), Z)", "*:4(X, *:4(Y, Z))", cap),
    rule("+(*:4(X, Y), *:4(X, Z))", "*:4(X, +(Y, Z))", cap),
  ]
}

// Holds ((a*x*x + b*x) + c), or the same with a higher degree.
fn hold_polynomial(edit graph: Graph<Op>, degree: Int) -> Handle {
  var terms = List<Class>()
  for power in reverse 0..=degree {
    (coefficient, x) = (graph.add(op("c{power}", 0)), graph.add(op("x", 0)))
    terms.push(nested(edit graph, op("*", 4), [coefficient] + List.filled(power, x)))
  }

  graph.hold(nested(edit graph, op("+"), terms))
}

test "a run finds Horner's rule, whichever rule is listed first" {
  (degree, capacity, budget, before, after) = each(
    (5, 300, 270, 65, 25),
    (8, 300, 99, 152, 40),
    (12, 1000, 660, 324, 60),
    (12, 300, 99, 324, 60),
  )

  (rules, first) = (demo_rules(), each(0..5))
  var graph = Graph<Op>.new(cost_of, capacity)
  handle = hold_polynomial(edit graph, degree)
  expect held_cost(graph, handle) == before

  run = graph.run(rules[first..] + rules[..first], budget, 100)
  expect held_cost(graph, handle) == after and run.collections > 0
}

// So finding Horner's rule for degree 12 with a budget of 99 rests on the order of the matches.
// Five products have to be factored out in the 17 nodes that the first round leaves free.
test "degree 12 doesn't fit a budget of 99 as it's first written" {
  var graph = Graph<Op>.new(cost_of, 300)
  _ = hold_polynomial(edit graph, 12)
  expect graph.collect(99) fails BudgetTooSmall { budget: 99, needed: 104 }
  _ = graph.run(demo_rules(), 99, 1)
  expect graph.pool_size() == 300 - 17
}

test "a run still finds Horner's rule if each rule has a small cap" {
  var graph = Graph<Op>.new(cost_of, 300)
  handle = hold_polynomial(edit graph, 8)
  run = graph.run(demo_rules(each(1, 5, 50)), 99, 100)
  expect held_cost(graph, handle) == 40 and run.collections > 0
}

// Degree 12 with a budget of 99 is the run that's most sensitive to the order of the matches.
test "caps that are never reached change nothing" {
  var graph = Graph<Op>.new(cost_of, 300)
  _ = hold_polynomial(edit graph, 12)
  var capped = copy graph
  expect summary(capped.run(demo_rules(1_000_000_000_000), 99, 20))
    == summary(graph.run(demo_rules(), 99, 20))
  expect contents(capped) == contents(graph)
}
