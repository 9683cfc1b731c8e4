// Patterns that fit in a vast number of ways but for one part. A search that tried those ways one
// by one would run into the tests' time limit.
import egraph { Cap, Class, Full, Graph, Pattern, Rule, StaleClass }
import random { Rng }
import ./helpers/notation { holding, pattern, rule, term }
import ./helpers/operators { Op, new_graph, op }
import ./helpers/readings { held_cost, summary }
import ./helpers/shapes { merged }

// Lists a text for each number from 1 to the count, which takes the place of #.
fn series(text: Str, count: Int) -> Text {
  List.filled_by(count, i => text.replace("#", "{i + 1}")).join(", ")
}

fn sums(width: Int) -> Text { "vec({series("+(A#, B#)", width)})" }

fn vectorizing(width: Int, cap: Cap? = none) -> List<Rule<Op>> {
  [
    rule("+(X, Y)", "+(Y, X)"),
    rule("+(+(X, Y), Z)", "+(X, +(Y, Z))"),
    rule(sums(width), "vadd(vec({series("A#", width)}), vec({series("B#", width)}))", cap),
  ]
}

test "vectorizing is quick if the last of 32 operands isn't a sum" {
  var graph = new_graph()
  _ = holding(edit graph, "vec({series("+(a#, b#)", 31)}, z)")
  run = graph.run(vectorizing(32, each(none, Cap.of(1))), 1000, 100)
  expect summary(run) == (:saturated, 2, 0) and graph.node_count() == 126
  expect graph.search(pattern(sums(32))).is_empty()
}

test "vectorizing is quick if the last operand follows seven long sums" {
  var graph = new_graph()
  _ = holding(edit graph, "vec({series("+(+(+(+(a#, b#), c#), d#), e#)", 7)}, z)")
  expect summary(graph.run(vectorizing(8), 1000, 100)) == (:saturated, 7, 0)
  expect graph.node_count() == 1297
}

test "a run is quick if the part that doesn't fit is below an operand that does" {
  others = series("+(A#, B#)", 39)
  left = each("vec({others}, +(X, g(Y)))", "vec(+(X, g(Y)), {others})")
  var graph = new_graph()
  _ = holding(edit graph, "vec({series("+(a#, b#)", 40)})")
  _ = term(edit graph, "g(z)")
  run = graph.run([rule("+(X, Y)", "+(Y, X)"), rule(left, "X")], 1000, 100)
  expect summary(run) == (:saturated, 2, 0) and graph.node_count() == 163
}

test "a node that doesn't fit hides no match of its class" {
  var graph = new_graph()
  misfit = term(edit graph, "vec(+(a1, b1), +(a2, b2), z)")
  fit = term(edit graph, "vec({series("+(a#, b#)", 3)})")
  graph.merge(misfit, fit)
  handle = graph.hold(fit)
  expect summary(graph.run(vectorizing(3), 1000, 100)) == (:saturated, 3, 0)
  expect graph.node_count() == 31 and held_cost(graph, handle) == 8
  expect graph.search(pattern(sums(3))).size == 8
}

test "factoring is quick in a large class, whichever operand is the repeated one" {
  (product, left, right) = each(
    ("*:4(X, 0)", "+(*:4(X, Y), *:4(X, Z))", "*:4(X, +(Y, Z))"),
    ("*:4(0, X)", "+(*:4(Y, X), *:4(Z, X))", "*:4(+(Y, Z), X)"),
  )

  var graph = new_graph()
  products = List.filled_by(100_000, i => term(edit graph, product.replace("X", "x{i}")))
  handle = graph.hold(graph.add(op("+"), products[..2]))
  expect summary(graph.run([rule(product, "0"), rule(left, right)], 1000, 2)) == (:limit, 2, 0)
  expect graph.node_count() == 300_002 and held_cost(graph, handle) == 3
}

// A tree of operators. In a pattern or a formula, each has one more operand, ahead of the others.
type Shape { number: Int, operands: List<Shape> }

// The operators are numbered from `first`. It may be anything from a chain to a single wide node.
fn random_shape(edit rng: Rng, first: Int, size: Int, branching: F64) -> Shape {
  var operands = List<Shape>(), next = first + 1
  while next < first + size {
    left = first + size - next
    share = if rng.chance(branching) { rng.between(1, left.ceil_div(8)) } else { left }
    operands.push(random_shape(edit rng, next, share, branching))
    next += share
  }

  Shape { number: first, operands }
}

fn Shape.operator(self) -> Op {
  op(if @number == 0 { "root" } else { "op {@number % 3}" })
}

fn Shape.last(self) -> Int {
  if @operands.last() is some(last) { last.last() } else { @number }
}

fn Shape.pattern(self) -> Pattern<Op> {
  var operands: List<Pattern<Op>> = [:variable("X{@number}")]
  for operand in @operands { operands.push(operand.pattern()) }
  :apply(@operator(), operands)
}

fn fresh_leaf(edit graph: Graph<Op>) -> Class { graph.add(op("leaf {graph.pool_size()}")) }

// Adds a class in which each operator fits two nodes, except for one that fits none.
fn Shape.add_decoy(self, edit graph: Graph<Op>, edit rng: Rng, misfit: Int) -> Class
    fails Full | StaleClass {
  var operands = @operands.map(operand => operand.add_decoy(edit graph, edit rng, misfit))
  operands.insert(0, fresh_leaf(edit graph))
  if @number == misfit {
    if rng.chance(0.5) { return graph.add(op("other"), operands) }
    return graph.add(@operator(), operands + operands)
  }

  class = graph.add(@operator(), operands)
  operands[0] = fresh_leaf(edit graph)
  graph.merge(class, graph.add(@operator(), operands))
  class
}

// Adds a class that fits in just one way, with decoys among the older and the newer nodes.
fn Shape.add_match(self, edit graph: Graph<Op>, edit rng: Rng) -> Class fails Full | StaleClass {
  var operands = @operands.map(operand => operand.add_match(edit graph, edit rng))
  operands.insert(0, graph.add(op("x{@number}")))
  var is_real = [true, false]
  rng.shuffle(edit is_real)
  var classes = List<Class>()
  for real in is_real {
    if real {
      classes.push(graph.add(@operator(), operands))
    } else if @number == 0 or rng.chance(0.1) {
      misfit = rng.between(@number, @last())
      classes.push(@add_decoy(edit graph, edit rng, misfit))
    }
  }

  graph.find(merged(edit graph, classes))
}

test "a pattern of any shape is quick to find, wherever its decoys don't fit" (seed: u32) {
  var rng = random.new(seed), graph = new_graph()
  branching = rng.float()
  shape = random_shape(edit rng, 0, 80, branching)
  root = shape.add_match(edit graph, edit rng)

  matches = graph.search(shape.pattern())
  expect matches.size == 1 and matches[0].class == root
  for number in 0..80 {
    expect matches[0].variables["X{number}"] == graph.lookup(op("x{number}"))
  }

  run = graph.run([Rule.new(shape.pattern(), pattern("found"), Cap.of(rng.below(2)))], 1000, 100)
  expect summary(run) == (:saturated, 2, 0) and graph.lookup(op("found")) == graph.find(root)
}
