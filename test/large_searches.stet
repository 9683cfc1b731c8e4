// Times searches and rounds on large graphs in which most ways to fit a pattern lead nowhere. Each
// would take minutes if its time went by the square of the graph's size.
import egraph { Cap, Class, Cost, Graph, Pattern, Rule }
import ./helpers/patterns { binary, constant, unary, variable }
import ./helpers/timing { timed }
import /tests/helpers/shapes { merged }

const count = 100_000
const time_limit = 4s

type Op = f | g | h | found | leaf(Int)

fn cost_of(_operator: Op) -> Cost { 1 }

fn fresh_leaf(edit graph: Graph<Op>) -> Class { graph.add(:leaf(graph.pool_size())) }

// Adds a class of many nodes, each with new leaves as its operands.
fn crowd(edit graph: Graph<Op>, operator: Op, arity: Int, size: Int = count) -> Class {
  members = List.filled_by(size, _ => {
    operands = List.filled_by(arity, _ => fresh_leaf(edit graph))
    graph.add(operator, operands)
  })

  merged(edit graph, members)
}

// Adds a crowd of g nodes, and one more that fits g(h(X)).
fn crowd_with_one_fit(edit graph: Graph<Op>, arity: Int) -> Class {
  (misfits, inner) = (crowd(edit graph, :g, arity), crowd(edit graph, :h, 1, size: 1))
  fit = graph.add(:g, [inner])
  merged(edit graph, [misfits, fit])
}

fn measure(name: Str, graph: Graph<Op>, left: Pattern<Op>, match_count: Int) {
  timed("{name}, searched", time_limit, () => {
    if graph.search(left).size != match_count { panic("the matches are wrong") }
  })

  for cap in [none, Cap.of(count / 4)] {
    var rewritten = copy graph
    timed("{name}, run {if cap is none { "without" } else { "with" }} a cap", time_limit, () => {
      run = rewritten.run([Rule.new(left, constant(:found), cap)], budget: 0, limit: 100)
      if run.stop != :saturated { panic("it didn't saturate") }
    })
  }
}

// The crowd's other nodes have either the wrong operand or too many.
fn measure_shared_crowd(arity: Int) {
  var graph = Graph<Op>.new(cost_of)
  shared_class = crowd_with_one_fit(edit graph, arity)
  for _ in 0..count {
    leaf = fresh_leaf(edit graph)
    _ = graph.add(:f, [shared_class, leaf])
  }

  left = binary(:f, unary(:g, unary(:h, variable<Op>("X"))), variable<Op>("Y"))
  measure("many users of a crowd of arity {arity}", graph, left, count)
}

fn measure_two_crowds() {
  var graph = Graph<Op>.new(cost_of)
  operands = [crowd(edit graph, :g, 1), crowd_with_one_fit(edit graph, 1)]
  _ = graph.add(:f, operands)
  left = binary(:f, unary(:g, variable<Op>("X")), unary(:g, unary(:h, variable<Op>("Y"))))
  measure("two crowds", graph, left, count)
}

// Each operand fits in two ways, until the last.
fn measure_wide_pattern() {
  var graph = Graph<Op>.new(cost_of), operands = List<Class>()
  for _ in 1..count { operands.push(crowd(edit graph, :g, 1, size: 2)) }
  operands.push(crowd(edit graph, :h, 1, size: 1))
  _ = graph.add(:f, operands)
  left = Pattern<Op>.apply(:f, List.filled_by(count, i => unary(:g, variable<Op>("X{i}"))))
  measure("a wide pattern", graph, left, 0)
}

// Each wide node fails at its first operand, but takes long to read.
fn measure_crowd_of_wide_nodes() {
  var graph = Graph<Op>.new(cost_of)
  (shared_class, _) = (crowd(edit graph, :g, 800, size: 800), crowd(edit graph, :h, 1, size: 1))
  for _ in 0..count {
    leaf = fresh_leaf(edit graph)
    _ = graph.add(:f, [leaf, shared_class])
  }

  var operands = List.filled_by(800, i => variable<Op>("X{i}"))
  operands[0] = unary(:h, variable<Op>("Y"))
  measure("many users of wide nodes", graph, binary(:f, variable<Op>("Z"), :apply(:g, operands)), 0)
}

// Each level fits in two ways, until the deepest.
fn measure_deep_pattern() {
  var graph = Graph<Op>.new(cost_of), left = unary(:h, variable<Op>("X"))
  var top = crowd(edit graph, :h, 2, size: 1)
  for level in 0..count {
    ways = List.filled_by(2, _ => {
      leaf = fresh_leaf(edit graph)
      graph.add(:g, [top, leaf])
    })

    top = merged(edit graph, ways)
    left = binary(:g, left, variable<Op>("X{level}"))
  }

  _ = graph.add(:f, [top])
  measure("a deep pattern", graph, unary(:f, left), 0)
}

// One of a node's two operands.
type Side = left | right

fn Side.pair<T: Copy>(self, chosen: T, other: T) -> List<T> {
  if self is :left { [chosen, other] } else { [other, chosen] }
}

// Adds a g node for each factor, with a new leaf as its other operand.
fn products(edit graph: Graph<Op>, factors: [Class], side: Side) -> List<Class> {
  factors.map(factor => {
    leaf = fresh_leaf(edit graph)
    graph.add(:g, side.pair(factor, leaf))
  })
}

// What a crowd of products is added to. In each, every factor is in common just once.
type Partner = another_crowd | each_product | each_factor

fn measure_factoring(partner: Partner, crowd_side: Side, inside_crowd: Side, inside_partner: Side) {
  var graph = Graph<Op>.new(cost_of)
  factors = List.filled_by(count, _ => fresh_leaf(edit graph))
  members = products(edit graph, factors, inside_crowd)
  large = merged(edit graph, members)
  var partners = copy factors, other = variable<Op>("X")
  if partner is not :each_factor {
    partners = products(edit graph, factors, inside_partner)
    other = :apply(:g, inside_partner.pair(variable<Op>("X"), variable<Op>("Z")))
  }

  if partner is :another_crowd { partners = [merged(edit graph, partners)] }
  for class in partners { _ = graph.add(:f, crowd_side.pair(large, class)) }

  product = Pattern<Op>.apply(:g, inside_crowd.pair(variable<Op>("X"), variable<Op>("Y")))
  name = "a crowd on the {crowd_side} of {partner}, factors {inside_crowd} and {inside_partner}"
  measure(name, graph, :apply(:f, crowd_side.pair(product, other)), count)
}

fn main() {
  measure_shared_crowd(arity: 1)
  measure_shared_crowd(arity: 2)
  measure_two_crowds()
  measure_wide_pattern()
  measure_crowd_of_wide_nodes()
  measure_deep_pattern()
  for partner in Partner.all {
    for crowd_side in Side.all {
      for inside_crowd in Side.all {
        for inside_partner in Side.all {
          measure_factoring(partner, crowd_side, inside_crowd, inside_partner)
        }
      }
    }
  }
}
