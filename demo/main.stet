// A small optimizer for sums and products. Whenever its rules fill the pool, the run collects the
// graph and carries on. It ends up finding Horner's rule for a polynomial.
import egraph { Class, Cost, Graph, Pattern, Rule }

const capacity = 300
const budget = 100
const limit = 100
const patience = 5

type Op = plus | times | variable(Char)

table cost_of(operator: Op) -> Cost {
  :plus        => 1
  :times       => 4
  :variable(_) => 0
}

fn sum(a: Pattern<Op>, b: Pattern<Op>) -> Pattern<Op> { :apply(:plus, [a, b]) }
fn product(a: Pattern<Op>, b: Pattern<Op>) -> Pattern<Op> { :apply(:times, [a, b]) }

fn rules() -> List<Rule<Op>> {
  x: Pattern<Op> = :variable("X")
  y: Pattern<Op> = :variable("Y")
  z: Pattern<Op> = :variable("Z")
  [
    Rule.new(sum(x, y), sum(y, x)),
    Rule.new(sum(sum(x, y), z), sum(x, sum(y, z))),
    Rule.new(product(x, y), product(y, x)),
    Rule.new(product(product(x, y), z), product(x, product(y, z))),
    Rule.new(sum(product(x, y), product(x, z)), product(x, sum(y, z))),
  ]
}

// Adds a sum of products, each of which is written as its variables' letters.
fn add_polynomial(edit graph: Graph<Op>, products: [Str]) -> Class {
  terms = products.map(letters => {
    variables = letters.chars.map(letter => graph.add(:variable(letter)))
    add_chain(edit graph, :times, variables)
  })

  add_chain(edit graph, :plus, terms)
}

fn add_chain(edit graph: Graph<Op>, operator: Op, operands: [Class]) -> Class {
  var chain = operands[0]
  for operand in operands[1..] { chain = graph.add(operator, [chain, operand]) }
  chain
}

fn describe(graph: Graph<Op>, class: Class) -> Text {
  cheapest = graph.cheapest()
  var texts = List<Text>()
  for step in cheapest.formula(class) {
    operands = step.operands.map(position => copy texts[position])
    texts.push(match step.operator {
      :plus => "({operands.join(" + ")})"
      :times => operands.join("*")
      :variable(letter) => "{letter}"
    })
  }

  "{texts[texts.size - 1]} costs {cheapest.cost(class)}"
}

fn main() {
  var graph = Graph<Op>.new(cost_of, capacity)
  polynomial = add_polynomial(edit graph, ["axxxxx", "bxxxx", "cxxx", "dxx", "ex", "f"])
  wanted = graph.hold(polynomial)
  Console.print(describe(graph, polynomial))

  // A run that collects makes every Class stale, including `polynomial`. The handle lasts.
  run = graph.run(rules(), budget, limit, patience)
  Console.print(
    "{run.stop} in round {run.rounds}, after {run.collections.with_noun("collection", "collections")}"
  )
  Console.print(describe(graph, graph.class_of(wanted)))
}
