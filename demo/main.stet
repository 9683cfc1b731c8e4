// A small optimizer for sums and products. Whenever its rules fill the pool, it collects the graph
// and carries on. It ends up finding Horner's rule for a polynomial.
import egraph { Class, Cost, Full, Graph }

const capacity = 300
const budget = 100
const rounds = 12

type Op = plus | times | variable(Char)

table cost_of(operator: Op) -> Cost {
  :plus        => 1
  :times       => 4
  :variable(_) => 0
}

// The right side of a rule, built on classes that the graph already has.
type Formula = known(Class) | apply(Op, Formula, Formula)

// Returns the operands of each node in a class that has this operator.
fn pairs(graph: Graph<Op>, class: Class, operator: Op) -> List<(Class, Class)> {
  nodes = graph.nodes(class).filter(node => node.operator() == operator)
  nodes.map(node => (node.operand(0), node.operand(1)))
}

// Returns the formulas that the rules say are equal to a class.
fn rewrites(graph: Graph<Op>, class: Class) -> List<Formula> {
  var found = List<Formula>()

  // a * b + a * c = a * (b + c)
  for (left, right) in pairs(graph, class, :plus) {
    for (a, b) in pairs(graph, left, :times) {
      for (other, c) in pairs(graph, right, :times) {
        if graph.are_equal(a, other) {
          found.push(:apply(:times, :known(a), :apply(:plus, :known(b), :known(c))))
        }
      }
    }
  }

  // a + b = b + a, and (a + b) + c = a + (b + c), and the same for products.
  for operator in [Op.plus, :times] {
    for (left, c) in pairs(graph, class, operator) {
      found.push(:apply(operator, :known(c), :known(left)))
      for (a, b) in pairs(graph, left, operator) {
        found.push(:apply(operator, :known(a), :apply(operator, :known(b), :known(c))))
      }
    }
  }

  found
}

fn add(edit graph: Graph<Op>, formula: Formula) -> Class {
  match formula {
    :known(class) => class
    :apply(operator, left, right) => {
      operands = [add(edit graph, left), add(edit graph, right)]
      graph.add(operator, operands)
    }
  }
}

fn apply_rules(edit graph: Graph<Op>) {
  matches = graph.classes().map(class => (class, rewrites(graph, class)))
  for (class, formulas) in matches {
    for formula in formulas {
      equal = add(edit graph, formula)
      graph.merge(class, equal)
    }
  }
}

// Adds a sum of products, each of which is written as its variables' letters.
fn add_polynomial(edit graph: Graph<Op>, products: [Str]) -> Class {
  terms = products.map(product => {
    variables = product.chars.map(letter => graph.add(:variable(letter)))
    add_chain(edit graph, :times, variables)
  })

  add_chain(edit graph, :plus, terms)
}

fn add_chain(edit graph: Graph<Op>, operator: Op, operands: [Class]) -> Class {
  var chain = operands[0]
  for operand in operands[1..] { chain = graph.add(operator, [chain, operand]) }
  chain
}

fn describe(graph: Graph<Op>, class: Class) -> Text {
  cheapest = graph.cheapest()
  var texts = List<Text>()
  for step in cheapest.formula(class) {
    operands = step.operands.map(position => copy texts[position])
    texts.push(match step.operator {
      :plus => "({operands.join(" + ")})"
      :times => operands.join("*")
      :variable(letter) => "{letter}"
    })
  }

  "{texts[texts.size - 1]} costs {cheapest.cost(class)}"
}

fn main() {
  var graph = Graph<Op>.new(cost_of, capacity)
  polynomial = add_polynomial(edit graph, ["axxxxx", "bxxxx", "cxxx", "dxx", "ex", "f"])
  wanted = graph.hold(polynomial)
  Console.print(describe(graph, polynomial))

  for round in 1..=rounds {
    apply_rules(edit graph) catch Full(_) {
      // This makes every Class stale, including `polynomial`. Only the handle lasts.
      collection = graph.collect(budget)
      cost = graph.cheapest().cost(graph.class_of(wanted))
      Console.print("round {round}: removed {collection.nodes_removed} nodes, cost {cost}")
    }
  }

  Console.print(describe(graph, graph.class_of(wanted)))
}
