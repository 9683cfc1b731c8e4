// Operators for the tests. Each has a name, and carries its own cost.
import egraph { Class, Cost, Graph }

pub data Op { name: Text, cost: Cost }

pub fn op(name: Str, cost: Cost = 1) -> Op { Op { name, cost } }

pub fn cost_of(operator: Op) -> Cost { operator.cost }

pub fn new_graph() -> Graph<Op> { Graph<Op>.new(cost_of) }

// Returns the names of the operators in a class, sorted.
pub fn names_in(graph: Graph<Op>, class: Class) -> List<Text> {
  graph.nodes(class).map(node => copy node.operator().name).sorted()
}

// Adds x + x, and the same of that, and so on. Each node doubles the size of the formula.
pub fn doubled(edit graph: Graph<Op>, start: Class, times: Int, cost: Cost = 1) -> Class {
  var class = start
  for _ in 0..times { class = graph.add(op("+", cost), [class, class]) }
  class
}
