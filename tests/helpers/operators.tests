// Operators for the tests. Each has a name, and carries its own cost.
import egraph { Class, Cost, Graph }
import ./shapes { doubled }

pub data Op { name: Text, cost: Cost }

pub fn op(name: Str, cost: Cost = 1) -> Op { Op { name, cost } }

pub fn cost_of(operator: Op) -> Cost { operator.cost }

pub fn new_graph() -> Graph<Op> { Graph<Op>.new(cost_of) }

// Adds a formula of height + 1 nodes, which costs 2^(height + 1) - 1. Its leaf is x.
pub fn tower(edit graph: Graph<Op>, height: Int) -> Class {
  doubled(edit graph, op("+"), graph.add(op("x")), height)
}
