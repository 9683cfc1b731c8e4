// Operators for the tests. Each has a name, and carries its own cost.
import egraph { Cost, Graph }

pub data Op { name: Text, cost: Cost }

pub fn op(name: Str, cost: Cost = 1) -> Op { Op { name, cost } }

pub fn cost_of(operator: Op) -> Cost { operator.cost }

pub fn new_graph() -> Graph<Op> { Graph<Op>.new(cost_of) }
