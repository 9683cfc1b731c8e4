// Builds formulas of some common shapes.
import egraph { Class, Cost, Graph }
import ./operators { Op, op }

// Adds x + x, and the same of that, and so on. Each node doubles the size of the formula.
pub fn doubled(edit graph: Graph<Op>, start: Class, times: Int, cost: Cost = 1) -> Class {
  var class = start
  for _ in 0..times { class = graph.add(op("+", cost), [class, class]) }
  class
}
