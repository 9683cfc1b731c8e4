// Chooses the nodes that survive a collection.
import bitset { BitSet }
import ./costs { Costs }
import ./pool { Pool }

// Every surviving class keeps its best node, and the operands of every surviving node survive. So
// each class still has its whole cheapest formula, and its cost can't change.
pub type Survivors { classes: List<u32> = [], is_kept: BitSet = BitSet.new() }

// Traces the cheapest formulas of the roots, which have to be leaders.
pub fn Survivors.of(pool: Pool, costs: Costs, roots: [u32]) -> Survivors {
  var survivors = Survivors {}
  for root in roots { survivors.keep_class(root) }

  var traced = 0
  while traced < survivors.classes.size {
    for class in pool.operands_of(costs.best_node(survivors.classes[traced])) {
      survivors.keep_class(class)
    }

    traced += 1
  }

  survivors
}

pub fn Survivors.node_count(self) -> Size { @classes.size }

pub fn Survivors.nodes(self, costs: Costs) -> BitSet {
  var nodes = BitSet.new()
  for class in @classes { nodes.add(costs.best_node(class)) }
  nodes
}

fn Survivors.keep_class(edit self, class: u32) {
  if @is_kept.add(class) { @classes.push(class) }
}
