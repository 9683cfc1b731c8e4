// Shows that adding and merging never make a class dearer, since each of its formulas carries over
// at the same cost. Nothing here is compiled.
import ./formulas { Formula, Total, costs_at_least, formula_cost, own_cost, produces }
import ../pool { Pool }

// A pool and its symbols' costs, before and after some change.
pub spec data Growth { before: Pool, old_costs: List<u64>, after: Pool, new_costs: List<u64> }

// The node is the old one, with each class replaced by its present leader.
spec fn Growth.is_image(self, node: Int, was: Int) -> Bool {
  @before.has_node(was)
    and @after.has_node(node)
    and @after.nodes[node].class == @after.leader_of(@before.nodes[was].class)
    and @after.operand_list(node) == @before.operand_list(was).map(class => @after.leader_of(class))
    and own_cost(@after, @new_costs, node) == own_cost(@before, @old_costs, was)
}

spec fn Growth.keeps_nodes(self) -> Bool {
  every was in 0..@before.nodes.size {
    if @before.has_node(was) {
      any node in 0..@after.nodes.size { @is_image(node, was) }
    }
  }
}

// Whatever a class is now known to cost at least, it cost at least that before.
pub spec fn Growth.raises_no_cost(self) -> Bool {
  every class in 0..@before.classes_made() {
    every cost: Total {
      if costs_at_least(@after, @new_costs, @after.leader_of(class), cost.value) {
        costs_at_least(@before, @old_costs, class, cost.value)
      }
    }
  }
}

pub proof fn adding_raises_no_cost(growth: Growth) {
  require growth.before.is_valid() and growth.after.extends(growth.before)
  require every node in growth.before.nodes {
    growth.new_costs.get(node.symbol) == growth.old_costs.get(node.symbol)
  }

  claim growth.raises_no_cost()

  kept_nodes_raise_no_cost(growth)
}

pub proof fn merging_raises_no_cost(growth: Growth) {
  require growth.after.has_merged_nodes_of(growth.before) and growth.new_costs == growth.old_costs
  claim growth.raises_no_cost()

  kept_nodes_raise_no_cost(growth)
}

proof fn kept_nodes_raise_no_cost(growth: Growth) {
  require growth.keeps_nodes()
  claim growth.raises_no_cost()

  prove every class in 0..growth.before.classes_made() {
    every cost: Total {
      if costs_at_least(growth.after, growth.new_costs, growth.after.leader_of(class), cost.value) {
        costs_at_least(growth.before, growth.old_costs, class, cost.value)
      }
    }
  } by {
    bound_carries_back(growth, class, cost.value)
  }
}

proof fn bound_carries_back(growth: Growth, class: Int, cost: Int) {
  require growth.keeps_nodes()
  require costs_at_least(growth.after, growth.new_costs, growth.after.leader_of(class), cost)
  claim costs_at_least(growth.before, growth.old_costs, class, cost)

  prove every formula: Formula {
    if produces(growth.before, class, formula) {
      formula_cost(growth.before, growth.old_costs, formula) >= cost
    }
  } by {
    formula_carries_over(growth, class, formula)
  }
}

spec fn Growth.image_of(self, was: Int) -> Int {
  range_list(0, @after.nodes.size).find_where(node => @is_image(node, was)) else -1
}

spec fn carried(growth: Growth, formula: Formula) -> Formula {
  Formula {
    node: growth.image_of(formula.node),
    operands: formula.operands.map(operand => carried(growth, operand)),
  }
}

proof fn formula_carries_over(growth: Growth, class: Int, formula: Formula) {
  require growth.keeps_nodes() and produces(growth.before, class, formula)
  claim produces(growth.after, growth.after.leader_of(class), carried(growth, formula))
  claim formula_cost(growth.after, growth.new_costs, carried(growth, formula))
    == formula_cost(growth.before, growth.old_costs, formula)

  classes = growth.before.operand_list(formula.node)
  prove every i, operand in formula.operands {
    produces(growth.after, growth.after.leader_of(classes[i]), carried(growth, operand))
      and formula_cost(growth.after, growth.new_costs, carried(growth, operand))
        == formula_cost(growth.before, growth.old_costs, operand)
  } by {
    formula_carries_over(growth, classes[i], operand)
  }
}
