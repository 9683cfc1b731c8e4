// Says what a formula is and what it costs, with no regard to how the code works that out. Nothing
// here is compiled. The claims about costs use these words.
import ../pool { Pool }

// A finite tree of nodes.
pub spec data Formula { node: Int, operands: List<Formula> }

// A cost of any size, for an `any` to range over. An `any cost: Int` would only cover 64 bits.
pub spec data Total { value: Int }

// The formula starts at a node of the class, and has a formula for each of that node's operands.
pub spec fn produces(pool: Pool, class: Int, formula: Formula) -> Bool {
  classes = pool.operand_list(formula.node)
  pool.has_node(formula.node)
    and pool.nodes[formula.node].class == class
    and formula.operands.size == classes.size
    and every i, operand in formula.operands { produces(pool, classes[i], operand) }
}

pub spec fn own_cost(pool: Pool, symbol_costs: [u64], node: Int) -> Int {
  found = pool.nodes.get(node) else return 0
  symbol_costs.get(found.symbol) else 0
}

pub spec fn formula_cost(pool: Pool, symbol_costs: [u64], formula: Formula) -> Int {
  own_cost(pool, symbol_costs, formula.node)
    + formula.operands.sum(operand => formula_cost(pool, symbol_costs, operand))
}

pub spec fn has_formula(pool: Pool, class: Int) -> Bool {
  opaque
  any formula: Formula { produces(pool, class, formula) }
}

pub spec fn costs_at_least(pool: Pool, symbol_costs: [u64], class: Int, cost: Int) -> Bool {
  opaque
  every formula: Formula {
    if produces(pool, class, formula) { formula_cost(pool, symbol_costs, formula) >= cost }
  }
}

// Some formula of the class costs exactly this, and none costs less.
pub spec fn is_cheapest(pool: Pool, symbol_costs: [u64], class: Int, cost: Int) -> Bool {
  opaque
  costs_at_least(pool, symbol_costs, class, cost) and any formula: Formula {
    produces(pool, class, formula) and formula_cost(pool, symbol_costs, formula) == cost
  }
}

// The class is a root, or lies below one by way of live nodes.
pub spec fn is_reachable(pool: Pool, roots: [u32], class: Int) -> Bool {
  opaque
  any steps: Int { is_within(pool, roots, class, steps) }
}

pub spec fn is_within(pool: Pool, roots: [u32], class: Int, steps: Int) -> Bool {
  decreases steps

  if any root in roots { root == class } { return true }
  steps > 0 and any n, node in pool.nodes {
    pool.has_node(n)
      and (any operand in pool.operand_list(n) { operand == class })
      and is_within(pool, roots, node.class, steps - 1)
  }
}
