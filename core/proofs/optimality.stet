// Shows that a few local facts about each node make a table of costs the cheapest. Pricing proves
// those facts of its answer, and a collection carries them over to the new pool. Nothing here is
// compiled.
import ../amounts { ceiling }
import ./formulas {
  Formula, costs_at_least, formula_cost, has_formula, is_cheapest, own_cost, produces,
}
import ../pool { Pool, nothing }

// Each class has a cost, the node that it chose, and a rank that's above those of that node's
// operands. A cost at the ceiling means "this much or more".
pub spec data Prices {
  symbol_costs: List<u64>,
  costs: List<Int>,
  nodes: List<u32>,
  ranks: List<Int>,
}

pub spec fn Prices.cost(self, class: Int) -> Int { max(@costs.get(class) else ceiling(), 0) }
pub spec fn Prices.node(self, class: Int) -> u32 { @nodes.get(class) else nothing }
pub spec fn Prices.rank(self, class: Int) -> Int { @ranks.get(class) else 0 }

pub spec fn Prices.node_cost(self, pool: Pool, node: Int) -> Int {
  opaque
  own_cost(pool, @symbol_costs, node) + pool.operand_list(node).sum(class => @cost(class))
}

// Each class costs what its chosen node does, the choices make no loop, and no node is cheaper.
pub spec fn Prices.are_right(self, pool: Pool) -> Bool {
  opaque
  @costs.size == @nodes.size
    and (every class, node in @nodes {
      if node == nothing {
        @cost(class) == ceiling()
      } else {
        pool.has_node(node)
          and pool.nodes[node].class == class
          and @rank(class) > 0
          and @cost(class) == min(@node_cost(pool, node), ceiling())
          and every operand in pool.operand_list(node) {
            @node(operand) != nothing and @rank(operand) < @rank(class)
          }
      }
    })
    and every n, node in pool.nodes {
      if node.class != nothing { @cost(node.class) <= @node_cost(pool, n) }
    }
}

pub proof fn right_prices_are_cheapest(pool: Pool, prices: Prices, class: Int) {
  require prices.are_right(pool)
  claim costs_at_least(pool, prices.symbol_costs, class, prices.cost(class))
  claim if prices.node(class) != nothing { has_formula(pool, class) }
  claim if prices.cost(class) < ceiling() {
    is_cheapest(pool, prices.symbol_costs, class, prices.cost(class))
  }

  prove every formula: Formula {
    if produces(pool, class, formula) {
      formula_cost(pool, prices.symbol_costs, formula) >= prices.cost(class)
    }
  } by {
    no_formula_is_cheaper(pool, prices, class, formula)
  }

  if prices.node(class) != nothing { chosen_formula_has_the_cost(pool, prices, class) }
}

proof fn no_formula_is_cheaper(pool: Pool, prices: Prices, class: Int, formula: Formula) {
  require prices.are_right(pool) and produces(pool, class, formula)
  claim formula_cost(pool, prices.symbol_costs, formula) >= prices.cost(class)

  classes = pool.operand_list(formula.node)
  prove every i, operand in formula.operands {
    formula_cost(pool, prices.symbol_costs, operand) >= prices.cost(classes[i])
  } by {
    no_formula_is_cheaper(pool, prices, classes[i], operand)
  }
}

// Follows each class's choice, for at most `depth` levels.
spec fn chosen_formula(pool: Pool, prices: Prices, class: Int, depth: Int) -> Formula {
  decreases depth

  node = prices.node(class)
  if depth <= 0 { return Formula { node, operands: [] } }
  Formula {
    node,
    operands: pool.operand_list(node)
      .map(operand => chosen_formula(pool, prices, operand, depth - 1)),
  }
}

proof fn chosen_formula_has_the_cost(pool: Pool, prices: Prices, class: Int) {
  require prices.are_right(pool) and prices.node(class) != nothing
  claim has_formula(pool, class)
  claim if prices.cost(class) < ceiling() {
    any formula: Formula {
      produces(pool, class, formula)
        and formula_cost(pool, prices.symbol_costs, formula) == prices.cost(class)
    }
  }

  choices_make_a_formula(pool, prices, class, prices.rank(class))
}

proof fn choices_make_a_formula(pool: Pool, prices: Prices, class: Int, depth: Int) {
  require prices.are_right(pool) and prices.node(class) != nothing and prices.rank(class) <= depth
  decreases depth
  claim produces(pool, class, chosen_formula(pool, prices, class, depth))
  claim if prices.cost(class) < ceiling() {
    formula_cost(pool, prices.symbol_costs, chosen_formula(pool, prices, class, depth))
      == prices.cost(class)
  }

  classes = pool.operand_list(prices.node(class))
  formula = chosen_formula(pool, prices, class, depth)
  prove every i, operand in formula.operands {
    produces(pool, classes[i], operand)
      and if prices.cost(classes[i]) < ceiling() {
        formula_cost(pool, prices.symbol_costs, operand) == prices.cost(classes[i])
      }
  } by {
    choices_make_a_formula(pool, prices, classes[i], depth - 1)
  }

  if prices.cost(class) < ceiling() {
    node_costs_more_than_its_operands(pool, prices, prices.node(class))
  }
}

pub proof fn node_costs_more_than_its_operands(pool: Pool, prices: Prices, node: Int) {
  claim prices.node_cost(pool, node) >= 0
  claim every operand in pool.operand_list(node) {
    prices.cost(operand) <= prices.node_cost(pool, node)
  }
}
