// The cheapest formula of each class, and what it costs.
part of egraph

// Works out the cheapest formula of every class. It reads the whole graph, so keep the answer if
// you have several questions.
pub fn Graph.cheapest(self) -> Cheapest<Op> { Cheapest { graph: self, costs: @costs() } }

pub type Cheapest<Op: Key + Copy + Owned> { graph: read Graph<Op>, costs: Costs }
  claim @graph.is_priced_by(@costs.prices())

// One step of a formula. Its operands are the positions of earlier steps.
pub data Step<Op: Key + Copy + Owned> { operator: Op, operands: List<Int> }

pub fn Cheapest.cost(self, class: Class) -> Cost fails CostOverflow | StaleClass {
  spec leader = @graph.leader_of(class)
  claim (fails StaleClass) == not @graph.knows(class)
  claim if @graph.knows(class) {
    if @graph.costs_at_least(leader, Int.max_value() + 1) {
      fails CostOverflow
    } else {
      succeeds and @graph.is_cheapest(leader, result)
    }
  }

  root = @graph.leader(class)
  proof right_prices_are_cheapest(@graph.pool, @costs.prices(), root)
  @costs.as_int(root) else fail CostOverflow {}
}

// Returns a class's cheapest formula, with its root last. A part that's used twice is listed once,
// so the list is never longer than the graph has classes.
pub fn Cheapest.formula(self, class: Class) -> List<Step<Op>> fails CostOverflow | StaleClass {
  claim (fails StaleClass) == not @graph.knows(class)
  claim if @graph.knows(class) { fails == @graph.overflows(@graph.leader_of(class)) }

  root = @graph.leader(class)
  @graph.check_cost(@costs, root)

  var steps = List<Step<Op>>(), positions = Map<u32, Int>()
  var path: List<(u32, Int)> = [(root, 0)]  // Each class comes with its next operand to visit.
  while path.pop() is some((current, done)) {
    node = Node { graph: @graph, index: @costs.best_node(current) }
    operands = @graph.pool.operands_of(node.index)
    if done < operands.size {
      path.push((current, done + 1))
      if not positions.has(operands[done]) { path.push((operands[done], 0)) }
    } else {
      positions[current] = steps.size
      steps.push(Step { operator: node.operator(), operands: operands.map(o => positions[o]) })
    }
  }

  steps
}

fn Graph.check_cost(self, costs: Costs, class: u32) {
  proved require @is_priced_by(costs.prices())
  claim fails == @overflows(class)
  claim if succeeds { costs.prices().cost(class) < cost_limit() }

  proof right_prices_are_cheapest(@pool, costs.prices(), class)
  if costs.overflows(class) { fail CostOverflow {} }
}

fn Graph.costs(self) -> Costs {
  claim @is_priced_by(result.prices())

  Costs.of(@pool, @operators.map((_, cost) => u64(cost)))
}
