import random
import ./samples { live_nodes, random_costs, random_pool }

// The plain version prices every node again and again, until no class gets cheaper. It returns each
// class's cost, size and node.
fn plain_best(pool: Pool, symbol_costs: [u64]) -> Map<u32, (i128, Int, u32)> {
  var best = Map<u32, (i128, Int, u32)>()
  loop {
    before = copy best
    for node in live_nodes(pool) {
      operands = pool.operands_of(node)
      if not operands.all(class => best.has(class)) { continue }

      var cost = i128(symbol_costs[pool.nodes[node].symbol]), size = 1
      for class in operands { (cost, size) = (cost + best[class].0, size + best[class].1) }

      class = pool.nodes[node].class
      if not best.has(class) or (cost, size, node) < best[class] {
        best[class] = (cost, size, node)
      }
    }

    if best == before { return best }
  }
}

test "each class gets its cheapest, then smallest, then oldest formula" (seed: u32) {
  var rng = random.new(seed)
  pool = random_pool(edit rng, 80)
  symbol_costs = random_costs(edit rng)
  costs = Costs.of(pool, symbol_costs)

  expected = plain_best(pool, symbol_costs)
  expect expected.size == pool.leader_count
  for class, (cost, _, node) in expected {
    expect i128(costs.of_class(class)) == cost and costs.best_node(class) == node
  }
}

test "huge costs are exact until they no longer fit, and never make a loop" (seed: u32) {
  var rng = random.new(seed)
  pool = random_pool(edit rng, 80)
  symbol_costs = random_costs(edit rng).map(cost => cost * (too_costly / 5))
  costs = Costs.of(pool, symbol_costs)

  expected = plain_best(pool, symbol_costs)
  var finite = Set<u32>()
  for _ in 0..expected.size {
    for class, _ in expected {
      if pool.operands_of(costs.best_node(class)).all(o => finite.has(o)) { finite.add(class) }
    }
  }

  for class, (cost, _, _) in expected {
    expect i128(costs.of_class(class)) == min(cost, i128(too_costly)) and finite.has(class)
  }
}
