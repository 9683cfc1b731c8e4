import random
import ./samples { costly_pool, live_nodes, power_of_two, random_costs, random_pool }

data Best { cost: Nat, size: Int, node: u32 }

// The plain version prices every node again and again, until no class gets cheaper. Its costs have
// no ceiling.
fn plain_best(pool: Pool, symbol_costs: [u64]) -> Map<u32, Best> {
  var best = Map<u32, Best>()
  loop {
    before = copy best
    for node in live_nodes(pool) {
      operands = pool.operands_of(node)
      if not operands.all(class => best.has(class)) { continue }

      var cost = Nat.from_u64(symbol_costs[pool.nodes[node].symbol]), size = 1
      for class in operands {
        cost = cost.add(best[class].cost)
        size = min(size + best[class].size, (1 << 32) - 1)
      }

      class = pool.nodes[node].class
      if best.get(class) is some(other) {
        if (cost.compare(other.cost), size, node) >= (0, other.size, other.node) { continue }
      }

      best[class] = Best { cost, size, node }
    }

    if best == before { return best }
  }
}

test "each class gets its cheapest, then smallest, then oldest formula" (seed: u32) {
  var rng = random.new(seed)
  pool = random_pool(edit rng, 80)
  symbol_costs = random_costs(edit rng)
  costs = Costs.of(pool, symbol_costs)

  expected = plain_best(pool, symbol_costs)
  expect expected.size == pool.leader_count
  for class, best in expected {
    expect costs.of_class(class) == best.cost and costs.best_node(class) == best.node
  }
}

test "ties between large costs are broken in the same way" (seed: u32) {
  var rng = random.new(seed)
  pool = random_pool(edit rng, 80)
  symbol_costs = random_costs(edit rng).map(cost => cost * (u64.max_value() / 5))
  costs = Costs.of(pool, symbol_costs)

  for class, best in plain_best(pool, symbol_costs) {
    expect costs.of_class(class) == best.cost and costs.best_node(class) == best.node
  }
}

test "huge costs are exact up to the ceiling, and never make a loop" (seed: u32) {
  var rng = random.new(seed)
  pool = costly_pool(edit rng, [60, 62, 126, 1021][rng.below(4)], 80)
  var symbol_costs = random_costs(edit rng)
  symbol_costs[0] += 1
  costs = Costs.of(pool, symbol_costs)

  expected = plain_best(pool, symbol_costs)
  var finite = Set<u32>()
  loop {
    size = finite.size
    for class, _ in expected {
      if pool.operands_of(costs.best_node(class)).all(o => finite.has(o)) { finite.add(class) }
    }

    if finite.size == size { break }
  }

  for class, best in expected {
    bits = best.cost.bit_length()
    expect costs.of_class(class) == if bits > 1025 { power_of_two(1025) } else { best.cost }
    expect costs.as_int(class) == best.cost.to_integer().to_int()
    expect costs.overflows(class) == (bits > 1024) and finite.has(class)
  }
}
