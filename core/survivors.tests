import big { Nat }
import random
import ./samples { costly_pool, live_nodes, random_costs, random_leader, random_pool }

// The plain version starts over for each runner-up. It takes the best nodes from Costs, which has
// its own tests, and works out the rest.
type Plain { pool: Pool, costs: Costs, symbol_costs: List<u64>, roots: List<u32> }

fn Plain.add_formula(self, node: u32, edit kept: Set<u32>) {
  if not kept.add(node) { return }
  for class in @pool.operands_of(node) { @add_formula(@costs.best_node(class), edit kept) }
}

fn Plain.extra_cost(self, node: u32) -> Nat {
  var cost = Nat.from_u64(@symbol_costs[@pool.nodes[node].symbol])
  for class in @pool.operands_of(node) { cost = cost.add(@costs.of_class(class)) }
  cost.checked_sub(@costs.of_class(@pool.nodes[node].class)) else panic("the class is cheapest")
}

// Orders by extra cost, and then by depth.
fn key(extra: Nat, depth: Int) -> (Int, List<u8>, Int) {
  (extra.bit_length(), extra.bytes(), depth)
}

// The least extra cost and depth of each class that the kept nodes reach.
fn Plain.distances(self, kept: Set<u32>) -> Map<u32, (Nat, Int)> {
  var distances = Map.of(@roots, root => (root, (Nat.zero(), 0)))
  loop {
    before = copy distances
    for node in kept {
      (extra, depth) = distances.get(@pool.nodes[node].class) else continue
      below = (extra.add(@extra_cost(node)), depth + 1)
      for class in @pool.operands_of(node) {
        other = distances.get(class)
        if other is some((e, d)) and key(e, d) <= key(below.0, below.1) { continue }
        distances[class] = below
      }
    }

    if distances == before { return distances }
  }
}

fn Plain.survivors(self, budget: Int) -> List<u32> {
  var kept = Set<u32>()
  for root in @roots { @add_formula(@costs.best_node(root), edit kept) }

  loop {
    distances = @distances(kept)
    choices = live_nodes(@pool).filter_map(node => {
      (extra, depth) = try distances.get(@pool.nodes[node].class)
      var larger = copy kept
      @add_formula(node, edit larger)
      if kept.size < larger.size <= budget {
        (key(extra.add(@extra_cost(node)), depth), node)
      } else {
        none
      }
    })

    (_, nearest) = choices.min() else return kept.keys().sorted()
    @add_formula(nearest, edit kept)
  }
}

fn expect_plain_survivors(pool: Pool, symbol_costs: [u64], roots: [u32]) {
  costs = Costs.of(pool, symbol_costs)
  plain = Plain { pool, costs, symbol_costs, roots }

  cheapest = Survivors.of(pool, costs, roots)
  for spare in [0, 1, 2, 3, 5, 8, 13, 60] {
    budget = cheapest.node_count() + spare
    var survivors = copy cheapest
    survivors.spend(pool, costs, roots, budget)

    kept = survivors.nodes(costs).map(node => u32(node))
    expect kept == plain.survivors(budget) and kept.size == survivors.node_count()
  }
}

test "the budget goes to the nearest runner-up that fits, until none does" (seed: u32) {
  var rng = random.new(seed)
  pool = random_pool(edit rng, 60)
  symbol_costs = random_costs(edit rng)
  roots = List.filled_by(rng.between(1, 3), _ => random_leader(pool, edit rng))
  expect_plain_survivors(pool, symbol_costs, roots)
}

test "runners-up are ranked in the same way when their costs are large" (seed: u32) {
  var rng = random.new(seed)
  pool = costly_pool(edit rng, rng.between(60, 66), 40)
  var symbol_costs = random_costs(edit rng)
  symbol_costs[0] += 1
  roots = [pool.leader(u32(pool.classes_made() - 1)), random_leader(pool, edit rng)]
  expect_plain_survivors(pool, symbol_costs, roots)
}
