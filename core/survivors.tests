import random
import ./samples { live_nodes, random_costs, random_leader, random_pool }

// The plain version starts over for each runner-up. It takes the best nodes from Costs, which has
// its own tests, and works out the rest.
type Plain { pool: Pool, costs: Costs, symbol_costs: List<u64>, roots: List<u32> }

fn Plain.add_formula(self, node: u32, edit kept: Set<u32>) {
  if not kept.add(node) { return }
  for class in @pool.operands_of(node) { @add_formula(@costs.best_node(class), edit kept) }
}

fn Plain.cost(self, class: u32) -> Int { @costs.as_int(class) else panic("it's small") }

fn Plain.extra_cost(self, node: u32) -> Int {
  operands = @pool.operands_of(node).sum(class => @cost(class))
  own = Int(@symbol_costs[@pool.nodes[node].symbol])
  own + operands - @cost(@pool.nodes[node].class)
}

// The least extra cost and depth of each class that the kept nodes reach.
fn Plain.distances(self, kept: Set<u32>) -> Map<u32, (Int, Int)> {
  var distances = Map.of(@roots, root => (root, (0, 0)))
  loop {
    before = copy distances
    for node in kept {
      (extra, depth) = distances.get(@pool.nodes[node].class) else continue
      below = (extra + @extra_cost(node), depth + 1)
      for class in @pool.operands_of(node) {
        if not distances.has(class) or below < distances[class] { distances[class] = below }
      }
    }

    if distances == before { return distances }
  }
}

fn Plain.survivors(self, budget: Int) -> List<u32> {
  var kept = Set<u32>()
  for root in @roots { @add_formula(@costs.best_node(root), edit kept) }

  loop {
    distances = @distances(kept)
    choices = live_nodes(@pool).filter_map(node => {
      (extra, depth) = try distances.get(@pool.nodes[node].class)
      var larger = copy kept
      @add_formula(node, edit larger)
      if kept.size < larger.size <= budget {
        (extra + @extra_cost(node), depth, node)
      } else {
        none
      }
    })

    (_, _, nearest) = choices.min() else return kept.keys().sorted()
    @add_formula(nearest, edit kept)
  }
}

test "the budget goes to the nearest runner-up that fits, until none does" (seed: u32) {
  var rng = random.new(seed)
  pool = random_pool(edit rng, 60)
  symbol_costs = random_costs(edit rng)
  costs = Costs.of(pool, symbol_costs)
  roots = List.filled_by(rng.between(1, 3), _ => random_leader(pool, edit rng))
  plain = Plain { pool, costs, symbol_costs, roots }

  cheapest = Survivors.of(pool, costs, roots)
  for spare in [0, 1, 2, 3, 5, 8, 13, 60] {
    budget = cheapest.node_count() + spare
    var survivors = copy cheapest
    survivors.spend(pool, costs, roots, budget)

    kept = survivors.nodes(costs).map(node => u32(node))
    expect kept == plain.survivors(budget) and kept.size == survivors.node_count()
  }
}
