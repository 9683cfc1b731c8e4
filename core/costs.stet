// Finds the cheapest finite formula of every class, by Knuth's extension of Dijkstra's algorithm.
//
// A node is priced only when all of its operands are settled, and a settled class never changes its
// choice. So the chosen nodes can't form a loop, even one that costs nothing.
import ./pool { Pool, nothing }

// Sharing lets a small graph hold astronomically costly formulas, and those mustn't stop the rest
// from being priced. So sums stop at this value, which means "this much or more".
pub const too_costly: u64 = 0xffff_ffff_ffff_ffff

// The cheapest formula that starts at `node`. Its size is how many nodes it has as a tree, which
// only breaks ties, and stops at the largest u32.
type Offer { cost: u64, size: u32, node: u32 }

const no_offer = Offer { cost: too_costly, size: 0xffff_ffff, node: nothing }

fn is_better(a: Offer, b: Offer) -> Bool { (a.cost, a.size, a.node) < (b.cost, b.size, b.node) }

pub type Costs { symbol_costs: List<u64>, best: List<Offer> }

// These two take a leader.
pub fn Costs.of_class(self, class: u32) -> u64 { @best[class].cost }
pub fn Costs.best_node(self, class: u32) -> u32 { @best[class].node }

// How much more a live node's cheapest formula costs than its class's.
pub fn Costs.extra_cost(self, pool: Pool, node: u32) -> u64 {
  cost = @offer(pool, node).cost
  if cost == too_costly { too_costly } else { cost - @of_class(pool.nodes[node].class) }
}

pub fn Costs.of(pool: Pool, take symbol_costs: List<u64>) -> Costs {
  var search = Search {
    costs: Costs { symbol_costs, best: List.filled(pool.class_count(), no_offer) },
    unsettled_operands: pool.nodes.map(node => if node.is_live() { node.arity } else { nothing }),
    unpriced_nodes: List.filled(pool.class_count(), u32(0)),
  }

  for node in pool.nodes {
    if node.is_live() { search.unpriced_nodes[node.class] += 1 }
  }

  for index, node in pool.nodes {
    if node.is_live() and node.arity == 0 { search.price(pool, u32(index)) }
  }

  while search.next_settled(pool) is some(class) {
    pool.each_user(class, node => {
      search.unsettled_operands[node] -= 1
      if search.unsettled_operands[node] == 0 { search.price(pool, node) }
    })
  }

  take search.costs
}

fn Costs.offer(self, pool: Pool, node: u32) -> Offer {
  var offer = Offer { cost: @symbol_costs[pool.nodes[node].symbol], size: 1, node }
  for class in pool.operands_of(node) {
    offer.cost = offer.cost.saturating_add(@best[class].cost)
    offer.size = offer.size.saturating_add(@best[class].size)
  }

  offer
}

type Search {
  costs: Costs,

  // For each node. A dead one starts too high ever to reach 0.
  unsettled_operands: List<u32>,

  // For each class. It's 0 once the class is settled, even if that's before its last node.
  unpriced_nodes: List<u32>,

  // A class whose nodes have all been priced is settled at once, so only loops need the heap.
  settled: List<u32> = [],
  offers: Heap<Offer> = Heap(),
}

fn Search.price(edit self, pool: Pool, node: u32) {
  class = pool.nodes[node].class
  if @unpriced_nodes[class] == 0 { return }

  offer = @costs.offer(pool, node)
  is_best = is_better(offer, @costs.best[class])
  if is_best { @costs.best[class] = offer }

  @unpriced_nodes[class] -= 1
  if @unpriced_nodes[class] == 0 {
    @settled.push(class)
  } else if is_best {
    @offers.push(offer, is_better)
  }
}

// Returns a class whose cost is final, and whose users haven't been told.
fn Search.next_settled(edit self, pool: Pool) -> u32? {
  if @settled.pop() is some(class) { return class }

  // Costs aren't negative, so nothing that's still unpriced can beat the lowest offer.
  while @offers.pop(is_better) is some(offer) {
    class = pool.nodes[offer.node].class
    if replace(edit @unpriced_nodes[class], 0) > 0 { return class }
  }

  none
}
