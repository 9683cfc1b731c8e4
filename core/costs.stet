// Finds the cheapest finite formula of every class, by Knuth's extension of Dijkstra's algorithm.
//
// A node is priced only when all of its operands are settled, and a settled class never changes its
// choice. So the chosen nodes can't form a loop, even one that costs nothing.
import ./pool { Pool, nothing }
import ./prices { too_costly }

// The cheapest formula that starts at `node`. Its size is how many nodes it has as a tree, which
// only breaks ties, and stops at the largest u32.
type Offer { cost: u64, size: u32, node: u32 }

const no_offer = Offer { cost: too_costly, size: 0xffff_ffff, node: nothing }

fn is_better(a: Offer, b: Offer) -> Bool { (a.cost, a.size, a.node) < (b.cost, b.size, b.node) }

pub type Costs { symbol_costs: List<u64>, best: List<Offer> }

// These two take a leader.
pub fn Costs.of_class(self, class: u32) -> u64 { @best[class].cost }
pub fn Costs.best_node(self, class: u32) -> u32 { @best[class].node }

// How much more a live node's cheapest formula costs than its class's.
pub fn Costs.extra_cost(self, pool: Pool, node: u32) -> u64 {
  cost = @offer(pool, node).cost
  if cost == too_costly { too_costly } else { cost - @of_class(pool.nodes[node].class) }
}

pub fn Costs.of(pool: Pool, take symbol_costs: List<u64>) -> Costs {
  var search = Search {
    costs: Costs { symbol_costs, best: List.filled(pool.class_count(), no_offer) },
    unsettled_operands: pool.nodes.map(node => if node.is_live() { node.arity } else { nothing }),
    unpriced_nodes: List.filled(pool.class_count(), u32(0)),
  }

  for node in pool.nodes {
    if node.is_live() { search.unpriced_nodes[node.class] += 1 }
  }

  // The work is done in waves, since a loop over many unrelated nodes can load them all at once.
  var ready = List<u32>()
  for index, node in pool.nodes {
    if node.is_live() and node.arity == 0 { ready.push(u32(index)) }
  }

  loop {
    search.price_all(pool, ready)
    if search.settled.is_empty() { search.settle_lowest(pool) }
    if search.settled.is_empty() { break }
    search.announce_settled(pool, edit ready)
  }

  take search.costs
}

fn Costs.offer(self, pool: Pool, node: u32) -> Offer {
  var offer = Offer { cost: @symbol_costs[pool.nodes[node].symbol], size: 1, node }
  for class in pool.operands_of(node) {
    offer.cost = offer.cost.saturating_add(@best[class].cost)
    offer.size = offer.size.saturating_add(@best[class].size)
  }

  offer
}

type Search {
  costs: Costs,

  // For each node. A dead one starts too high ever to reach 0.
  unsettled_operands: List<u32>,

  // For each class. It's 0 once the class is settled, even if that's before its last node.
  unpriced_nodes: List<u32>,

  // A class whose nodes have all been priced is settled at once, so only loops need the heap.
  settled: List<u32> = [],
  offers: Heap<Offer> = Heap(),
}

fn Search.price_all(edit self, pool: Pool, nodes: [u32]) {
  for at, node in nodes {
    // Each of these needs what the one before it fetched a few passes ago.
    if nodes.get(at + 24) is some(far) { pool.nodes.prefetch(far) }
    if nodes.get(at + 16) is some(middle) {
      pool.operands_of(middle).prefetch(0)
      @unpriced_nodes.prefetch(pool.nodes[middle].class)
      @costs.best.prefetch(pool.nodes[middle].class)
    }

    if nodes.get(at + 8) is some(near) {
      for class in pool.operands_of(near) { @costs.best.prefetch(class) }
    }

    @price(pool, node)
  }
}

fn Search.price(edit self, pool: Pool, node: u32) {
  class = pool.nodes[node].class
  if @unpriced_nodes[class] == 0 { return }

  offer = @costs.offer(pool, node)
  is_best = is_better(offer, @costs.best[class])
  if is_best { @costs.best[class] = offer }

  @unpriced_nodes[class] -= 1
  if @unpriced_nodes[class] == 0 {
    @settled.push(class)
  } else if is_best {
    @offers.push(offer, is_better)
  }
}

// Settles the classes that tie for the lowest offer. Costs aren't negative, so nothing that's still
// unpriced can beat it.
fn Search.settle_lowest(edit self, pool: Pool) {
  while @settled.is_empty() and @offers.peek() is some(first) {
    lowest = (first.cost, first.size)
    while @offers.peek() is some(offer) and (offer.cost, offer.size) == lowest {
      class = pool.nodes[offer.node].class
      _ = @offers.pop(is_better)
      if replace(edit @unpriced_nodes[class], 0) > 0 { @settled.push(class) }
    }
  }
}

// Empties `settled`, and sets `ready` to the nodes that were only waiting for those classes.
fn Search.announce_settled(edit self, pool: Pool, edit ready: List<u32>) {
  swap(edit @settled, edit ready)
  @settled.clear()
  pool.replace_with_users(edit ready)

  var count = 0
  for at in 0..ready.size {
    node = ready[at]
    @unsettled_operands[node] -= 1
    ready[count] = node
    count += Int(@unsettled_operands[node] == 0)
  }

  ready.truncate(count)
}
