// Finds the cheapest finite formula of every class, by Knuth's extension of Dijkstra's algorithm.
//
// A node is priced only when all of its operands are settled, and a settled class never changes its
// choice. So the chosen nodes can't form a loop, even one that costs nothing.
part proofs/costs

import big { Nat }
import ./amounts { Ledger, at_ceiling, ceiling, cost_limit, first_large, is_too_large }
import ./pool { Pool, nodes_are_sound, nothing }
import ./proofs/formulas { own_cost }
import ./proofs/optimality { Prices }

// The cheapest formula that starts at `node`. Its cost is an amount. Its size is how many nodes it
// has as a tree, which only breaks ties, and stops at the largest u32.
type Offer { cost: u64, size: u32, node: u32 }

const no_offer = Offer { cost: at_ceiling, size: 0xffff_ffff, node: nothing }

fn is_better(ledger: Ledger, a: Offer, b: Offer) -> Bool {
  claim result == comes_before(ledger, a, b)

  if a.cost == b.cost { return (a.size, a.node) < (b.size, b.node) }
  if a.cost < first_large { return a.cost < b.cost }
  (ledger.compare(a.cost, b.cost), a.size, a.node) < (0, b.size, b.node)
}

fn are_tied(ledger: Ledger, a: Offer, b: Offer) -> Bool {
  a.size == b.size and ledger.compare(a.cost, b.cost) == 0
}

pub type Costs {
  symbol_costs: List<u64>,
  best: List<Offer>,
  ledger: Ledger = Ledger.new(),
  ranks: ProofOnly<Ranks> = proof_only(Ranks { list: [] }),
}

spec data Ranks { list: List<Int> }

pub spec fn Costs.prices(self) -> Prices {
  Prices {
    symbol_costs: @symbol_costs,
    costs: @best.map(offer => @ledger.value(offer.cost)),
    nodes: @best.map(offer => offer.node),
    ranks: @ranks.list,
  }
}

spec fn Costs.node_cost(self, pool: Pool, node: Int) -> Int {
  opaque
  own_cost(pool, @symbol_costs, node)
    + pool.operand_list(node).sum(class => cost_in(@ledger, @best, class))
}

// These four take a leader.
pub fn Costs.best_node(self, class: u32) -> u32 { @best[class].node }
pub fn Costs.of_class(self, class: u32) -> Nat { @ledger.cost(@best[class].cost) }

// Returns none if the cost doesn't fit in an Int.
pub fn Costs.as_int(self, class: u32) -> Int? {
  spec cost = @prices().cost(class)
  claim if cost <= Int.max_value() { result is some(n) and n == cost } else { result is none }

  Int.of(@best[class].cost)
}

pub fn Costs.overflows(self, class: u32) -> Bool {
  claim result == (@prices().cost(class) >= cost_limit())

  @best[class].cost >= first_large and is_too_large(@of_class(class))
}

// The cost of a live node's cheapest formula.
pub fn Costs.of_node(self, pool: Pool, node: u32) -> Nat {
  claim result.value() == @node_cost(pool, node)

  var cost = Nat.from_u64(@symbol_costs[pool.nodes[node].symbol])
  for at, class in pool.operands_of(node) {
    invariant cost.value()
      == own_cost(pool, @symbol_costs, node)
        + pool.operand_list(node)[..at].sum(c => cost_in(@ledger, @best, c))

    cost = cost.add(@of_class(class))
  }

  cost
}

// How much more a live node's cheapest formula costs than its class's. It's none if that takes
// large amounts to work out.
pub fn Costs.quick_extra_cost(self, pool: Pool, node: u32) -> u64? {
  best = @best[pool.nodes[node].class]
  if node == best.node { return 0 }

  cost = @quick_offer(pool, node).cost
  if cost < first_large { cost - best.cost } else { none }
}

pub fn Costs.of(pool: Pool, take symbol_costs: List<u64>) -> Costs {
  proved require pool.is_valid()
  claim result.prices().are_right(pool) and result.prices().symbol_costs == old symbol_costs

  var search = Search.new(pool, symbol_costs)

  // The work is done in waves, since a loop over many unrelated nodes can load them all at once.
  var ready = leaves(pool)
  loop {
    search.price_all(pool, ready)
    if search.settled.is_empty() { search.settle_lowest(pool) }
    if search.settled.is_empty() { break }
    search.announce_settled(pool, edit ready)
  }

  spec finished = search
  search.costs.ranks = proof_only(Ranks { list: search.progress.ranks })
  proof finished_search_is_right(pool, finished, search.costs)
  take search.costs
}

fn Costs.offer(edit self, pool: Pool, node: u32) -> Offer {
  claim result.node == node and @ledger.has(result.cost)
  claim @ledger.value(result.cost) == min((old self).node_cost(pool, node), ceiling())
  claim @ledger.extends(old @ledger) and @best == old @best and @symbol_costs == old @symbol_costs

  offer = @quick_offer(pool, node)
  if offer.cost < first_large { return offer }
  Offer { ..offer, cost: @ledger.record(@of_node(pool, node)) }
}

// Adds up amounts as if they were all small. They were if the sum is, and otherwise it's no amount.
fn Costs.quick_offer(self, pool: Pool, node: u32) -> Offer {
  claim result.node == node
  claim if result.cost < first_large { result.cost == @node_cost(pool, node) }

  var offer = Offer { cost: @symbol_costs[pool.nodes[node].symbol], size: 1, node }
  for at, class in pool.operands_of(node) {
    invariant offer.cost >= first_large
      or offer.cost
        == own_cost(pool, @symbol_costs, node)
          + pool.operand_list(node)[..at].sum(c => cost_in(@ledger, @best, c))

    offer.cost = offer.cost.saturating_add(@best[class].cost)
    offer.size = offer.size.saturating_add(@best[class].size)
  }

  offer
}

type Search {
  costs: Costs,

  // For each node. A dead one starts too high ever to reach 0.
  unsettled_operands: List<u32>,

  // For each class. It's 0 once the class is settled, even if that's before its last node.
  unpriced_nodes: List<u32>,

  // A class whose nodes have all been priced is settled at once, so only loops need the heap.
  settled: List<u32> = [],
  offers: Heap<Offer> = Heap(),

  progress: ProofOnly<Progress>,
}

fn Search.new(pool: Pool, take symbol_costs: List<u64>) -> Search {
  proved require pool.is_valid()
  claim result.has_sizes(pool)
    and result.has_sound_offers(pool)
    and result.has_sound_heap(pool)
    and result.costs.symbol_costs == old symbol_costs
  claim counts_operands(pool, result.unsettled_operands, result.progress.is_announced)
  claim every n, node in pool.nodes {
    result.progress.unpriced[n] == node.class
      and (node.class == nothing or result.unsettled_operands[n] == node.arity)
  }

  spec progress = Progress.start(pool)
  var unpriced_nodes = List.filled(pool.classes_made(), u32(0))
  for node in pool.nodes {
    if node.is_live() { unpriced_nodes[node.class] += 1 }
  }

  Search {
    costs: Costs { symbol_costs, best: List.filled(pool.classes_made(), no_offer) },
    unsettled_operands: pool.nodes.map(node => if node.is_live() { node.arity } else { nothing }),
    unpriced_nodes,
    progress: proof_only(progress),
  }
}

fn leaves(pool: Pool) -> List<u32> {
  claim result.all_distinct(node => node)
  claim every node in result { pool.has_node(node) and pool.nodes[node].arity == 0 }
  claim every n, node in pool.nodes {
    node.class == nothing or node.arity > 0 or any leaf in result { leaf == n }
  }

  var found = List<u32>()
  for index, node in pool.nodes {
    if node.is_live() and node.arity == 0 { found.push(u32(index)) }
  }

  found
}

fn Search.price_all(edit self, pool: Pool, nodes: [u32]) {
  proved require @is_sound(pool, nodes) and pool.is_valid()
  claim @is_sound(pool, []) and @costs.symbol_costs == old @costs.symbol_costs

  for at, node in nodes {
    // Each of these needs what the one before it fetched a few passes ago.
    if nodes.get(at + 24) is some(far) { pool.nodes.prefetch(far) }
    if nodes.get(at + 16) is some(middle) {
      pool.operands_of(middle).prefetch(0)
      @unpriced_nodes.prefetch(pool.nodes[middle].class)
      @costs.best.prefetch(pool.nodes[middle].class)
    }

    if nodes.get(at + 8) is some(near) {
      for class in pool.operands_of(near) { @costs.best.prefetch(class) }
    }

    @price(pool, node, proof_only(nodes[at..]))
  }
}

fn Search.price(edit self, pool: Pool, node: u32, ready: ProofOnly<List<u32>>) {
  proved require pool.is_valid() and @is_sound(pool, ready) and ready.size > 0 and ready[0] == node
  claim @is_sound(pool, ready[1..]) and @costs.symbol_costs == old @costs.symbol_costs

  class = pool.nodes[node].class
  proof nodes_are_sound(pool)
  proof node_cost_covers_operands(pool, @costs, node)
  prove @progress.unpriced[node] == class and class != nothing and @unsettled_operands[node] == 0
  prove every operand in pool.operand_list(node) { is_settled(@progress.ranks, operand) }
  prove @costs.node_cost(pool, node) >= @progress.floor
  prove (@unpriced_nodes[class] == 0) == is_settled(@progress.ranks, class)

  @progress = proof_only(@progress.pricing(node))
  prove is_ready(pool, ready[1..], @unsettled_operands, @progress.unpriced)
  if @unpriced_nodes[class] == 0 {
    prove @has_sound_offers(pool)
    return
  }

  offer = @costs.offer(pool, node)
  spec recorded = Search { ..old self, costs: @costs }
  proof more_amounts_change_nothing(pool, old self, recorded)

  is_best = is_better(@costs.ledger, offer, @costs.best[class])
  if is_best { @costs.best[class] = offer }
  proof other_node_costs_stay(pool, recorded.costs, @costs, class)
  prove @costs.best[class].node != nothing

  @unpriced_nodes[class] -= 1
  prove @has_sound_offers(pool)
  if @unpriced_nodes[class] == 0 {
    prove not @progress.unpriced.has(class)
    @settle(pool, class)
  } else if is_best {
    proof offers_are_ordered(@costs.ledger, @offers.items() + [offer])
    @offers.push(offer, (a, b) => is_better(@costs.ledger, a, b))
    prove @offers.items().has(offer)
      and every earlier in (old @offers).items() { @offers.items().has(earlier) }
  }

  prove @has_sound_heap(pool)
}

// Fixes a class's best offer for good.
inline fn Search.settle(edit self, pool: Pool, class: u32) {
  proved require @has_sizes(pool) and @has_sound_offers(pool) and @can_settle(class)
  claim @has_sound_offers(pool) and @settled.size > 0
  claim @progress == (old @progress).settling(class) and @progress.last_rank > 0
  claim @unpriced_nodes == (old @unpriced_nodes).with_item_at(class, 0)

  @unpriced_nodes[class] = 0
  @settled.push(class)
  @progress = proof_only(@progress.settling(class))
}

// Settles the classes that tie for the lowest offer. Costs aren't negative, so nothing that's still
// unpriced can beat it.
fn Search.settle_lowest(edit self, pool: Pool) {
  proved require @is_sound(pool, [])
  claim @is_sound(pool, []) and (@settled.size > 0 or @offers.size == 0)

  while @settled.is_empty() and @offers.peek() is some(first) {
    invariant @is_sound(pool, [])

    lowest = first
    proof heap_root_is_minimum(@offers.items(), (a, b) => comes_before(@costs.ledger, a, b))
    @progress = proof_only(Progress { ..@progress, floor: @costs.ledger.value(first.cost) })

    while @offers.peek() is some(offer) and are_tied(@costs.ledger, offer, lowest) {
      invariant @is_sound(pool, []) and @progress.floor == @costs.ledger.value(lowest.cost)

      class = pool.nodes[offer.node].class
      spec before = @offers.items()
      spec popped = offer
      prove class < @costs.best.size
        and @costs.best[class].node != nothing
        and cost_in(@costs.ledger, @costs.best, class) <= @progress.floor
      _ = @offers.pop((a, b) => is_better(@costs.ledger, a, b))
      prove every other in before { other == popped or @offers.items().has(other) }
      if @unpriced_nodes[class] > 0 { @settle(pool, class) }
      prove @has_sound_heap(pool)
    }
  }
}

// Empties `settled`, and sets `ready` to the nodes that were only waiting for those classes.
fn Search.announce_settled(edit self, pool: Pool, edit ready: List<u32>) {
  proved require pool.is_valid() and @is_sound(pool, [])
  claim @is_sound(pool, ready)

  spec classes = @settled
  swap(edit @settled, edit ready)
  @settled.clear()
  pool.replace_with_users(edit ready)
  @progress =
    proof_only(Progress { ..@progress, is_announced: announcing(@progress.is_announced, classes) })

  count_down(edit @unsettled_operands, edit ready)
  prove every n, node in pool.nodes {
    @unsettled_operands[n]
      == unannounced_count(pool.operand_list(n), @progress.is_announced)
        + if node.class == nothing { nothing - node.arity } else { 0 }
  } by {
    announcing_counts_down(pool.operand_list(n), old @progress.is_announced, classes)
  }
}

// Takes one from a node's count each time that it's listed, and keeps the nodes that reach 0.
fn count_down(edit counts: List<u32>, edit nodes: List<u32>) {
  proved require counts.size <= nothing
  claim counts.size == old counts.size
    and every n, left in counts { left == (old counts)[n] - (old nodes).count_of(u32(n)) }
  claim lists_new_zeros(nodes, old counts, counts)

  var count = 0
  for at in 0..nodes.size {
    node = nodes[at]
    counts[node] -= 1
    nodes[count] = node
    count += Int(counts[node] == 0)
  }

  nodes.truncate(count)
}
