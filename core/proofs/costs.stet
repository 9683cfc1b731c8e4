// What's true at each point in the search for the cheapest formulas.
part of costs

spec data Progress {
  ranks: List<Int>,  // The order in which classes were settled. It's 0 for one that's still open.
  last_rank: Int,
  is_announced: List<Bool>,  // For each class.
  // For each node, its class if it's live and has no price yet, or else `nothing`.
  unpriced: List<u32>,
  floor: Int,  // The cost that `settle_lowest` has got to.
}

spec fn Progress.start(pool: Pool) -> Progress {
  classes = range_list(0, pool.classes_made())
  Progress {
    ranks: classes.map(_ => 0),
    last_rank: 0,
    is_announced: classes.map(_ => false),
    unpriced: pool.nodes.map(node => node.class),
    floor: 0,
  }
}

spec fn Progress.settling(self, class: u32) -> Progress {
  if class >= @ranks.size { return self }
  Progress { ..self, ranks: @ranks.with_item_at(class, @last_rank + 1), last_rank: @last_rank + 1 }
}

spec fn Progress.pricing(self, node: u32) -> Progress {
  if node >= @unpriced.size { return self }
  Progress { ..self, unpriced: @unpriced.with_item_at(node, nothing) }
}

spec fn is_settled(ranks: [Int], class: Int) -> Bool {
  0 <= class < ranks.size and ranks[class] > 0
}

spec fn cost_in(ledger: Ledger, best: [Offer], class: Int) -> Int {
  ledger.value((best.get(class) else no_offer).cost)
}

spec fn comes_before(ledger: Ledger, a: Offer, b: Offer) -> Bool {
  (ledger.value(a.cost), a.size, a.node) < (ledger.value(b.cost), b.size, b.node)
}

spec fn Search.is_sound(self, pool: Pool, ready: [u32]) -> Bool {
  @has_sizes(pool)
    and counts_operands(pool, @unsettled_operands, @progress.is_announced)
    and is_ready(pool, ready, @unsettled_operands, @progress.unpriced)
    and @has_sound_offers(pool)
    and @has_sound_heap(pool)
}

spec fn Search.has_sound_offers(self, pool: Pool) -> Bool {
  counts_nodes(
    @unpriced_nodes, @costs.best, @progress.ranks, @progress.last_rank, @progress.unpriced,
  )
    and has_real_offers(pool, @costs, @progress.ranks)
    and has_lowest_offers(pool, @costs, @progress.unpriced, @progress.ranks)
    and is_floor(
      pool, @progress.floor, @costs.ledger, @costs.best, @progress.ranks, @progress.unpriced,
    )
    and lists_settled(@settled, @progress.ranks, @progress.is_announced)
}

spec fn Search.has_sound_heap(self, pool: Pool) -> Bool {
  queues_offers(
    pool,
    @offers.items(),
    @costs.ledger,
    @costs.best,
    @unpriced_nodes,
    @progress.ranks,
    @progress.floor,
  )
}

// The class is open, and has an offer that none of its unpriced nodes can beat.
spec fn Search.can_settle(self, class: u32) -> Bool {
  @progress.ranks.get(class) == 0
    and @costs.best.get(class) is some(offer)
    and offer.node != nothing
    and (@costs.ledger.value(offer.cost) <= @progress.floor or not @progress.unpriced.has(class))
}

spec fn Search.has_sizes(self, pool: Pool) -> Bool {
  classes = pool.classes_made()
  @costs.best.size == classes
    and @unpriced_nodes.size == classes
    and @progress.ranks.size == classes
    and @progress.is_announced.size == classes
    and @unsettled_operands.size == pool.nodes.size
    and @progress.unpriced.size == pool.nodes.size
    and every n, class in @progress.unpriced { class == nothing or class == pool.nodes[n].class }
}

spec fn unannounced_count(classes: [u32], is_announced: [Bool]) -> Int {
  opaque

  claim 0 <= result <= classes.size
  claim (result == 0) == every class in classes { is_announced.get(class) else false }

  classes.count(class => not (is_announced.get(class) else false))
}

spec fn counts_operands(pool: Pool, counts: [u32], is_announced: [Bool]) -> Bool {
  opaque
  counts.size == pool.nodes.size and every n, node in pool.nodes {
    counts[n]
      == unannounced_count(pool.operand_list(n), is_announced)
        + if node.class == nothing { nothing - node.arity } else { 0 }
  }
}

// A node is ready from when its last operand is announced until it's priced.
spec fn is_ready(pool: Pool, ready: [u32], counts: [u32], unpriced: [u32]) -> Bool {
  opaque
  counts.size == unpriced.size
    and ready.all_distinct(node => node)
    and (every node in ready {
      node < unpriced.size and unpriced[node] != nothing and counts[node] == 0
    })
    and every n, class in unpriced {
      if class == nothing {
        counts[n] == 0 or not pool.has_node(n)
      } else {
        counts[n] > 0 or any node in ready { node == n }
      }
    }
}

// `settled` has the classes that are settled and not yet announced.
spec fn lists_settled(settled: [u32], ranks: [Int], is_announced: [Bool]) -> Bool {
  opaque
  ranks.size == is_announced.size
    and settled.all_distinct(class => class)
    and (every class in settled { is_settled(ranks, class) and not is_announced[class] })
    and every c, rank in ranks {
      if is_announced[c] {
        rank > 0
      } else {
        rank <= 0 or any class in settled { class == c }
      }
    }
}

spec fn counts_nodes(
  counts: [u32],
  best: [Offer],
  ranks: [Int],
  last_rank: Int,
  unpriced: [u32],
) -> Bool {
  opaque
  counts.size == ranks.size
    and best.size == ranks.size
    and ranks.size <= nothing
    and last_rank >= 0
    and every c, rank in ranks {
      0 <= rank <= last_rank
        and if rank > 0 {
          counts[c] == 0 and best[c].node != nothing
        } else {
          counts[c] == unpriced.count_of(u32(c))
        }
    }
}

// A class's best offer is the price of one of its nodes, whose operands were settled before it.
spec fn has_real_offers(pool: Pool, costs: Costs, ranks: [Int]) -> Bool {
  opaque
  ranks.size == costs.best.size and every c, offer in costs.best {
    if offer.node == nothing {
      offer == no_offer
    } else {
      pool.has_node(offer.node)
        and pool.nodes[offer.node].class == c
        and costs.ledger.has(offer.cost)
        and costs.ledger.value(offer.cost) == min(costs.node_cost(pool, offer.node), ceiling())
        and every operand in pool.operand_list(offer.node) {
          is_settled(ranks, operand) and (ranks[c] == 0 or ranks[operand] < ranks[c])
        }
    }
  }
}

// No node that has been priced beats its class's best offer.
spec fn has_lowest_offers(pool: Pool, costs: Costs, unpriced: [u32], ranks: [Int]) -> Bool {
  opaque
  every n, class in unpriced {
    if class == nothing and pool.has_node(n) {
      cost_in(costs.ledger, costs.best, pool.nodes[n].class) <= costs.node_cost(pool, n)
        and every operand in pool.operand_list(n) { is_settled(ranks, operand) }
    }
  }
}

// The heap has each open class's best offer. It may have older ones too.
spec fn queues_offers(
  pool: Pool,
  offers: [Offer],
  ledger: Ledger,
  best: [Offer],
  counts: [u32],
  ranks: [Int],
  floor: Int,
) -> Bool {
  opaque
  is_heap(offers, (a, b) => comes_before(ledger, a, b))
    and ranks.size == best.size
    and counts.size == best.size
    and (every offer in offers {
      pool.has_node(offer.node)
        and ledger.has(offer.cost)
        and floor <= ledger.value(offer.cost)
        and best.get(pool.nodes[offer.node].class) is some(lowest)
        and lowest.node != nothing
        and ledger.value(lowest.cost) <= ledger.value(offer.cost)
    })
    and every c, offer in best {
      if ranks[c] == 0 and offer.node != nothing { counts[c] > 0 and offers.has(offer) }
    }
}

// This is why a class can be settled before all of its nodes are priced: they cost at least the
// floor, and it costs no more.
spec fn is_floor(
  pool: Pool,
  floor: Int,
  ledger: Ledger,
  best: [Offer],
  ranks: [Int],
  unpriced: [u32],
) -> Bool {
  opaque
  every n, class in unpriced {
    if class != nothing {
      (floor == 0
          or any operand in pool.operand_list(n) { cost_in(ledger, best, operand) >= floor })
        and (not is_settled(ranks, class) or cost_in(ledger, best, class) <= floor)
    }
  }
}

proof fn offers_are_ordered(ledger: Ledger, offers: [Offer]) {
  claim is_strict_weak_order(offers, (a, b) => comes_before(ledger, a, b))
}

proof fn node_cost_covers_operands(pool: Pool, costs: Costs, node: Int) {
  claim costs.node_cost(pool, node) >= 0
  claim every operand in pool.operand_list(node) {
    cost_in(costs.ledger, costs.best, operand) <= costs.node_cost(pool, node)
  }
}

proof fn more_amounts_change_nothing(pool: Pool, before: Search, after: Search) {
  require before.has_sound_offers(pool) and before.has_sound_heap(pool)
  require identical(after, Search { ..before, costs: after.costs })
  require after.costs.best == before.costs.best
    and after.costs.symbol_costs == before.costs.symbol_costs
    and after.costs.ledger.extends(before.costs.ledger)
  claim after.has_sound_offers(pool) and after.has_sound_heap(pool)
  claim every n in 0..pool.nodes.size {
    after.costs.node_cost(pool, n) == before.costs.node_cost(pool, n)
  }

  prove every n in 0..pool.nodes.size {
    after.costs.node_cost(pool, n) == before.costs.node_cost(pool, n)
  }
}

proof fn other_node_costs_stay(pool: Pool, before: Costs, after: Costs, class: u32) {
  require before.symbol_costs == after.symbol_costs and before.best.size == after.best.size
  require identical(before.ledger, after.ledger)
  require every c, offer in before.best { c == class or after.best[c] == offer }
  claim every n in 0..pool.nodes.size {
    pool.operand_list(n).has(class) or after.node_cost(pool, n) == before.node_cost(pool, n)
  }
}

// With nothing left to price or announce, each unpriced node is waiting for an open class.
proof fn unpriced_nodes_wait(pool: Pool, search: Search) {
  require search.is_sound(pool, []) and search.settled.size == 0
  claim every n, class in search.progress.unpriced {
    class == nothing
      or any operand in pool.operand_list(n) { not is_settled(search.progress.ranks, operand) }
  }
}

proof fn finished_search_is_right(pool: Pool, search: Search, costs: Costs) {
  require search.is_sound(pool, []) and search.settled.size == 0 and search.offers.size == 0
  require costs.best == search.costs.best and costs.symbol_costs == search.costs.symbol_costs
  require identical(costs.ledger, search.costs.ledger)
  require costs.ranks.list == search.progress.ranks
  claim costs.prices().are_right(pool)

  prices = costs.prices()
  unpriced_nodes_wait(pool, search)

  prove every n in 0..pool.nodes.size {
    prices.node_cost(pool, n) == search.costs.node_cost(pool, n)
  }
}

spec fn announcing(is_announced: [Bool], classes: [u32]) -> [Bool] {
  opaque

  claim result.size == is_announced.size
  claim every c, was in is_announced {
    result[c] == (was or any class in classes { class == c })
  }

  range_list(0, is_announced.size)
    .map(c => (is_announced.get(c) else false) or classes.any(class => class == c))
}

proof fn announcing_counts_down(operands: [u32], is_announced: [Bool], classes: [u32]) {
  require every class in classes { class < is_announced.size and not is_announced[class] }
  claim unannounced_count(operands, announcing(is_announced, classes))
    == unannounced_count(operands, is_announced) - operands.count(class => classes.has(class))

  if operands.size > 0 {
    announcing_counts_down(operands[..operands.size - 1], is_announced, classes)
  }
}

spec fn lists_new_zeros(nodes: [u32], before: [u32], after: [u32]) -> Bool {
  before.size == after.size
    and nodes.all_distinct(node => node)
    and (every node in nodes { node < after.size and after[node] == 0 and before[node] > 0 })
    and every n, count in after {
      count <= before[n] and (count > 0 or before[n] == 0 or any node in nodes { node == n })
    }
}
