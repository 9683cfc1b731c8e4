// Chooses the nodes that survive a collection: first the cheapest formulas of the roots, and then
// as many of the nearest runners-up as the budget allows.
part proofs/survivors

import bitset { BitSet }
import ./amounts { Ledger, first_large, is_too_large }
import ./costs { Costs }
import ./pool { Pool, nothing }
import ./proofs/optimality { Prices }

// It takes a search to learn that a runner-up doesn't fit, and a million runners-up might all use
// the same huge formula. So the searches that fail share an allowance, counted in operands. It
// starts at this many passes over the pool, and each runner-up adds a little, so that small ones
// are still found when it has run out.
const spare_passes = 8
const steps_per_runner_up = 32

// Every surviving class keeps its best node, and the operands of every surviving node survive. So
// each class still has its whole cheapest formula, and its cost can't change.
pub type Survivors {
  classes: List<u32> = [],
  is_kept: BitSet = BitSet.new(),
  runners_up: List<u32> = [],
}

pub spec fn Survivors.are_right(self, pool: Pool, prices: Prices, roots: [u32]) -> Bool {
  @lists_kept()
    and @are_wanted(pool, prices, roots)
    and @is_traced(pool, prices, @classes.size)
    and every root in roots { @classes.has(root) }
}

// These are the best node of each class and the runners-up, in ascending order.
pub spec fn Survivors.lists_nodes(self, prices: Prices, kept: [Size]) -> Bool {
  opaque
  (every k in 1..kept.size { kept[k - 1] < kept[k] })
    and (every class in @classes {
      any node in kept { node == prices.node(class) }
    })
    and (every runner_up in @runners_up {
      any node in kept { node == runner_up }
    })
    and every node in kept {
      (any class in @classes { prices.node(class) == node })
        or any runner_up in @runners_up { runner_up == node }
    }
}

pub spec fn Survivors.class_count(self) -> Int { @classes.size }
pub spec fn Survivors.runner_up_count(self) -> Int { @runners_up.size }

// The kept nodes include a whole cheapest formula for each root and for each of their own classes,
// and nothing that the roots can't reach through them.
pub spec fn is_thinning(pool: Pool, prices: Prices, roots: [u32], kept: [Size]) -> Bool {
  opaque
  pool.is_closed(kept)
    and (every root in roots { pool.has_member(kept, root) })
    and (every node in kept {
      pool.has_node(node) and any best in kept { best == prices.node(pool.nodes[node].class) }
    })
    and any classes: List<u32> { is_trail(pool, roots, kept, classes) }
}

// It lists the kept nodes' classes, and each is a root or an operand in an earlier one.
pub spec fn is_trail(pool: Pool, roots: [u32], kept: [Size], classes: [u32]) -> Bool {
  opaque
  (every node in kept { pool.has_node(node) and classes.has(pool.nodes[node].class) })
    and every i, class in classes {
      roots.has(class) or any node in kept {
        pool.operand_list(node).has(class) and classes[..i].has(pool.nodes[node].class)
      }
    }
}

pub spec fn has_only_best(pool: Pool, prices: Prices, kept: [Size]) -> Bool {
  every node in kept {
    pool.has_node(node) and prices.node(pool.nodes[node].class) == node
  }
}

// Traces the cheapest formulas of the roots, which have to be leaders.
pub fn Survivors.of(pool: Pool, costs: Costs, roots: [u32]) -> Survivors {
  spec prices = costs.prices()
  proved require pool.is_valid() and prices.are_right(pool)
  claim result.are_right(pool, prices, roots) and result.runner_up_count() == 0

  var survivors = Survivors {}
  for at, root in roots {
    invariant every earlier in roots[..at] { survivors.classes.has(earlier) }

    survivors.keep_class(root)
  }

  var traced = 0
  while traced < survivors.classes.size {
    invariant survivors.lists_kept()
      and survivors.are_wanted(pool, prices, roots)
      and survivors.runners_up.size == 0

    survivors.trace(pool, costs, traced, proof_only(roots))
    traced += 1
  }

  survivors
}

pub fn Survivors.node_count(self) -> Size { @classes.size + @runners_up.size }

// Lists the surviving nodes, oldest first.
pub fn Survivors.nodes(self, costs: Costs) -> List<Size> {
  claim @lists_nodes(costs.prices(), result)

  var nodes = BitSet.new()
  for at, class in @classes {
    invariant every node: Int {
      nodes.has(node) == any earlier in @classes[..at] { costs.prices().node(earlier) == node }
    }

    nodes.add(costs.best_node(class))
  }

  spec best = nodes
  for at, runner_up in @runners_up {
    invariant every node: Int {
      nodes.has(node) == (best.has(node) or any earlier in @runners_up[..at] { earlier == node })
    }

    nodes.add(runner_up)
  }

  prove every class in @classes { nodes.has(costs.prices().node(class)) }
  prove every runner_up in @runners_up { nodes.has(runner_up) }
  nodes.list()
}

// Keeps the nearest runners-up that fit. This is Dijkstra's algorithm again, from the roots down,
// and it only passes through nodes that survive.
pub fn Survivors.spend(edit self, pool: Pool, costs: Costs, roots: [u32], budget: Int) {
  spec prices = costs.prices()
  proved require pool.is_valid() and prices.are_right(pool) and @are_right(pool, prices, roots)
  claim @are_right(pool, prices, roots) and @class_count() >= (old self).class_count()
  claim if (old self).node_count() < budget {
    @node_count() <= budget
  } else {
    identical(self, old self)
  }

  var frontier = Frontier {}, allowance = spare_passes * pool.operand_count()
  for root in roots { frontier.reach(pool, costs, root, extra_cost: 0, depth: 0) }

  while @node_count() < budget and frontier.pop_nearest() is some(candidate) {
    invariant @are_right(pool, prices, roots)
      and @classes.size >= old @classes.size
      and frontier.is_within(pool, @classes)

    Candidate { extra_cost, depth, node } = candidate
    if node != costs.best_node(pool.nodes[node].class) {
      allowance += steps_per_runner_up
      if not @try_runner_up(pool, costs, node, budget, edit allowance, proof_only(roots)) {
        continue
      }
    }

    prove has_operands(@classes, pool, node)
    for class in pool.operands_of(node) {
      frontier.reach(pool, costs, class, extra_cost, depth + 1)
    }
  }
}

// Keeps a node along with the cheapest formulas of its operands, or else keeps none of them.
fn Survivors.try_runner_up(
  edit self,
  pool: Pool,
  costs: Costs,
  node: u32,
  budget: Int,
  edit allowance: Int,
  roots: ProofOnly<List<u32>>,
) -> Bool {
  spec prices = costs.prices()
  proved require pool.is_valid() and prices.are_right(pool) and @are_right(pool, prices, roots)
  proved require pool.has_node(node) and @classes.has(pool.nodes[node].class)
  claim @are_right(pool, prices, roots) and (old @classes).is_prefix_of(@classes)
  claim if result {
    @node_count() <= budget and has_operands(@classes, pool, node)
  } else {
    @classes == old @classes and @runners_up == old @runners_up
  }

  first_new = @classes.size
  @runners_up.push(node)
  @keep_operands(pool, node, proof_only(prices), roots)

  var traced = first_new, steps = 0
  while traced < @classes.size and @node_count() <= budget {
    invariant @lists_kept()
      and @are_wanted(pool, prices, roots)
      and @is_traced(pool, prices, traced)

    best = costs.best_node(@classes[traced])
    if steps + pool.nodes[best].arity > allowance { break }
    steps += pool.nodes[best].arity
    @trace(pool, costs, traced, roots)
    traced += 1
  }

  if traced == @classes.size and @node_count() <= budget { return true }

  allowance -= steps
  spec with_new = @is_kept
  for at, class in @classes[first_new..] {
    invariant every other: u32 {
      @is_kept.has(other)
        == (with_new.has(other) and not @classes[first_new..first_new + at].has(other))
    }

    @is_kept.remove(class)
  }

  @classes.truncate(first_new)
  _ = @runners_up.pop()
  prove @classes == old @classes and @runners_up == old @runners_up
  false
}

// Keeps the operands of the best node of the class at this position.
inline fn Survivors.trace(
  edit self,
  pool: Pool,
  costs: Costs,
  at: Int,
  roots: ProofOnly<List<u32>>,
) {
  spec prices = costs.prices()
  proved require pool.is_valid() and prices.are_right(pool) and 0 <= at < @classes.size
  proved require @lists_kept() and @are_wanted(pool, prices, roots) and @is_traced(pool, prices, at)
  claim @lists_kept() and @are_wanted(pool, prices, roots) and @is_traced(pool, prices, at + 1)
  claim (old @classes).is_prefix_of(@classes)

  @keep_operands(pool, costs.best_node(@classes[at]), proof_only(prices), roots)
}

inline fn Survivors.keep_operands(
  edit self,
  pool: Pool,
  node: u32,
  prices: ProofOnly<Prices>,
  roots: ProofOnly<List<u32>>,
) {
  proved require @lists_kept() and @are_wanted(pool, prices, roots)
  proved require if node < pool.nodes.size {
    @is_choice(pool, prices, node) and @classes.has(pool.nodes[node].class)
  }

  claim @lists_kept() and @are_wanted(pool, prices, roots)
  claim (old @classes).is_prefix_of(@classes) and has_operands(@classes, pool, node)

  for class in pool.operands_of(node) { @keep_class(class) }
}

fn Survivors.keep_class(edit self, class: u32) {
  proved require @lists_kept()
  claim @lists_kept()
    and @classes == if (old @classes).has(class) { old @classes } else { old @classes + [class] }

  if @is_kept.add(class) { @classes.push(class) }
}

// `extra_cost` is how much more a root would cost if its formula had to use this node, as an amount
// in the frontier's ledger. `depth` is how far below the root the node would then be.
type Candidate { extra_cost: u64, depth: u32, node: u32 }

fn is_nearer(ledger: Ledger, a: Candidate, b: Candidate) -> Bool {
  if a.extra_cost == b.extra_cost { return is_shallower(a, b) }
  if a.extra_cost < first_large { return a.extra_cost < b.extra_cost }
  (ledger.compare(a.extra_cost, b.extra_cost), a.depth, a.node) < (0, b.depth, b.node)
}

fn is_shallower(a: Candidate, b: Candidate) -> Bool { (a.depth, a.node) < (b.depth, b.node) }

type Frontier {
  candidates: Heap<Candidate> = Heap(),

  // These come last, since they cost too much or would add too much. They still have their extra
  // costs, which the nodes below them are ranked by.
  too_costly: Heap<Candidate> = Heap(),

  reached: BitSet = BitSet.new(),
  ledger: Ledger = Ledger.new(),
}

fn Frontier.pop_nearest(edit self) -> Candidate? {
  claim every candidate in @waiting() { (old self).waiting().has(candidate) }
  claim if result is some(candidate) { (old self).waiting().has(candidate) }

  @candidates.pop((a, b) => is_nearer(@ledger, a, b)) else @too_costly.pop(is_shallower)
}

// Makes candidates of a class's nodes. The first path to reach a class is taken as its nearest.
fn Frontier.reach(edit self, pool: Pool, costs: Costs, class: u32, extra_cost: u64, depth: u32) {
  proved require pool.is_valid()
  claim every candidate in @waiting() {
    (old self).waiting().has(candidate)
      or (pool.has_node(candidate.node) and pool.nodes[candidate.node].class == class)
  }

  if not @reached.add(class) { return }

  var node = pool.first_node(class)
  while node != nothing {
    invariant node == nothing or (pool.has_node(node) and pool.nodes[node].class == class)

    @push(pool, costs, node, extra_cost, depth)
    node = pool.nodes[node].next
  }
}

// Makes a candidate of a node. `above` is the extra cost of the path to its class.
fn Frontier.push(edit self, pool: Pool, costs: Costs, node: u32, above: u64, depth: u32) {
  claim every candidate in @waiting() {
    (old self).waiting().has(candidate) or candidate.node == node
  }

  var extra_cost = above.saturating_add(costs.quick_extra_cost(pool, node) else first_large)
  if extra_cost >= first_large {
    class = pool.nodes[node].class
    own = costs.of_node(pool, node)
    total = @ledger.cost(above).add(own).checked_sub(costs.of_class(class))
      else panic("no node is cheaper than its class")

    is_last = is_too_large(total) or (node != costs.best_node(class) and is_too_large(own))
    extra_cost = @ledger.record(total)
    if is_last {
      return @too_costly.push(Candidate { extra_cost, depth, node }, is_shallower)
    }
  }

  @candidates.push(Candidate { extra_cost, depth, node }, (a, b) => is_nearer(@ledger, a, b))
}
