// Chooses the nodes that survive a collection: first the cheapest formulas of the roots, and then
// as many of the nearest runners-up as the budget allows.
import bitset { BitSet }
import ./costs { Costs }
import ./pool { Pool, nothing }

// It takes a search to learn that a runner-up doesn't fit, and a million runners-up might all use
// the same huge formula. So the searches that fail share an allowance, counted in operands. It
// starts at this many passes over the pool, and each runner-up adds a little, so that small ones
// are still found when it has run out.
const spare_passes = 8
const steps_per_runner_up = 32

// Every surviving class keeps its best node, and the operands of every surviving node survive. So
// each class still has its whole cheapest formula, and its cost can't change.
pub type Survivors {
  classes: List<u32> = [],
  is_kept: BitSet = BitSet.new(),
  runners_up: List<u32> = [],
}

// Traces the cheapest formulas of the roots, which have to be leaders.
pub fn Survivors.of(pool: Pool, costs: Costs, roots: [u32]) -> Survivors {
  var survivors = Survivors {}
  for root in roots { survivors.keep_class(root) }

  var traced = 0
  while traced < survivors.classes.size {
    survivors.keep_operands(pool, costs.best_node(survivors.classes[traced]))
    traced += 1
  }

  survivors
}

pub fn Survivors.node_count(self) -> Size { @classes.size + @runners_up.size }

// Lists the surviving nodes, oldest first.
pub fn Survivors.nodes(self, costs: Costs) -> List<Size> {
  var nodes = BitSet.new()
  for class in @classes { nodes.add(costs.best_node(class)) }
  for node in @runners_up { nodes.add(node) }
  nodes.list()
}

// Keeps the nearest runners-up that fit. This is Dijkstra's algorithm again, from the roots down,
// and it only passes through nodes that survive.
pub fn Survivors.spend(edit self, pool: Pool, costs: Costs, roots: [u32], budget: Int) {
  var frontier = Frontier {}, allowance = spare_passes * pool.operand_count()
  for root in roots { frontier.reach(pool, costs, root, extra_cost: 0, depth: 0) }

  while @node_count() < budget and frontier.candidates.pop(is_nearer) is some(candidate) {
    Candidate { extra_cost, depth, node } = candidate
    if node != costs.best_node(pool.nodes[node].class) {
      allowance += steps_per_runner_up
      if not @try_runner_up(pool, costs, node, budget, edit allowance) { continue }
    }

    for class in pool.operands_of(node) {
      frontier.reach(pool, costs, class, extra_cost, depth + 1)
    }
  }
}

// Keeps a node along with the cheapest formulas of its operands, or else keeps none of them.
fn Survivors.try_runner_up(
  edit self,
  pool: Pool,
  costs: Costs,
  node: u32,
  budget: Int,
  edit allowance: Int,
) -> Bool {
  first_new = @classes.size
  @runners_up.push(node)
  @keep_operands(pool, node)

  var traced = first_new, steps = 0
  while traced < @classes.size and @node_count() <= budget {
    best = costs.best_node(@classes[traced])
    if steps + pool.nodes[best].arity > allowance { break }
    steps += pool.nodes[best].arity
    @keep_operands(pool, best)
    traced += 1
  }

  if traced == @classes.size and @node_count() <= budget { return true }

  allowance -= steps
  for class in @classes[first_new..] { @is_kept.remove(class) }
  @classes.truncate(first_new)
  _ = @runners_up.pop()
  false
}

fn Survivors.keep_operands(edit self, pool: Pool, node: u32) {
  for class in pool.operands_of(node) { @keep_class(class) }
}

fn Survivors.keep_class(edit self, class: u32) {
  if @is_kept.add(class) { @classes.push(class) }
}

// `extra_cost` is how much more a root would cost if its formula had to use this node, and `depth`
// is how far below the root the node would then be.
type Candidate { extra_cost: u64, depth: u32, node: u32 }

fn is_nearer(a: Candidate, b: Candidate) -> Bool {
  (a.extra_cost, a.depth, a.node) < (b.extra_cost, b.depth, b.node)
}

type Frontier { candidates: Heap<Candidate> = Heap(), reached: BitSet = BitSet.new() }

// Makes candidates of a class's nodes. The first path to reach a class is its nearest.
fn Frontier.reach(edit self, pool: Pool, costs: Costs, class: u32, extra_cost: u64, depth: u32) {
  if not @reached.add(class) { return }

  var node = pool.first_node(class)
  while node != nothing {
    total = extra_cost.saturating_add(costs.extra_cost(pool, node))
    @candidates.push(Candidate { extra_cost: total, depth, node }, is_nearer)
    node = pool.nodes[node].next
  }
}
