// An e-graph stores many equal formulas in classes. Each node in a class is an operator that's
// applied to other classes, so a few nodes can stand for a great many formulas.

pub module

part cheapest, choosing, collecting, moves, patience, patterns, rewrites, rules, runs
part proofs/collecting, proofs/running

import bitset { BitSet }
import ./core/amounts { cost_limit }
import ./core/costs { Costs }
import ./core/matching { Application, Index, Part, Query }
import ./core/pool { Compacted, Pool, max_size, nodes_are_sound, nothing, renumbered }
import ./core/proofs/compacting { Outcome, costs_survive, roots_survive, survivors_are_reachable }
import ./core/proofs/formulas { Total, costs_at_least, has_formula, is_cheapest, is_reachable }
import ./core/proofs/growth { Growth, adding_raises_no_cost, merging_raises_no_cost }
import ./core/proofs/optimality { Prices, right_prices_are_cheapest }
import ./core/snapshots { Snapshot }
import ./core/survivors { Survivors, has_only_best, is_thinning, listed_nodes_are_right }
import ./core/turns { Turns, Verdict }

// What one use of an operator costs. A formula costs the sum of its operators, written as a tree.
pub type Cost = Int where it >= 0

// Nodes are numbered with 32 bits, which sets the upper limit.
pub type Capacity = Int where 0 <= it <= max_size

// Names a class of equal formulas. After a merge a class has several names, so compare two with
// `are_equal`. A collection makes every name stale. Nothing ties a name to one graph, so use it
// only with the graph that it came from.
pub type Class { number: Size }

pub Class is Equal

// Refers to a result that's still wanted, from `hold` until `release`. Like a Class, it belongs to
// the graph that it came from.
pub type Handle { number: Int }

pub Handle is Equal

// The handle has been released.
pub data StaleHandle {}

// The class was named before the last collection.
pub data StaleClass {}

// The pool has as many nodes as its capacity, or has no room for the new node's operands.
pub data Full { capacity: Int }

// Even the cheapest formula costs 2^1024 or more, so it can't be told from the others. From `cost`,
// it means that the answer doesn't fit in an Int.
pub data CostOverflow {}

StaleHandle is Shown {
  fn text(self) -> Text { "the handle has been released" }
}

StaleClass is Shown {
  fn text(self) -> Text {
    "the class isn't from this graph, or is from before a collection"
  }
}

Full is Shown {
  fn text(self) -> Text { "the graph is full, with a capacity of {@capacity} nodes" }
}

CostOverflow is Shown {
  fn text(self) -> Text { "the cheapest formula's cost is too large" }
}

// Op is the caller's type of operator, which includes constants and variables.
pub type Graph<Op: Key + Copy + Owned> {
  cost_of: fn(Op) -> Cost,
  pub readonly capacity: Capacity,
  pool: Pool = Pool.new(),

  // The number that callers see for the pool's first class. Each collection moves it past all the
  // numbers that have been given out, which is how a stale class is recognized.
  first_class: Size = 0,

  // An operator's position here is its symbol in the pool.
  operators: Map<Op, Cost> = Map(),

  // The class of each handle. A number is never used twice, so a released handle stays stale.
  held: Map<Int, u32> = Map(),
  next_handle: Int = 0,

  // `add` reuses this list, so that it needn't allocate.
  operand_buffer: List<u32> = [],
}
  claim @pool.is_valid()
  claim @pool.nodes.size <= @capacity
  claim every node in @pool.nodes { node.symbol < @operators.size }
  claim every number, class in @held { number < @next_handle and class < @pool.classes_made() }

  // A stale class and a released handle stay stale.
  claim every pub method {
    @first_class >= old @first_class and @next_handle >= old @next_handle
  }
  claim every pub method {
    every number, _ in @held { (old @held).has(number) or number >= old @next_handle }
  }

  // Nothing else makes a class or a handle stale. `run` says when it does so to a class.
  claim every pub method except [collect, run] {
    @first_class == old @first_class and @pool.classes_made() >= (old @pool).classes_made()
  }
  claim every pub method except [release] {
    every number, _ in old @held { @held.has(number) }
  }

  // Only a collection renumbers what a handle holds, and no call changes an operator's cost. A run
  // may forget an operator and add it back, and then it asks `cost_of` again.
  claim every pub method except [collect, run] {
    every number, class in @held { ((old @held).get(number) else class) == class }
  }
  claim every pub method except [run] {
    every operator, cost in @operators { ((old @operators).get(operator) else cost) == cost }
  }

  // Only these calls change the formulas, and none changes the capacity.
  claim every pub method except [add, merge, collect, run] { identical(@pool, old @pool) }
  claim every pub method except [add, collect, run] { identical(@operators, old @operators) }
  claim every pub method { @capacity == old @capacity }

pub fn Graph.new(take cost_of: fn(Op) -> Cost, capacity: Capacity = max_size) -> Graph<Op> {
  Graph { cost_of, capacity }
}

pub fn Graph.node_count(self) -> Size { @pool.live_count() }
pub fn Graph.class_count(self) -> Size { @pool.leader_count }

// How much of the capacity is used. It includes nodes that a merge has turned into duplicates.
pub fn Graph.pool_size(self) -> Size { @pool.nodes.size }

// Returns the class of a formula, and adds the formula if it's new.
pub fn Graph.add(edit self, operator: Op, operands: [Class] = []) -> Class fails Full | StaleClass {
  claim (fails StaleClass) == any operand in operands { not (old self).knows(operand) }
  claim if succeeds {
    any node in 0..@pool.nodes.size {
      @is_node(node, operator, operands) and @is_name(result, @pool.nodes[node].class)
    }
  }

  // A formula that the graph has is found, even if the graph is full.
  claim if (old self).lookup(operator, operands) returns some(class) {
    succeeds and result == class and identical(@pool, old @pool)
  }

  // A new formula gets a class of its own, and the rest of the graph stays as it was.
  claim if succeeds and (old self).lookup(operator, operands) returns none {
    not (old self).knows(result) and @pool_size() == (old self).pool_size() + 1
  }

  claim @pool.extends(old @pool)
  claim every other, _ in old @operators {
    @operators.position(other) == (old @operators).position(other)
  }

  claim if fails {
    identical(@pool, old @pool) and identical(@operators, old @operators)
  }

  claim if fails Full {
    @pool_size() >= @capacity or @pool.operand_count() + operands.size > max_size
  }

  // An operator is priced once, when it's new.
  claim every other, cost in old @operators { @operators.get(other) == cost }
  claim if succeeds and not (old @operators).has(operator) {
    @operators.get(operator) == @cost_of(operator)
  }

  @operand_buffer.clear()
  for at, operand in operands {
    invariant @operand_buffer == operands[..at].map(earlier => @leader_of(earlier))
    invariant every earlier in operands[..at] { @knows(earlier) }
    invariant every leader in @operand_buffer { @pool.is_leader(leader) }

    @operand_buffer.push(@leader(operand))
  }

  symbol = @operators.position(operator) else @operators.size
  class = @pool.add(u32(symbol), @operand_buffer, @capacity) else fail Full { capacity: @capacity }
  if symbol == @operators.size { @operators[operator] = @cost_of(operator) }
  @name(class)
}

// Returns the class of a formula, if the graph has it.
pub fn Graph.lookup(self, operator: Op, operands: [Class] = []) -> Class? fails StaleClass {
  claim fails == any operand in operands { not @knows(operand) }
  claim if succeeds and result is some(class) {
    any node in 0..@pool.nodes.size {
      @is_node(node, operator, operands) and @is_name(class, @pool.nodes[node].class)
    }
  }

  // Every live node is found, including each one that has survived a collection.
  claim if succeeds {
    every n, node in @pool.nodes {
      if @is_node(n, operator, operands) { result is some(class) and @is_name(class, node.class) }
    }
  }

  leaders = operands.map(operand => @leader(operand))
  node = try @pool.find(u32(try @operators.position(operator)), leaders)
  @name(@pool.nodes[node].class)
}

// Records that two classes are equal. Formulas that differ only in those classes become equal at
// once, so there's no separate step to rebuild the graph. Returns false if they already were.
pub fn Graph.merge(edit self, a: Class, b: Class) -> ignorable Bool fails StaleClass {
  claim succeeds == ((old self).knows(a) and (old self).knows(b))
  claim if fails { identical(self, old self) }
  claim if succeeds {
    @leader_of(a) == @leader_of(b)
      and result == ((old self).leader_of(a) != (old self).leader_of(b))
  }

  claim @pool.is_coarser_than(old @pool)

  // All that follows from the merge becomes equal, and nothing else does.
  claim if succeeds {
    @pool.is_closure_of(old @pool, (old self).leader_of(a), (old self).leader_of(b))
  }

  // No node is lost, and none is made up.
  claim if succeeds { @pool.has_merged_nodes_of(old @pool) }

  @pool.merge(@leader(a), @leader(b))
}

// Returns the name that the graph itself uses for this class, until the next merge.
pub fn Graph.find(self, class: Class) -> Class fails StaleClass {
  claim succeeds == @knows(class)
  claim if succeeds { @is_name(result, @leader_of(class)) }

  @name(@leader(class))
}

pub fn Graph.are_equal(self, a: Class, b: Class) -> Bool fails StaleClass {
  claim succeeds == (@knows(a) and @knows(b))
  claim if succeeds { result == (@leader_of(a) == @leader_of(b)) }

  @leader(a) == @leader(b)
}

// Lists each class once.
pub fn Graph.classes(self) -> List<Class> {
  var classes = List<Class>()
  for class in 0..@pool.classes_made() {
    if @pool.first_node(u32(class)) != nothing { classes.push(@name(u32(class))) }
  }

  classes
}

// Goes through the nodes of a class, in no particular order and without allocating.
pub fn Graph.nodes(self, class: Class) -> Nodes<Op> fails StaleClass {
  claim succeeds == @knows(class)

  Nodes { graph: self, upcoming: @pool.first_node(@leader(class)) }
}

// Marks a class as a result that's still wanted. Each call returns a handle of its own.
pub fn Graph.hold(edit self, class: Class) -> Handle fails StaleClass {
  claim succeeds == @knows(class)
  claim if succeeds {
    not (old @held).has(result.number) and @held.get(result.number) == @leader_of(class)
  }

  claim every number, held in old @held { @held.get(number) == held }

  handle = Handle { number: @next_handle }
  @held[handle.number] = @leader(class)
  @next_handle += 1
  handle
}

pub fn Graph.release(edit self, handle: Handle) fails StaleHandle {
  claim succeeds == (old @held).has(handle.number)
  claim every number: Int {
    @held.get(number) == if number == handle.number { none } else { (old @held).get(number) }
  }

  if @held.swap_remove(handle.number) is none { fail StaleHandle {} }
}

// Two handles are equal results exactly when this returns the same class for both.
pub fn Graph.class_of(self, handle: Handle) -> Class fails StaleHandle {
  claim succeeds == @held.has(handle.number)
  claim if succeeds { @is_name(result, @pool.leader_of(@held[handle.number])) }
  claim if succeeds {
    @leader_of(result) == @held_classes()[@held.position(handle.number) else -1]
  }

  class = @held.get(handle.number) else fail StaleHandle {}
  @name(@pool.leader(class))
}

fn Graph.name(self, class: u32) -> Class { Class { number: @first_class + class } }

fn Graph.leader(self, class: Class) -> u32 {
  claim succeeds == @knows(class)
  claim if succeeds { result == @leader_of(class) and @pool.is_leader(result) }

  index = class.number - @first_class
  if not 0 <= index < @pool.classes_made() { fail StaleClass {} }
  @pool.leader(u32(index))
}

// A view of one node. It borrows the graph, so find a rule's matches first and then apply them.
pub type Node<Op: Key + Copy + Owned> { graph: read Graph<Op>, index: u32 }

pub fn Node.operator(self) -> read Op { @graph.operators.key_at(@graph.pool.nodes[@index].symbol) }

pub fn Node.arity(self) -> Size { @graph.pool.nodes[@index].arity }

pub fn Node.operand(self, position: Int) -> Class {
  require 0 <= position < @arity()

  @graph.name(@graph.pool.operands_of(@index)[position])
}

pub fn Node.operands(self) -> List<Class> { List.filled_by(@arity(), i => @operand(i)) }

pub type Nodes<Op: Key + Copy + Owned> { graph: read Graph<Op>, upcoming: u32 }

pub Nodes<Op: Key + Copy + Owned> is Iterator {
  fn next(edit self) -> Node<Op>? {
    if @upcoming == nothing { return none }
    node = Node { graph: @graph, index: @upcoming }
    @upcoming = @graph.pool.nodes[@upcoming].next
    node
  }
}

// The rest of this file defines the words that the claims use.

spec fn Graph.symbol_costs(self) -> [u64] { @operators.entry_list().map(entry => u64(entry.value)) }

// The class was named since the last collection.
spec fn Graph.knows(self, class: Class) -> Bool {
  @first_class <= class.number < @first_class + @pool.classes_made()
}

spec fn Graph.leader_of(self, class: Class) -> u32 { @pool.leader_of(class.number - @first_class) }

// This is the graph's own name for the pool's class.
spec fn Graph.is_name(self, name: Class, class: Int) -> Bool {
  name.number == @first_class + class and @pool.is_leader(class)
}

// The live node has this operator and these operands.
spec fn Graph.is_node(self, node: Int, operator: Op, operands: [Class]) -> Bool {
  @operators.position(operator) is some(symbol)
    and @pool.has_contents(node, symbol, operands.map(operand => @leader_of(operand)))
}

// The class of each handle.
spec fn Graph.held_classes(self) -> [u32] {
  @held.entry_list().map(entry => @pool.leader_of(entry.value))
}

spec fn Graph.is_cheapest(self, class: Int, cost: Int) -> Bool {
  is_cheapest(@pool, @symbol_costs(), class, cost)
}

// The node has the operator that a live node of the old graph had, and its classes are that one's.
spec fn Graph.is_moved_node(
  self,
  node: Int,
  before: Graph<Op>,
  was: Int,
  new_classes: [u32],
) -> Bool {
  @pool.has_node(node)
    and before.pool.has_node(was)
    and identical(
      @operators.entry_list().get(@pool.nodes[node].symbol),
      before.operators.entry_list().get(before.pool.nodes[was].symbol),
    )
    and new_classes.get(before.pool.nodes[was].class) == @pool.nodes[node].class
    and @pool.operand_list(node) == renumbered(before.pool.operand_list(was), new_classes)
}

spec fn Graph.costs_at_least(self, class: Int, cost: Int) -> Bool {
  costs_at_least(@pool, @symbol_costs(), class, cost)
}

// Every formula of the class costs 2^1024 or more.
spec fn Graph.overflows(self, class: Int) -> Bool { @costs_at_least(class, cost_limit()) }

spec fn Graph.is_priced_by(self, prices: Prices) -> Bool {
  prices.are_right(@pool) and prices.symbol_costs == @symbol_costs()
}
