// Builds and collects large graphs of awkward shapes, runs rules on others, checks the answers and
// prints the times. Its argument is about how many nodes each graph starts with.
import big { Nat }
import egraph {
  Capacity, Class, Cost, CostOverflow, Graph, Match, Patience, Pattern, Rule, Run, Step,
}
import random
import ./helpers/patterns { binary, constant, variable }
import ./helpers/timing { timed }
import /tests/helpers/shapes { chain, doubled }

const default_size = 200_000

data BadSize {}

fn cost_of(operator: Int) -> Cost { 1 + operator % 5 }

// Each of these fills a graph and returns the classes to hold.

// Formulas on earlier ones that are picked at random, which is the worst case for the cache.
fn tangle(edit graph: Graph<Int>, size: Int) -> List<Class> { tangle_on(edit graph, size, []) }

// The same, but every formula costs more than 2^900, and many differ only in their last few bits.
fn costly_tangle(edit graph: Graph<Int>, size: Int) -> List<Class> {
  base = doubled(edit graph, 0, graph.add(0), 900)
  tangle_on(edit graph, size, [base])
}

fn tangle_on(edit graph: Graph<Int>, size: Int, base: [Class]) -> List<Class> {
  var rng = random.new(1), classes = List.filled_by(size / 100, i => graph.add(i, base))
  while classes.size < size {
    operands = [classes[rng.below(classes.size)], classes[rng.below(classes.size)]]
    classes.push(graph.add(rng.below(16), operands))
  }

  for _ in 0..size / 3 {
    graph.merge(classes[rng.below(size)], classes[rng.below(size)])
  }

  rng.sample(classes, size / 1000)
}

// Two chains that one merge zips together, giving a formula that's far too deep for recursion.
fn zipper(edit graph: Graph<Int>, size: Int) -> List<Class> {
  (x, y) = (graph.add(0), graph.add(1))
  ends = [chain(edit graph, 0, x, size / 2), chain(edit graph, 0, y, size / 2)]
  graph.merge(x, y)
  ends.map(end => end)
}

// One node with a vast number of operands, which are merged one at a time.
fn wide(edit graph: Graph<Int>, size: Int) -> List<Class> {
  leaves = List.filled_by(size, i => graph.add(i))
  root = graph.add(0, leaves)
  for leaf in leaves { graph.merge(leaf, leaves[0]) }
  [root]
}

// A crowd of runners-up that each need the same chain, which is longer than the budget.
fn crowd(edit graph: Graph<Int>, size: Int) -> List<Class> {
  (root, start) = (graph.add(0), graph.add(1))
  end = chain(edit graph, 0, start, size / 2)
  for i in 0..size / 2 { graph.merge(root, graph.add(i, [end])) }
  [root]
}

// A chain in which every class costs more than 2^1000.
fn costly_chain(edit graph: Graph<Int>, size: Int) -> List<Class> {
  start = doubled(edit graph, 0, graph.add(0), 1000)
  [chain(edit graph, 0, start, size)]
}

fn costs_of(graph: Graph<Int>, classes: [Class]) -> List<Nat> {
  cheapest = graph.cheapest()
  classes.map(class => {
    cost = cheapest.cost(class) catch CostOverflow(_) { return added_up(cheapest.formula(class)) }
    Nat.from_u64(u64(cost))
  })
}

fn added_up(formula: [Step<Int>]) -> Nat {
  var costs = List<Nat>()
  for step in formula {
    var cost = Nat.from_u64(u64(cost_of(step.operator)))
    for position in step.operands { cost = cost.add(costs[position]) }
    costs.push(cost)
  }

  costs[formula.size - 1]
}

fn measure<E>(name: Str, size: Int, fill: fn(edit Graph<Int>, Int) -> List<Class> fails E) {
  var graph = Graph<Int>.new(cost_of)
  wanted = timed("{name}, built", limit: none, () => fill(edit graph, size))

  handles = wanted.map(class => graph.hold(class))
  (costs, node_count) = (costs_of(graph, wanted), graph.node_count())
  distinct_count = Set.of(wanted.map(class => graph.find(class))).size
  budget = max(graph.min_budget(), size / 10)

  _ = timed("{name}, thinned from {node_count} nodes", limit: none, () => graph.collect(budget))

  held = handles.map(handle => graph.class_of(handle))
  if graph.pool_size() > budget { panic("the budget was exceeded") }
  if costs_of(graph, held) != costs { panic("a held result's cost changed") }
  if Set.of(held).size != distinct_count { panic("handles were merged or split") }
  if graph.cheapest().formula(held[0]).size > budget { panic("a formula is too long") }
}

// The rules use these operators, which cost 1, 5 and 1. Every larger number is a leaf.
const plus = 0
const times = 4
const zero = 5
const first_leaf = 10

// Holds a sum of different leaves, nested to the left.
fn long_sum(capacity: Capacity, leaf_count: Int) -> Graph<Int> {
  var graph = Graph<Int>.new(cost_of, capacity), sum = graph.add(first_leaf)
  for i in 1..leaf_count {
    leaf = graph.add(first_leaf + i)
    sum = graph.add(plus, [sum, leaf])
  }

  _ = graph.hold(sum)
  graph
}

fn swapped(_graph: Graph<Int>, _found: Match) -> Pattern<Int>? {
  binary(plus, variable<Int>("Y"), variable<Int>("X"))
}

// A run may take this long for each node that it starts with, which is 4 s for 100,000 leaves.
const time_per_node = 20us

fn timed_run(
  name: Str,
  edit graph: Graph<Int>,
  rules: [Rule<Int>],
  budget: Int,
  patience: Patience? = none,
) -> Run {
  node_count = graph.node_count()
  timed("{name}, run on {node_count} nodes", time_per_node * node_count, () => {
    graph.run(rules, budget, 100, patience)
  })
}

fn measure_swaps(name: Str, leaf_count: Int, rule: Rule<Int>, rounds: Int = 2) {
  var graph = long_sum(3 * leaf_count, leaf_count)
  run = timed_run(name, edit graph, [rule], budget: 1000)
  if (run.stop, run.rounds, run.collections) != (:saturated, rounds, 0) {
    panic("it didn't saturate")
  }

  if graph.node_count() != 3 * leaf_count - 2 { panic("a sum wasn't swapped") }
}

// Only a quarter of the swaps fit at a time, so one round has to collect three times.
fn measure_cramped_swaps(leaf_count: Int, rule: Rule<Int>) {
  var graph = long_sum(2 * leaf_count + leaf_count / 4, leaf_count)
  run = timed_run("cramped swaps", edit graph, [rule], budget: 2 * leaf_count, patience: 1)
  if (run.stop, run.rounds, run.collections) != (:stalled, 1, 3) { panic("it didn't stall") }
}

// X * 0 = 0 makes one huge class, in which each of many sums then looks for a sum, and for the 0.
fn measure_huge_class(count: Int) {
  var graph = Graph<Int>.new(cost_of)
  nought = graph.add(zero)
  for i in 0..count {
    leaf = graph.add(first_leaf + i)
    product = graph.add(times, [leaf, nought])
    _ = graph.add(plus, [product, leaf])
  }

  (x, y, z) = (variable<Int>("X"), variable<Int>("Y"), variable<Int>("Z"))
  rules = [
    Rule.new(binary(times, x, constant(zero)), constant(zero)),
    Rule.new(binary(plus, constant(zero), x), x),
    Rule.new(binary(plus, binary(plus, x, y), z), binary(plus, x, binary(plus, y, z))),
  ]

  run = timed_run("huge class", edit graph, rules, budget: 1000)
  if run.stop != :saturated or graph.class_count() != count + 1 { panic("a match was missed") }
}

fn main() {
  size = match Env.args() {
    [] => default_size
    [argument] if argument.to_int() is some(n) and n >= 1000 => n
    else => fail BadSize {}
  }

  measure("tangle", size, tangle)
  measure("zipper", size, zipper)
  measure("wide", size, wide)
  measure("crowd", size, crowd)
  measure("costly tangle", size, costly_tangle)
  measure("costly chain", size, costly_chain)

  sum = binary(plus, variable<Int>("X"), variable<Int>("Y"))
  swapped_sum = binary(plus, variable<Int>("Y"), variable<Int>("X"))
  swap_rule = Rule.new(sum, swapped_sum)
  measure_swaps("swaps", size / 2, swap_rule)
  measure_swaps("swaps by code", size / 2, Rule.computed(sum, swapped))
  measure_swaps("capped swaps", size / 2, Rule.new(sum, swapped_sum, cap: size / 8 + 1), rounds: 5)
  measure_cramped_swaps(size / 2, swap_rule)
  measure_huge_class(size / 3)
}
