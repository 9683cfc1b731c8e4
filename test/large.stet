// Builds and collects large graphs of awkward shapes, checks the answers and prints the times. Its
// argument is about how many nodes each graph has.
import big { Nat }
import egraph { Class, Cost, CostOverflow, Graph, Step }
import random

const default_size = 200_000

data BadSize {}

fn cost_of(operator: Int) -> Cost { 1 + operator % 5 }

// Each of these fills a graph and returns the classes to hold.

// Formulas on earlier ones that are picked at random, which is the worst case for the cache.
fn tangle(edit graph: Graph<Int>, size: Int) -> List<Class> { tangle_on(edit graph, size, []) }

// The same, but every formula costs more than 2^900, and many differ only in their last few bits.
fn costly_tangle(edit graph: Graph<Int>, size: Int) -> List<Class> {
  base = tower(edit graph, 900)
  tangle_on(edit graph, size, [base])
}

fn tangle_on(edit graph: Graph<Int>, size: Int, base: [Class]) -> List<Class> {
  var rng = random.new(1), classes = List.filled_by(size / 100, i => graph.add(i, base))
  while classes.size < size {
    operands = [classes[rng.below(classes.size)], classes[rng.below(classes.size)]]
    classes.push(graph.add(rng.below(16), operands))
  }

  for _ in 0..size / 3 {
    graph.merge(classes[rng.below(size)], classes[rng.below(size)])
  }

  rng.sample(classes, size / 1000)
}

// Two chains that one merge zips together, giving a formula that's far too deep for recursion.
fn zipper(edit graph: Graph<Int>, size: Int) -> List<Class> {
  (x, y) = (graph.add(0), graph.add(1))
  ends = [chain(edit graph, x, size / 2), chain(edit graph, y, size / 2)]
  graph.merge(x, y)
  ends.map(end => end)
}

// One node with a vast number of operands, which are merged one at a time.
fn wide(edit graph: Graph<Int>, size: Int) -> List<Class> {
  leaves = List.filled_by(size, i => graph.add(i))
  root = graph.add(0, leaves)
  for leaf in leaves { graph.merge(leaf, leaves[0]) }
  [root]
}

// A crowd of runners-up that each need the same chain, which is longer than the budget.
fn crowd(edit graph: Graph<Int>, size: Int) -> List<Class> {
  (root, start) = (graph.add(0), graph.add(1))
  end = chain(edit graph, start, size / 2)
  for i in 0..size / 2 { graph.merge(root, graph.add(i, [end])) }
  [root]
}

// A chain in which every class costs more than 2^1000.
fn costly_chain(edit graph: Graph<Int>, size: Int) -> List<Class> {
  start = tower(edit graph, 1000)
  [chain(edit graph, start, size)]
}

// Each level uses the one below it twice, and so doubles the cost.
fn tower(edit graph: Graph<Int>, height: Int) -> Class {
  var top = graph.add(0)
  for _ in 0..height { top = graph.add(0, [top, top]) }
  top
}

fn chain(edit graph: Graph<Int>, start: Class, length: Int) -> Class {
  var end = start
  for _ in 0..length { end = graph.add(0, [end]) }
  end
}

fn costs_of(graph: Graph<Int>, classes: [Class]) -> List<Nat> {
  cheapest = graph.cheapest()
  classes.map(class => {
    cost = cheapest.cost(class) catch CostOverflow(_) { return added_up(cheapest.formula(class)) }
    Nat.from_u64(u64(cost))
  })
}

fn added_up(formula: [Step<Int>]) -> Nat {
  var costs = List<Nat>()
  for step in formula {
    var cost = Nat.from_u64(u64(cost_of(step.operator)))
    for position in step.operands { cost = cost.add(costs[position]) }
    costs.push(cost)
  }

  costs[formula.size - 1]
}

fn measure<E>(name: Str, size: Int, fill: fn(edit Graph<Int>, Int) -> List<Class> fails E) {
  var graph = Graph<Int>.new(cost_of)
  started = Clock.monotonic()
  wanted = fill(edit graph, size)
  building = Clock.monotonic() - started

  handles = wanted.map(class => graph.hold(class))
  (costs, node_count) = (costs_of(graph, wanted), graph.node_count())
  distinct_count = Set.of(wanted.map(class => graph.find(class))).size
  budget = max(graph.min_budget(), size / 10)

  collection_started = Clock.monotonic()
  _ = graph.collect(budget)
  collecting = Clock.monotonic() - collection_started

  held = handles.map(handle => graph.class_of(handle))
  if graph.pool_size() > budget { panic("the budget was exceeded") }
  if costs_of(graph, held) != costs { panic("a held result's cost changed") }
  if Set.of(held).size != distinct_count { panic("handles were merged or split") }
  if graph.cheapest().formula(held[0]).size > budget { panic("a formula is too long") }

  Console.print(
    "{name}: built in {building.ms()} ms, "
      + "{node_count} nodes thinned to {graph.node_count()} in {collecting.ms()} ms"
  )
}

fn main() {
  size = match Env.args() {
    [] => default_size
    [argument] if argument.to_int() is some(n) and n >= 1000 => n
    else => fail BadSize {}
  }

  measure("tangle", size, tangle)
  measure("zipper", size, zipper)
  measure("wide", size, wide)
  measure("crowd", size, crowd)
  measure("costly tangle", size, costly_tangle)
  measure("costly chain", size, costly_chain)
}
