// Runs capped rules that have millions of matches, and checks that the whole program stays small.
// It's apart from large.stet because it reads the peak memory of its process.
import egraph { Cap, Capacity, Class, Cost, Graph, Match, Pattern, RoundLimit, Rule }
import unix { Process }
import ./helpers/patterns { binary, constant, variable }
import /tests/helpers/shapes { nested }

const memory_limit = 100_000_000

type Op = plus | times | zero | letter(Char) | leaf(Int)

table cost_of(operator: Op) -> Cost {
  :plus or :zero         => 1
  :times                 => 4
  :letter(_) or :leaf(_) => 0
}

fn zero() -> Pattern<Op> { constant(:zero) }
fn sum(a: Pattern<Op>, b: Pattern<Op>) -> Pattern<Op> { binary(:plus, a, b) }
fn product(a: Pattern<Op>, b: Pattern<Op>) -> Pattern<Op> { binary(:times, a, b) }

fn algebra(cap: Cap) -> List<Rule<Op>> {
  (x, y, z) = (variable<Op>("X"), variable<Op>("Y"), variable<Op>("Z"))
  [
    Rule.new(sum(x, y), sum(y, x), cap),
    Rule.new(sum(sum(x, y), z), sum(x, sum(y, z)), cap),
    Rule.new(product(x, y), product(y, x), cap),
    Rule.new(product(product(x, y), z), product(x, product(y, z)), cap),
    Rule.new(sum(product(x, y), product(x, z)), product(x, sum(y, z)), cap),
    Rule.new(product(x, sum(y, z)), sum(product(x, y), product(x, z)), cap),
    Rule.new(sum(x, zero()), x, cap),
    Rule.new(product(x, zero()), zero(), cap),
  ]
}

fn add_product(edit graph: Graph<Op>, letters: Str) -> Class {
  factors = letters.chars.map(c => graph.add(if c == '0' { :zero } else { :letter(c) }))
  nested(edit graph, :times, factors)
}

fn check_memory(name: Str) {
  :ok(_, _, peak) = Process.resource_usage() else panic("the peak memory can't be read")
  Console.print("{name}: the peak so far is {peak / 1000} kB")
  if peak >= memory_limit { panic("it took too much memory") }
}

// Without caps this takes gigabytes, since the class of 0 soon fits nearly everywhere.
fn optimize_product_with_zero(capacity: Capacity, budget: Int, cap: Cap, limit: RoundLimit) {
  var graph = Graph<Op>.new(cost_of, capacity)
  terms = ["abcd0", "cdef", "efgh"].map(letters => add_product(edit graph, letters))
  root = nested(edit graph, :plus, terms)
  wanted = graph.hold(root)
  if graph.node_count() != 21 or graph.cheapest().cost(root) != 43 { panic("it's built wrong") }

  _ = graph.run(algebra(cap), budget, limit)
  if graph.cheapest().cost(graph.class_of(wanted)) != 17 { panic("it missed the cheapest form") }
  check_memory("a capacity of {capacity} and a cap of {cap}")
}

fn answer_zero(_graph: Graph<Op>, _found: Match) -> Pattern<Op>? { zero() }

// One class has 2,000 products, and its sum with itself fits each pair of them. The first round
// stops at the cap. The second has to look at all four million, to find that they're done.
fn saturate_pairs(name: Str, rule: Rule<Op>) {
  var graph = Graph<Op>.new(cost_of)
  crowd = graph.add(:letter('c'))
  for i in 0..2000 {
    leaf = graph.add(:leaf(i))
    square = graph.add(:times, [leaf, leaf])
    graph.merge(crowd, square)
  }

  root = graph.add(:plus, [crowd, crowd])
  run = graph.run([rule], budget: 0, limit: 100)
  if (run.stop, run.rounds) != (:saturated, 2) { panic("it didn't saturate") }
  if graph.lookup(:zero) != graph.find(root) { panic("the rule wasn't applied") }
  check_memory(name)
}

fn main() {
  optimize_product_with_zero(10_000, budget: 3333, cap: 1000, limit: 6)
  optimize_product_with_zero(30_000, budget: 10_000, cap: 1000, limit: 6)

  // The first three rounds have few matches, and a cap sets no memory aside.
  optimize_product_with_zero(10_000, budget: 3333, cap: 1_000_000_000_000, limit: 3)

  (x, y) = (variable<Op>("X"), variable<Op>("Y"))
  pairs = sum(product(x, x), product(y, y))
  saturate_pairs("pairs", Rule.new(pairs, zero(), cap: 1000))
  saturate_pairs("pairs by code", Rule.computed(pairs, answer_zero, cap: 1000))
}
