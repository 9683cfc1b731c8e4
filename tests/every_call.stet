// Makes every public call, with an operator type of its own. test/importing.sh releases it from
// another project, since a release only proves the calls that a program makes.
import egraph { Class, Cost, Graph, Match, Pattern, Rule }

data Op { name: Text, arguments: List<Int> = [] }

fn cost_of(operator: Op) -> Cost { operator.name.size }

fn describe(graph: Graph<Op>, class: Class) -> Text {
  nodes = graph.nodes(class).map(node => {
    is_loop = node.arity() > 0 and node.operand(0) == class
    "{node.operator().name}/{node.operands().size}{if is_loop { " loops" } else { "" }}"
  })

  nodes.sorted().join(", ")
}

fn unwrap(graph: Graph<Op>, found: Match) -> Pattern<Op>? {
  if graph.are_equal(found.class, found.variables["X"]) { none } else { :variable("X") }
}

fn main() {
  var graph = Graph<Op>.new(cost_of, capacity: 10)
  x = graph.add(Op { name: "x" })
  same = graph.add(Op { name: "same" }, [x])
  graph.merge(x, same)
  graph.release(graph.hold(graph.add(Op { name: "unwanted", arguments: [1] })))
  wanted = graph.hold(same)
  Console.print("{graph.node_count()} {graph.class_count()} {graph.pool_size()}")

  collection = graph.collect(graph.min_budget() + 1)
  root = graph.class_of(wanted)
  moved = collection.moved(x) else panic("x is held")
  found = graph.lookup(Op { name: "same" }, [root]) else panic("the runner-up fits")
  Console.print("{graph.are_equal(moved, found)} {graph.classes() == [graph.find(root)]}")

  cheapest = graph.cheapest()
  Console.print("{describe(graph, root)}: {cheapest.cost(root)} {cheapest.formula(root).size}")

  wrapped: Pattern<Op> = :apply(Op { name: "same" }, [:variable("X")])
  matches = graph.search(wrapped)
  Console.print("{matches.size} {matches[0].variables["X"] == root}")

  rules = [Rule.new(wrapped, :variable("X")), Rule.computed(wrapped, unwrap, cap: 1)]
  run = graph.run(rules, budget: 5, limit: 10, patience: 2)
  Console.print("{run.stop} {run.rounds} {run.moved(root) == root}")
}
