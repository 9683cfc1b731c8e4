// Operators for the tests. Each has a name, and carries its own cost.
import egraph { Cap, Class, Cost, Full, Graph, Handle, Match, Pattern, Rule, Run, StaleClass, Stop }

pub data Op { name: Text, cost: Cost }

pub fn op(name: Str, cost: Cost = 1) -> Op { Op { name, cost } }

pub fn cost_of(operator: Op) -> Cost { operator.cost }

pub fn new_graph() -> Graph<Op> { Graph<Op>.new(cost_of) }

// Returns the names of the operators in a class, sorted.
pub fn names_in(graph: Graph<Op>, class: Class) -> List<Text> {
  graph.nodes(class).map(node => copy node.operator().name).sorted()
}

// Lists every node with its class, so that two graphs can be compared exactly.
pub fn contents(graph: Graph<Op>) -> List<(Class, Op, List<Class>)> {
  graph.classes().flat_map(
    class => graph.nodes(class).map(node => (class, copy node.operator(), node.operands()))
  )
}

// Adds x + x, and the same of that, and so on. Each node doubles the size of the formula.
pub fn doubled(edit graph: Graph<Op>, start: Class, times: Int, cost: Cost = 1) -> Class {
  var class = start
  for _ in 0..times { class = graph.add(op("+", cost), [class, class]) }
  class
}

// Reads a pattern such as "f(X, g(a))", whose variables start with capitals. An operator costs 1,
// unless its cost follows it, as in "f:5(a)".
pub fn pattern(text: Str) -> Pattern<Op> {
  var rest = text
  read_pattern(edit rest)
}

fn read_pattern(edit rest: Str) -> Pattern<Op> {
  end = rest.find_in(punctuation) else rest.size
  (name, cost) = rest[..end].trim().cut(':')
  rest = rest[end..]
  if name[0] is 'A'..='Z' { return :variable(name) }

  var operands = List<Pattern<Op>>()
  if rest.starts_with("(") {
    while not rest.starts_with(")") {
      rest = rest[1..]
      operands.push(read_pattern(edit rest))
    }

    rest = rest[1..]
  }

  :apply(op(name, (cost else "1").to_int() else panic("a cost is a number")), operands)
}

const punctuation = ascii_set("(,)")

// Adds a formula that's written as a pattern with no variables.
pub fn term(edit graph: Graph<Op>, text: Str) -> Class { add_pattern(edit graph, pattern(text)) }

fn add_pattern(edit graph: Graph<Op>, formula: Pattern<Op>) -> Class fails Full | StaleClass {
  :apply(operator, operands) = formula else panic("a formula has no variables")
  classes = operands.map(operand => add_pattern(edit graph, operand))
  graph.add(operator, classes)
}

pub fn rule(left: Str, right: Str, cap: Cap? = none) -> Rule<Op> {
  Rule.new(pattern(left), pattern(right), cap)
}

pub fn held_cost(graph: Graph<Op>, handle: Handle) -> Cost {
  graph.cheapest().cost(graph.class_of(handle))
}

pub fn holding(edit graph: Graph<Op>, text: Str) -> Handle {
  class = term(edit graph, text)
  graph.hold(class)
}

// Returns why a run stopped, its rounds and its collections.
pub fn summary(run: Run) -> (Stop, Int, Int) { (run.stop, run.rounds, run.collections) }

// The rest is code for right sides.

fn number_in(graph: Graph<Op>, class: Class) -> Int? {
  graph.nodes(class).filter_map(node => node.operator().name.to_int()).min()
}

// Answers with X + Y, if both classes have a number.
pub fn folded(graph: Graph<Op>, found: Match) -> Pattern<Op>? {
  x = try number_in(graph, found.variables["X"])
  y = try number_in(graph, found.variables["Y"])
  :apply(op("{x + y}"), [])
}

pub fn always_answer(_graph: Graph<Op>, _found: Match, text: Str) -> Pattern<Op>? { pattern(text) }
