// Patterns, formulas and rules that are written as text.
import egraph { Cap, Class, Full, Graph, Handle, Pattern, Rule, StaleClass }
import ./operators { Op, op }
import ./shapes { merged }

// Reads a pattern such as "f(X, g(a))", whose variables start with capitals. An operator costs 1,
// unless its cost follows it, as in "f:5(a)".
pub fn pattern(text: Str) -> Pattern<Op> {
  var rest = text
  read_pattern(edit rest)
}

fn read_pattern(edit rest: Str) -> Pattern<Op> {
  end = rest.find_in(punctuation) else rest.size
  (name, cost) = rest[..end].trim().cut(':')
  rest = rest[end..]
  if name[0] is 'A'..='Z' { return :variable(name) }

  var operands = List<Pattern<Op>>()
  if rest.starts_with("(") {
    while not rest.starts_with(")") {
      rest = rest[1..]
      operands.push(read_pattern(edit rest))
    }

    rest = rest[1..]
  }

  :apply(op(name, (cost else "1").to_int() else panic("a cost is a number")), operands)
}

const punctuation = ascii_set("(,)")

// Adds a formula that's written as a pattern with no variables.
pub fn term(edit graph: Graph<Op>, text: Str) -> Class { add_pattern(edit graph, pattern(text)) }

fn add_pattern(edit graph: Graph<Op>, formula: Pattern<Op>) -> Class fails Full | StaleClass {
  :apply(operator, operands) = formula else panic("a formula has no variables")
  classes = operands.map(operand => add_pattern(edit graph, operand))
  graph.add(operator, classes)
}

// Adds one class that has all of these formulas.
pub fn equal_terms(edit graph: Graph<Op>, texts: [Text]) -> Class {
  classes = texts.map(text => term(edit graph, text))
  merged(edit graph, classes)
}

pub fn holding(edit graph: Graph<Op>, text: Str) -> Handle {
  class = term(edit graph, text)
  graph.hold(class)
}

pub fn rule(left: Str, right: Str, cap: Cap? = none) -> Rule<Op> {
  Rule.new(pattern(left), pattern(right), cap)
}
