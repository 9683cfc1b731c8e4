// Code for the right sides of rules.
import egraph { Cap, Class, Graph, Match, Pattern, Rule }
import ./notation { pattern, rule }
import ./operators { Op, op }

fn number_in(graph: Graph<Op>, class: Class) -> Int? {
  graph.nodes(class).filter_map(node => node.operator().name.to_int()).min()
}

// Answers with X + Y, if both classes have a number.
pub fn folded(graph: Graph<Op>, found: Match) -> Pattern<Op>? {
  x = try number_in(graph, found.variables["X"])
  y = try number_in(graph, found.variables["Y"])
  :apply(op("{x + y}"), [])
}

pub fn always_answer(_graph: Graph<Op>, _found: Match, right: Pattern<Op>) -> Pattern<Op>? { right }

// A test that calls this runs twice, once with code for the right side.
pub fn either_rule(left: Str, right: Text, cap: Cap) -> Rule<Op> {
  if each(true, false) { return rule(left, right, cap) }
  Rule.computed(pattern(left), always_answer(_, _, pattern(right)), cap)
}
