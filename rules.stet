// Rewrite rules, each of which says that what its left pattern matches is equal to its right side.
part of egraph

// A rule holds no classes, so it outlasts collections.
pub type Rule<Op: Key + Copy + Owned> { left: Template<Op>, right: Answer<Op>, cap: Cap? }

// The most matches that a rule may apply in one round. The rest wait for a later one.
pub type Cap = Int where it >= 1

type Answer<Op: Key + Copy + Owned> =
  | fixed(RightSide<Op>)
  | computed(fn(Graph<Op>, Match) -> Pattern<Op>? fails StaleClass)

pub type BadRule = bare_variable | unknown_variable(Text)

BadRule is Shown {
  fn text(self) -> Text {
    match self {
      :bare_variable => "a rule's left side can't be just a variable"
      :unknown_variable(name) => "the rule's right side uses {name}, which its left side lacks"
    }
  }
}

pub fn Rule.new(left: Pattern<Op>, right: Pattern<Op>, cap: Cap? = none) -> Rule<Op> fails BadRule {
  template = left_side(left)
  Rule { right: :fixed(RightSide.of(right, template)), left: template, cap }
}

// Makes a rule whose right side is a named function. For each match, that answers with a pattern,
// or with none to pass the match over. It may fail so that it can use the graph's calls, which
// never refuse the match's own classes.
pub fn Rule.computed(
  left: Pattern<Op>,
  take right: fn(Graph<Op>, Match) -> Pattern<Op>? fails StaleClass,
  cap: Cap? = none,
) -> Rule<Op> fails BadRule {
  Rule { left: left_side(left), right: :computed(right), cap }
}

fn left_side<Op: Key + Copy + Owned>(pattern: Pattern<Op>) -> Template<Op> {
  if pattern is :variable(_) { fail BadRule.bare_variable }
  Template.of(pattern)
}

// `sources` has the left side's part for each of the template's variables.
type RightSide<Op: Key + Copy + Owned> { template: Template<Op>, sources: List<Size> }

fn RightSide.of(pattern: Pattern<Op>, left: Template<Op>) -> RightSide<Op> {
  template = Template.of(pattern)
  var sources = List<Size>()
  for name, _ in template.variables {
    sources.push(left.variables.get(name) else fail BadRule.unknown_variable(name))
  }

  RightSide { template, sources }
}
