// The rewrites that a round has chosen, and how one is applied.
part of egraph

// The work of one round, which is all found before any of it is done.
type Round<Op: Key + Copy + Owned> {
  rewrites: List<Rewrite> = [],
  templates: List<Template<Op>> = [],
  arguments: List<u32> = [],

  // The rewrites keep the classes' numbers from the start of the round, and this has the present
  // ones. So a collection needn't visit the rewrites, which may far outnumber the classes.
  moves: Moves,
}

// A class is equal to one of the round's templates. The classes of that template's variables are
// the round's arguments from `first_argument` on.
type Rewrite { class: u32, template: Size, first_argument: Size }

// A right side that adds a node gets a new class, so it's always merged too.
type Effect = unchanged | merged | full

// Adds a rewrite's right side and merges it with the matched class, unless a collection has removed
// a class that it needs.
fn Graph.rewrite(edit self, round: Round<Op>, at: Int) -> Effect {
  claim @has_grown_from(old self)

  rewrite = round.rewrites[at]
  matched = round.moves.present_name(rewrite.class) else return :unchanged

  is_new = @equate(matched, round.templates[rewrite.template], i => {
    round.moves.present_name(round.arguments[rewrite.first_argument + i])
  }) catch problem {
    match problem {
      Full(_) => return :full
      StaleClass(_) => panic("a round follows its classes through each collection")
    }
  }

  if is_new { :merged } else { :unchanged }
}

// Adds a template and merges it with a class. `argument` gives the class of each of its variables.
// Returns false if the two were already equal, or if one of those classes is gone.
fn Graph.equate(
  edit self,
  class: Class,
  template: Template<Op>,
  argument: fn(Size) -> Class?,
) -> Bool {
  claim @has_grown_from(old self)

  right = template.evaluate(class, argument, (operator, operands) => {
    // This holds after each node, which is why a full pool may interrupt a right side.
    invariant @has_grown_from(old self)

    spec before = self
    added = @add(operator, operands)
    proof adding_is_growth(before, self)
    proof growth_adds_up(old self, before, self)
    added
  }) else return false

  spec unmerged = self
  is_new = @merge(class, right)
  proof merging_is_growth(unmerged, self)
  is_new
}
