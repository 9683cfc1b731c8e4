// The rewrites that a round has chosen, and how one is applied.
part of egraph

// The rewrites that a round has chosen for one rule, in the order that they're to be applied.
//
// They keep the classes' numbers from the start of the round, and the round's Moves give the
// present ones. So a collection needn't visit the rewrites, which may far outnumber the classes.
type Batch<Op: Key + Copy + Owned> {
  rewrites: List<Rewrite> = [],
  templates: List<Template<Op>> = [],
  arguments: List<u32> = [],
}

// A class is equal to one of the batch's templates. The classes of that template's variables are
// the batch's arguments from `first_argument` on.
type Rewrite { class: u32, template: Size, first_argument: Size }

// The right side for one match. A fixed rule lends the same one to all of its matches.
type Replacement<Op: Key + Copy + Owned> = fixed(read RightSide<Op>) | computed(RightSide<Op>)

fn Replacement.right_side(self) -> read RightSide<Op> {
  match self {
    :fixed(right) => right
    :computed(right) => right
  }
}

// Stores what it takes to rewrite a match, and leaves it to the caller to place the rewrite. Only
// the classes that it uses are kept, so the match still counts if a collection removes the others.
fn Batch.plan(edit self, classes: [u32], take replacement: Replacement<Op>) -> Rewrite {
  first_argument = @arguments.size
  for source in replacement.right_side().sources { @arguments.push(classes[source]) }

  template = match take replacement {
    :fixed(right) => {
      if @templates.is_empty() { @templates.push(right.template) }
      0
    }
    :computed(right) => {
      @templates.push(take right.template)
      @templates.size - 1
    }
  }

  Rewrite { class: classes[0], template, first_argument }
}

// A right side that adds a node gets a new class, so it's always merged too.
type Effect = unchanged | merged | full

// Adds a rewrite's right side and merges it with the matched class, unless a collection has removed
// a class that it needs.
fn Graph.rewrite(edit self, batch: Batch<Op>, rewrite: Rewrite, moves: Moves) -> Effect {
  claim @has_grown_from(old self)

  matched = moves.present_name(rewrite.class) else return :unchanged

  is_new = @equate(matched, batch.templates[rewrite.template], i => {
    moves.present_name(batch.arguments[rewrite.first_argument + i])
  }) catch problem {
    match problem {
      Full(_) => return :full
      StaleClass(_) => panic("a round follows its classes through each collection")
    }
  }

  if is_new { :merged } else { :unchanged }
}

// Adds a template and merges it with a class. `argument` gives the class of each of its variables.
// Returns false if the two were already equal, or if one of those classes is gone.
fn Graph.equate(
  edit self,
  class: Class,
  template: Template<Op>,
  argument: fn(Size) -> Class?,
) -> Bool {
  claim @has_grown_from(old self)

  right = template.evaluate(class, argument, (operator, operands) => {
    // This holds after each node, which is why a full pool may interrupt a right side.
    invariant @has_grown_from(old self)

    spec before = self
    added = @add(operator, operands)
    proof adding_is_growth(before, self)
    proof growth_adds_up(old self, before, self)
    added
  }) else return false

  spec unmerged = self
  is_new = @merge(class, right)
  proof merging_is_growth(unmerged, self)
  is_new
}
