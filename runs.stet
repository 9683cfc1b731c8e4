// Applies rules in rounds, and collects whenever they fill the pool.
part of egraph

pub type RoundLimit = Int where it >= 0

// How many rounds in a row may pass with no held result getting cheaper.
pub type Patience = Int where it >= 1

// Why a run stopped.
pub type Stop =
  | saturated  // A round added nothing, merged nothing and didn't collect.
  | stalled  // No held result got cheaper in as many rounds in a row as the patience.
  | limit  // The rounds are used up.
  | refused(Refusal)  // A collection was refused. What the run had added stays.
  | no_room  // A right side didn't fit even after a collection. Part of it may stay.
  | bad_rule(Int)  // The code of the rule at this position went wrong. Its round changed nothing.

pub type Refusal = budget_too_small(BudgetTooSmall) | cost_overflow(CostOverflow)

// What a run did. It takes four bytes for each old class, so drop it when you're done.
pub type Run {
  pub readonly rounds: Int = 0,  // This includes a round that was cut short.
  pub readonly collections: Int = 0,
  pub readonly stop: Stop = :limit,
  moves: Moves,
}

// Returns the name that a class from just before the run had when it ended, or none if one of its
// collections removed the class.
pub fn Run.moved(self, class: Class) -> Class? fails StaleClass {
  claim succeeds == @moves.knows(class)

  @moves.moved(class)
}

// Applies the rules for at most `limit` rounds. Whenever the pool is full, it collects to `budget`
// and goes on with the round. Handles stay valid, and classes become stale only if it collects.
pub fn Graph.run(
  edit self,
  rules: [Rule<Op>],
  budget: Int,
  limit: RoundLimit,
  patience: Patience? = none,
) -> Run {
  // Every handle lasts, and no held result costs more than it did.
  claim @is_no_worse_than(old self)

  // Classes go stale if it collected, and only then.
  claim if result.collections == 0 {
    @has_grown_from(old self)
      and every was, class in result.moves.new_classes { class == @pool.leader_of(was) }
  } else {
    result.collections > 0 and @first_class >= old @first_class + (old @pool).classes_made()
  }

  // The answer covers each old class, gives only present names, and follows the held results.
  claim result.moves.old_first_class == old @first_class
    and result.moves.new_first_class == @first_class
  claim result.moves.new_classes.size == (old @pool).classes_made()
  claim every class in result.moves.new_classes { class == nothing or @pool.is_leader(class) }
  claim @held_classes() == renumbered((old self).held_classes(), result.moves.new_classes)

  claim result.rounds <= limit and (result.stop is not :limit or result.rounds == limit)

  var run = Run { moves: @no_moves() }
  var watch = patience.map(rounds => Watch { patience: rounds, costs: @held_costs() })
  var turns = Turns.new(rules.size)
  while run.rounds < limit {
    invariant @is_reached_by(run, old self) and run.rounds <= limit

    run.rounds += 1
    if @run_round(rules, edit turns, budget, edit run, proof_only(old self)) is some(stop) {
      run.stop = stop
      break
    }

    if edit watch is some(watching) and watching.runs_out(@held_costs()) {
      run.stop = :stalled
      break
    }
  }

  for edit class in run.moves.new_classes {
    if class != nothing { class = @pool.leader(class) }
  }

  run
}

// Counts the rounds since a held result got cheaper.
type Watch { patience: Patience, costs: Snapshot, idle_rounds: Int = 0 }

// Takes the costs after a round, and says whether the run has stalled.
fn Watch.runs_out(edit self, take costs: Snapshot) -> Bool {
  @idle_rounds = if costs.improves_on(@costs) { 0 } else { @idle_rounds + 1 }
  @costs = costs
  @idle_rounds >= @patience
}

fn Graph.held_costs(self) -> Snapshot {
  Snapshot.of(@costs(), @held.map((_, class) => @pool.leader(class)))
}

// The work of one round, which is all found before any of it is done.
type Round<Op: Key + Copy + Owned> {
  rewrites: List<Rewrite> = [],
  templates: List<Template<Op>> = [],
  arguments: List<u32> = [],

  // The rewrites keep the classes' numbers from the start of the round, and this has the present
  // ones. So a collection needn't visit the rewrites, which may far outnumber the classes.
  moves: Moves,
}

// A class is equal to one of the round's templates. The classes of that template's variables are
// the round's arguments from `first_argument` on.
type Rewrite { class: u32, template: Size, first_argument: Size }

// Returns a reason to stop, if the round gives one.
fn Graph.run_round(
  edit self,
  rules: [Rule<Op>],
  edit turns: Turns,
  budget: Int,
  edit run: Run,
  start: ProofOnly<Graph<Op>>,
) -> Stop? {
  proved require @is_reached_by(run, start)
  claim @is_reached_by(run, start) and run.rounds == old run.rounds and result is not some(:limit)

  var round = @find_rewrites(rules, edit turns) catch BadAnswer { rule } { return :bad_rule(rule) }

  var is_saturated = true
  for at in 0..round.rewrites.size {
    // The promises hold between any two rewrites, which is why the run may stop at once.
    invariant @is_reached_by(run, start)

    spec before = self
    effect = @rewrite(round, at)
    proof run_survives_growth(run, start, before, self)
    if effect is not :unchanged { is_saturated = false }
    if effect is not :full { continue }

    (collection, kept) = @collect_for(edit run, budget, start) catch refusal {
      return :refused(match refusal {
        BudgetTooSmall(problem) => :budget_too_small(problem)
        CostOverflow(problem) => :cost_overflow(problem)
      })
    }

    round.moves.follow(collection.moves)
    turns.follow(collection.moves.new_classes, kept)
    retried = @rewrite(round, at)
    if retried is :full { return :no_room }
  }

  if is_saturated { :saturated } else { none }
}

fn Graph.collect_for(
  edit self,
  edit run: Run,
  budget: Int,
  start: ProofOnly<Graph<Op>>,
) -> (Collection, List<Size>) {
  proved require @is_reached_by(run, start)
  claim @is_reached_by(run, start) and run.rounds == old run.rounds

  (collection, kept) = @collect_and_list(budget)
  run.collections += 1
  run.moves.follow(collection.moves)
  proof nodes_are_sound(old @pool)
  proof nodes_are_sound(@pool)
  prove every i, was in (old self).held_classes() {
    @costs_no_more(@held_classes()[i], old self, was)
  } by {
    equal_costs_are_no_more(old self, was, self, @held_classes()[i])
  }

  (collection, kept)
}

// A rule's code answered with a variable that its left side lacks, or used a stale class.
data BadAnswer { rule: Int }

// The order decides what has been gained when the pool fills, and so whether the budget is enough.
// Rules with fewer matches go first, so that one which fits everywhere can't crowd them out.
fn Graph.find_rewrites(self, rules: [Rule<Op>], edit turns: Turns) -> Round<Op> {
  var round = Round<Op> { moves: @no_moves() }
  index = Index.of(@pool)
  var batches = List<List<Rewrite>>()
  for at, rule in rules {
    batch = @rewrites_of(rule, at, index, edit round, edit turns) catch _ {
      fail BadAnswer { rule: at }
    }

    batches.push(batch)
  }

  batches.sort_by_int(batch => batch.size)
  for batch in take batches { round.rewrites.append(batch) }
  round
}

// A rule whose matches all fit its cap is treated like one that has none. Otherwise the cap is
// spent only on those that would change something, or the same ones would use it up in every round.
fn Graph.rewrites_of(
  self,
  rule: Rule<Op>,
  position: Size,
  index: Index,
  edit round: Round<Op>,
  edit turns: Turns,
) -> List<Rewrite> {
  proved require index.pool.is_valid()
  claim if succeeds and rule.cap is some(cap) { result.size <= cap }

  symbols = @symbols_of(rule.left) else return []
  query = Query { index, parts: rule.left.parts, symbols }
  if rule.right is :fixed(right) { round.templates.push(right.template) }
  (template_count, argument_count) = (round.templates.size, round.arguments.size)
  var batch = Batch { skips_done: false }
  query.each_match(classes => {
    invariant batch.is_within(rule.cap)

    if @consider(rule, classes, edit round, edit batch) is :no_room { fail OverCap {} }
  }) catch OverCap(_) {
    round.templates.truncate(template_count)
    round.arguments.truncate(argument_count)
    batch = Batch { skips_done: true }
    turns.offer(position, query, classes => {
      invariant batch.is_within(rule.cap)

      @consider(rule, classes, edit round, edit batch)
    })
  }

  batch.apart.append(take batch.overlapping)
  batch.apart
}

// Ends a search at the first match that the cap has no room for.
data OverCap {}

// What a round takes of one rule's matches. Those that overlap are rivals, since a formula can
// seldom use both. So those that overlap none of the earlier ones go first.
type Batch {
  skips_done: Bool,
  apart: List<Rewrite> = [],
  overlapping: List<Rewrite> = [],
  covered: BitSet = BitSet.new(),
}

fn Batch.size(self) -> Int { @apart.size + @overlapping.size }

spec fn Batch.is_within(self, cap: Cap?) -> Bool { cap is not some(most) or @size() <= most }

// Adds a match to its rule's batch, if there's anything to do for it and the cap has room.
fn Graph.consider(
  self,
  rule: Rule<Op>,
  classes: [u32],
  edit round: Round<Op>,
  edit batch: Batch,
) -> Verdict {
  claim if (old batch).is_within(rule.cap) { batch.is_within(rule.cap) }

  // A rule only leaves matches out if it has a cap, and has used all of it.
  claim if succeeds and result is :no_room { rule.cap == batch.size() }

  rewrite = match rule.right {
    :fixed(right) => {
      if batch.skips_done and @has_right_side(classes, right) { return :passed_over }
      round.plan(classes, right.sources)
    }
    :computed(ask) => {
      answer = ask(self, @match_of(rule.left, classes)) else return :passed_over
      right = RightSide.of(answer, rule.left)
      if batch.skips_done and @has_right_side(classes, right) { return :passed_over }
      round.templates.push(take right.template)
      round.plan(classes, right.sources)
    }
  }

  if rule.cap == batch.size() { return :no_room }
  is_apart = try_cover(edit batch.covered, rule.left.parts, classes)
  if is_apart { batch.apart.push(rewrite) } else { batch.overlapping.push(rewrite) }
  :taken
}

// Says whether a match's class already has this right side, so that applying it would do nothing.
fn Graph.has_right_side(self, matched: [u32], right: RightSide<Op>) -> Bool {
  template = right.template
  var classes = List.filled(template.parts.size, nothing)
  for i, source in right.sources { classes[template.variables.value_at(i)] = matched[source] }
  for at, part in reverse template.parts {
    match part {
      :variable(first) => classes[at] = classes[first]
      :operator(Application { operator, first_operand, arity }) => {
        symbol = @operators.position(template.operators[operator]) else return false
        operands = classes[first_operand..first_operand + arity]
        node = @pool.find(u32(symbol), operands) else return false
        classes[at] = @pool.nodes[node].class
      }
    }
  }

  classes[0] == matched[0]
}

// Covers the classes that a match's operators fit, unless one of them already is.
fn try_cover(edit covered: BitSet, parts: [Part], classes: [u32]) -> Bool {
  for at, part in parts {
    if part is :operator(_) and covered.has(classes[at]) { return false }
  }

  for at, part in parts {
    if part is :operator(_) { covered.add(classes[at]) }
  }

  true
}

// Plans to merge a match with the latest template. Only the classes that it uses are kept, so the
// match still counts if a collection removes the others.
fn Round.plan(edit self, classes: [u32], sources: [Size]) -> Rewrite {
  first_argument = @arguments.size
  for source in sources { @arguments.push(classes[source]) }
  Rewrite { class: classes[0], template: @templates.size - 1, first_argument }
}

// A right side that adds a node gets a new class, so it's always merged too.
type Effect = unchanged | merged | full

// Adds a rewrite's right side and merges it with the matched class, unless a collection has removed
// a class that it needs.
fn Graph.rewrite(edit self, round: Round<Op>, at: Int) -> Effect {
  claim @has_grown_from(old self)

  rewrite = round.rewrites[at]
  matched = round.moves.present_name(rewrite.class) else return :unchanged

  template = round.templates[rewrite.template]
  var classes = List.filled(template.parts.size, matched)
  for i in 0..template.variables.size {
    argument = round.arguments[rewrite.first_argument + i]
    classes[template.variables.value_at(i)] =
      round.moves.present_name(argument) else return :unchanged
  }

  is_new = @equate(matched, template, edit classes) catch problem {
    match problem {
      Full(_) => return :full
      StaleClass(_) => panic("a round follows its classes through each collection")
    }
  }

  if is_new { :merged } else { :unchanged }
}

// Adds a template and merges it with a class. `classes` has a place for each of its parts, which is
// already filled in where a variable first appears. Returns false if the two were already equal.
fn Graph.equate(
  edit self,
  class: Class,
  template: Template<Op>,
  edit classes: List<Class>,
) -> Bool {
  claim @has_grown_from(old self)

  for at, part in reverse template.parts {
    // This holds after each part, which is why a full pool may interrupt a right side.
    invariant @has_grown_from(old self)

    match part {
      :variable(first) => classes[at] = classes[first]
      :operator(Application { operator, first_operand, arity }) => {
        spec before = self
        classes[at] =
          @add(template.operators[operator], classes[first_operand..first_operand + arity])
        proof adding_is_growth(before, self)
        proof growth_adds_up(old self, before, self)
      }
    }
  }

  spec added = self
  is_new = @merge(class, classes[0])
  proof merging_is_growth(added, self)
  is_new
}
