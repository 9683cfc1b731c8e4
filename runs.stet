// Runs rules in rounds, and collects whenever they fill the pool. choosing.stet picks each round's
// rewrites, rewrites.stet applies them, and patience.stet says when a run has stalled.
part of egraph

pub type RoundLimit = Int where it >= 0

// Why a run stopped.
pub type Stop =
  | saturated  // A round added nothing, merged nothing and didn't collect.
  | stalled  // No held result got cheaper in as many rounds in a row as the patience.
  | limit  // The rounds are used up.
  | refused(Refusal)  // A collection was refused. What the run had added stays.
  | no_room  // A right side didn't fit even after a collection. Part of it may stay.
  | bad_rule(Int)  // The code of the rule at this position went wrong. Its round changed nothing.

pub type Refusal = budget_too_small(BudgetTooSmall) | cost_overflow(CostOverflow)

// What a run did. It takes four bytes for each old class, so drop it when you're done.
pub type Run {
  pub readonly rounds: Int = 0,  // This includes a round that was cut short.
  pub readonly collections: Int = 0,
  pub readonly stop: Stop = :limit,
  moves: Moves,
}

// Returns the name that a class from just before the run had when it ended, or none if one of its
// collections removed the class.
pub fn Run.moved(self, class: Class) -> Class? fails StaleClass {
  claim succeeds == @moves.knows(class)

  @moves.moved(class)
}

// Applies the rules for at most `limit` rounds. Whenever the pool is full, it collects to `budget`
// and goes on with the round. Handles stay valid, and classes become stale only if it collects.
pub fn Graph.run(
  edit self,
  rules: [Rule<Op>],
  budget: Int,
  limit: RoundLimit,
  patience: Patience? = none,
) -> Run {
  // Every handle lasts, and no held result costs more than it did.
  claim @is_no_worse_than(old self)

  // Classes go stale if it collected, and only then.
  claim if result.collections == 0 {
    @has_grown_from(old self)
      and every was, class in result.moves.new_classes { class == @pool.leader_of(was) }
  } else {
    result.collections > 0 and @first_class >= old @first_class + (old @pool).classes_made()
  }

  // The answer covers each old class, gives only present names, and follows the held results.
  claim result.moves.old_first_class == old @first_class
    and result.moves.new_first_class == @first_class
  claim result.moves.new_classes.size == (old @pool).classes_made()
  claim every class in result.moves.new_classes { class == nothing or @pool.is_leader(class) }
  claim @held_classes() == renumbered((old self).held_classes(), result.moves.new_classes)

  claim result.rounds <= limit and (result.stop is not :limit or result.rounds == limit)

  var run = Run { moves: @no_moves() }
  var watch = patience.map(rounds => Watch { patience: rounds, costs: @held_costs() })
  var turns = Turns.new(rules.size)
  while run.rounds < limit {
    invariant @is_reached_by(run, old self) and run.rounds <= limit

    run.rounds += 1
    if @run_round(rules, edit turns, budget, edit run, proof_only(old self)) is some(stop) {
      run.stop = stop
      break
    }

    if edit watch is some(watching) and watching.runs_out(@held_costs()) {
      run.stop = :stalled
      break
    }
  }

  for edit class in run.moves.new_classes {
    if class != nothing { class = @pool.leader(class) }
  }

  run
}

// Returns a reason to stop, if the round gives one.
fn Graph.run_round(
  edit self,
  rules: [Rule<Op>],
  edit turns: Turns,
  budget: Int,
  edit run: Run,
  start: ProofOnly<Graph<Op>>,
) -> Stop? {
  proved require @is_reached_by(run, start)
  claim @is_reached_by(run, start) and run.rounds == old run.rounds and result is not some(:limit)

  batches = @choose_batches(rules, edit turns) catch BadAnswer { rule } { return :bad_rule(rule) }

  var moves = @no_moves(), is_saturated = true
  for batch in batches {
    for rewrite in batch.rewrites {
      // The promises hold between any two rewrites, which is why the run may stop at once.
      invariant @is_reached_by(run, start)

      spec before = self
      effect = @rewrite(batch, rewrite, moves)
      proof run_survives_growth(run, start, before, self)
      if effect is not :unchanged { is_saturated = false }
      if effect is not :full { continue }

      (collection, kept) = @collect_for(edit run, budget, start) catch refusal {
        return :refused(match refusal {
          BudgetTooSmall(problem) => :budget_too_small(problem)
          CostOverflow(problem) => :cost_overflow(problem)
        })
      }

      moves.follow(collection.moves)
      turns.follow(collection.moves.new_classes, kept)
      if @rewrite(batch, rewrite, moves) is :full { return :no_room }
    }
  }

  if is_saturated { :saturated } else { none }
}

// Collects, and records that in the run. It also returns the old number of each new node.
fn Graph.collect_for(
  edit self,
  edit run: Run,
  budget: Int,
  start: ProofOnly<Graph<Op>>,
) -> (Collection, List<Size>) {
  proved require @is_reached_by(run, start)
  claim @is_reached_by(run, start) and run.rounds == old run.rounds

  (collection, kept) = @collect_and_list(budget)
  run.collections += 1
  run.moves.follow(collection.moves)
  proof nodes_are_sound(old @pool)
  proof nodes_are_sound(@pool)
  prove every i, was in (old self).held_classes() {
    @costs_no_more(@held_classes()[i], old self, was)
  } by {
    equal_costs_are_no_more(old self, was, self, @held_classes()[i])
  }

  (collection, kept)
}
