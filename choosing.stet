// Chooses which matches a round rewrites, and in what order. Nothing here changes the graph.
part of egraph

// A rule's code answered with a variable that its left side lacks, or used a stale class.
data BadAnswer { rule: Int }

// The order decides what has been gained when the pool fills, and so whether the budget is enough.
// Rules with fewer matches go first, so that one which fits everywhere can't crowd them out.
fn Graph.find_rewrites(self, rules: [Rule<Op>], edit turns: Turns) -> Round<Op> {
  var round = Round<Op> { moves: @no_moves() }
  index = Index.of(@pool)
  var batches = List<List<Rewrite>>()
  for at, rule in rules {
    batch = @rewrites_of(rule, at, index, edit round, edit turns) catch _ {
      fail BadAnswer { rule: at }
    }

    batches.push(batch)
  }

  batches.sort_by_int(batch => batch.size)
  for batch in take batches { round.rewrites.append(batch) }
  round
}

// A rule whose matches all fit its cap is treated like one that has none. Otherwise the cap is
// spent only on those that would change something, or the same ones would use it up in every round.
fn Graph.rewrites_of(
  self,
  rule: Rule<Op>,
  position: Size,
  index: Index,
  edit round: Round<Op>,
  edit turns: Turns,
) -> List<Rewrite> {
  proved require index.pool.is_valid()
  claim if succeeds and rule.cap is some(cap) { result.size <= cap }

  symbols = @symbols_of(rule.left) else return []
  query = Query { index, parts: rule.left.parts, symbols }
  if rule.right is :fixed(right) { round.templates.push(right.template) }
  (template_count, argument_count) = (round.templates.size, round.arguments.size)
  var batch = Batch { skips_done: false }
  query.each_match(classes => {
    invariant batch.is_within(rule.cap)

    if @consider(rule, classes, edit round, edit batch) is :no_room { fail OverCap {} }
  }) catch OverCap(_) {
    round.templates.truncate(template_count)
    round.arguments.truncate(argument_count)
    batch = Batch { skips_done: true }
    turns.offer(position, query, classes => {
      invariant batch.is_within(rule.cap)

      @consider(rule, classes, edit round, edit batch)
    })
  }

  batch.apart.append(take batch.overlapping)
  batch.apart
}

// Ends a search at the first match that the cap has no room for.
data OverCap {}

// What a round takes of one rule's matches. Those that overlap are rivals, since a formula can
// seldom use both. So those that overlap none of the earlier ones go first.
type Batch {
  skips_done: Bool,
  apart: List<Rewrite> = [],
  overlapping: List<Rewrite> = [],
  covered: BitSet = BitSet.new(),
}

fn Batch.size(self) -> Int { @apart.size + @overlapping.size }

spec fn Batch.is_within(self, cap: Cap?) -> Bool { cap is not some(most) or @size() <= most }

// Adds a match to its rule's batch, if there's anything to do for it and the cap has room.
fn Graph.consider(
  self,
  rule: Rule<Op>,
  classes: [u32],
  edit round: Round<Op>,
  edit batch: Batch,
) -> Verdict {
  claim if (old batch).is_within(rule.cap) { batch.is_within(rule.cap) }

  // A rule only leaves matches out if it has a cap, and has used all of it.
  claim if succeeds and result is :no_room { rule.cap == batch.size() }

  rewrite = match rule.right {
    :fixed(right) => {
      if batch.skips_done and @has_right_side(classes, right) { return :passed_over }
      round.plan(classes, right.sources)
    }
    :computed(ask) => {
      answer = ask(self, @match_of(rule.left, classes)) else return :passed_over
      right = RightSide.of(answer, rule.left)
      if batch.skips_done and @has_right_side(classes, right) { return :passed_over }
      round.templates.push(take right.template)
      round.plan(classes, right.sources)
    }
  }

  if rule.cap == batch.size() { return :no_room }
  is_apart = try_cover(edit batch.covered, rule.left.parts, classes)
  if is_apart { batch.apart.push(rewrite) } else { batch.overlapping.push(rewrite) }
  :taken
}

// Says whether a match's class already has this right side, so that applying it would do nothing.
fn Graph.has_right_side(self, matched: [u32], right: RightSide<Op>) -> Bool {
  found = right.template.evaluate(
    nothing,
    i => matched[right.sources[i]],
    (operator, operands) => {
      node = try @pool.find(u32(try @operators.position(operator)), operands)
      @pool.nodes[node].class
    },
  )

  found == matched[0]
}

// Covers the classes that a match's operators fit, unless one of them already is.
fn try_cover(edit covered: BitSet, parts: [Part], classes: [u32]) -> Bool {
  for at, part in parts {
    if part is :operator(_) and covered.has(classes[at]) { return false }
  }

  for at, part in parts {
    if part is :operator(_) { covered.add(classes[at]) }
  }

  true
}

// Plans to merge a match with the latest template. Only the classes that it uses are kept, so the
// match still counts if a collection removes the others.
fn Round.plan(edit self, classes: [u32], sources: [Size]) -> Rewrite {
  first_argument = @arguments.size
  for source in sources { @arguments.push(classes[source]) }
  Rewrite { class: classes[0], template: @templates.size - 1, first_argument }
}
