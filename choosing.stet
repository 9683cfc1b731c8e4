// Chooses which matches a round rewrites, and in what order. Nothing here changes the graph.
part of egraph

// A rule's code answered with a variable that its left side lacks, or used a stale class.
data BadAnswer { rule: Int }

// The order decides what has been gained when the pool fills, and so whether the budget is enough.
// Rules with fewer matches go first, so that one which fits everywhere can't crowd them out.
fn Graph.choose_batches(self, rules: [Rule<Op>], edit turns: Turns) -> List<Batch<Op>> {
  index = Index.of(@pool)
  var batches = List<Batch<Op>>()
  for at, rule in rules {
    batch = @rewrites_of(rule, at, index, edit turns) catch _ { fail BadAnswer { rule: at } }
    if not batch.rewrites.is_empty() { batches.push(batch) }
  }

  batches.sort_by_int(batch => batch.rewrites.size)
  batches
}

// A rule whose matches all fit its cap is treated like one that has none.
fn Graph.rewrites_of(
  self,
  rule: Rule<Op>,
  position: Size,
  index: Index,
  edit turns: Turns,
) -> Batch<Op> {
  proved require index.pool.is_valid()
  claim if succeeds and rule.cap is some(cap) { result.rewrites.size <= cap }

  symbols = @symbols_of(rule.left) else return Batch {}
  query = Query { index, parts: rule.left.parts, symbols }
  @choose_all(rule, query) else @choose_in_turn(rule, position, query, edit turns)
}

// Takes every match that has a right side, or returns none if they don't all fit the cap.
fn Graph.choose_all(self, rule: Rule<Op>, query: Query) -> Batch<Op>? {
  var selection = Selection<Op> {}, matches = query.matches()
  while matches.advance() {
    classes = matches.classes()
    replacement = @replacement(rule, classes) else continue
    if selection.consider(rule, classes, replacement) is :no_room { return none }
  }

  selection.finish()
}

// Takes the matches whose turn it is. The cap is spent only on those that would change something,
// or the same ones would use it up in every round.
fn Graph.choose_in_turn(
  self,
  rule: Rule<Op>,
  position: Size,
  query: Query,
  edit turns: Turns,
) -> Batch<Op> {
  proved require query.index.pool.is_valid()

  var selection = Selection<Op> {}
  turns.offer(position, query, classes => {
    invariant selection.is_within(rule.cap)

    replacement = @replacement(rule, classes) else return :passed_over
    if @has_right_side(classes, replacement.right_side()) { return :passed_over }
    selection.consider(rule, classes, replacement)
  })

  selection.finish()
}

// Returns a match's right side, or none if the rule's code passes the match over.
fn Graph.replacement(self, rule: Rule<Op>, classes: [u32]) -> Replacement<Op>? {
  match rule.right {
    :fixed(right) => :fixed(right)
    :computed(ask) => {
      answer = try ask(self, @match_of(rule.left, classes))
      :computed(RightSide.of(answer, rule.left))
    }
  }
}

// Says whether a match's class already has this right side, so that applying it would do nothing.
fn Graph.has_right_side(self, matched: [u32], right: RightSide<Op>) -> Bool {
  found = right.template.evaluate(
    nothing,
    i => matched[right.sources[i]],
    (operator, operands) => {
      node = try @pool.find(u32(try @operators.position(operator)), operands)
      @pool.nodes[node].class
    },
  )

  found == matched[0]
}

// A batch that's being chosen. Matches that overlap are rivals, since a formula can seldom use
// both. So one that overlaps any that's already in the batch is set aside, to go after them all.
type Selection<Op: Key + Copy + Owned> {
  batch: Batch<Op> = Batch {},
  covered: BitSet = BitSet.new(),
  overlapping: List<Rewrite> = [],
}

fn Selection.size(self) -> Int { @batch.rewrites.size + @overlapping.size }

spec fn Selection.is_within(self, cap: Cap?) -> Bool { cap is not some(most) or @size() <= most }

// Takes a match, if the rule's cap has room for it.
fn Selection.consider(
  edit self,
  rule: Rule<Op>,
  classes: [u32],
  take replacement: Replacement<Op>,
) -> Verdict {
  claim if (old self).is_within(rule.cap) { @is_within(rule.cap) }

  // A rule only leaves matches out if it has a cap, and has used all of it.
  claim if result is not :taken { rule.cap == @size() }

  if rule.cap == @size() { return :no_room }
  rewrite = @batch.plan(classes, replacement)
  is_apart = try_cover(edit @covered, rule.left.parts, classes)
  if is_apart { @batch.rewrites.push(rewrite) } else { @overlapping.push(rewrite) }
  :taken
}

fn Selection.finish(take self) -> Batch<Op> {
  var batch = take @batch
  batch.rewrites.append(take @overlapping)
  batch
}

// Covers the classes that a match's operators fit, unless one of them already is.
fn try_cover(edit covered: BitSet, parts: [Part], classes: [u32]) -> Bool {
  for at, part in parts {
    if part is :operator(_) and covered.has(classes[at]) { return false }
  }

  for at, part in parts {
    if part is :operator(_) { covered.add(classes[at]) }
  }

  true
}
