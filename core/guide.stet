// Decides which of a choice's nodes a search tries.
//
// At first that's each node with the right number of operands, which is quickest while most of them
// lead somewhere. If that wastes too many steps, the guide takes up a sieve. The matches and their
// order are the same either way.
part of matching

const steps_per_part = 8

// The steps that a search may still take without a sieve. It earns a reward for each match and for
// each node of the root, since a sieve would have to go through those too.
type Allowance { left: Int, most: Int, reward: Int }

// It can save up for a few passes over the graph, and no more.
fn Allowance.of(query: Query) -> Allowance {
  most = steps_per_part * (query.index.nodes.size + query.parts.size)
  Allowance { left: most, most, reward: steps_per_part * query.parts.size }
}

// Counts some steps, and whether they came to something that earns the reward.
fn Allowance.count(edit self, steps: Int, is_rewarded: Bool) {
  @left -= steps
  if is_rewarded { @left = min(@left + @reward, @most) }
}

fn Allowance.is_overspent(self) -> Bool { @left < 0 }

type Guide { allowance: Allowance, sieve: Sieve? = none }

// Takes up the sieve if it's time to, and says whether it just did.
fn Guide.takes_up_sieve(edit self, query: Query) -> Bool {
  if not @allowance.is_overspent() or @sieve is not none { return false }
  @sieve = Sieve { links: Links.of(query) }
  true
}

// Counts the parts that a search has looked at since it last chose a node.
fn Guide.note_parts(edit self, count: Int, ends_in_match: Bool) {
  @allowance.count(count, is_rewarded: ends_in_match)
}

// Gets ready for a new choice, given the classes that the parts have so far.
fn Guide.open(edit self, query: Query, choice: Choice, classes: [u32]) {
  if edit @sieve is some(sieve) { sieve.links.narrow(query, choice, classes) }
}

// Returns where a choice has its next node that's worth trying, or else its end.
fn Guide.next_candidate(edit self, query: Query, choice: Choice) -> Size {
  if edit @sieve is some(sieve) { return sieve.next_candidate(query, choice) }

  arity = choice.application.arity
  var at = choice.next
  while at < choice.end and query.index.operands_at(at).size != arity { at += 1 }

  // It takes a step to pass over a node, and one to read each operand of the node that's tried.
  is_found = at < choice.end
  steps = at - choice.next + if is_found { arity } else { 0 }
  @allowance.count(steps, is_rewarded: is_found and choice.part == 0)
  at
}
