// Keeps a search from choosing a node unless all of the pattern below it can fit too.
//
// It takes no account of a variable that two operators share, which is left to its links. If
// there's none, each node that it lets through leads to a match. It works out each part for each
// class at most once, and only when it's asked, since a large pattern may reach few of the classes.
part of matching

// Reading this many nodes again is about as quick as looking up what was found in them.
const few_nodes = 8

type Sieve {
  links: Links,

  // Whether a part fits a class, by the part and the class's page.
  known_fits: Map<(Size, u32), Page> = Map(),

  // The first node that fits a part from some place in the index on, if it was far to seek.
  distant_fits: Map<(Size, Size), Size> = Map(),

  // The trials that wait to learn whether an operand fits.
  waiting: List<Trial> = [],
}

// Has two bits for each of 64 classes.
type Page { known: u64 = 0, fitting: u64 = 0 }

fn page_of(class: u32) -> (u32, u64) { (class / 64, u64(1) << (class % 64)) }

// The choice's next node fits as far as this operand.
type Trial { choice: Choice, operand: Size = 0 }

fn Trial.pass_over_node(edit self) {
  @choice.next += 1
  @operand = 0
}

// Returns where a choice has its next node that fits and is on any shortlist, or else its end.
fn Sieve.next_candidate(edit self, query: Query, choice: Choice) -> Size {
  operator_number = choice.application.operator_number
  if @links.shortlists[operator_number] is none { return @next_fit(query, choice) }

  var next = choice.next
  while @links.next_listed(operator_number, next) is some(at) {
    if @scan(query, Choice { ..choice, next: at, end: at + 1 }) == at { return at }
    next = at + 1
  }

  choice.end
}

// Returns where a choice has its next node that fits, or else its end.
fn Sieve.next_fit(edit self, query: Query, choice: Choice) -> Size {
  near = min(choice.next + few_nodes, choice.end)
  found = @scan(query, Choice { ..choice, end: near })
  if found < near or near == choice.end { return found }
  if @distant_fits.get((choice.part, near)) is some(known) { return known }

  distant = @scan(query, Choice { ..choice, next: near })
  @distant_fits[(choice.part, near)] = distant
  distant
}

// Does the same by reading each node.
fn Sieve.scan(edit self, query: Query, choice: Choice) -> Size {
  var trial = Trial { choice }
  loop {
    Choice { part, application, next, end } = trial.choice
    if next < end {
      operands = query.index.operands_at(next)
      if operands.size != application.arity {
        trial.pass_over_node()
        continue
      }

      if trial.operand < operands.size {
        below = application.first_operand + trial.operand
        if @known_fit(query, application, operands, trial.operand) is some(fits) {
          if fits { trial.operand += 1 } else { trial.pass_over_node() }
        } else {
          @waiting.push(trial)
          trial = Trial { choice: query.choice(below, operands[trial.operand]) }
        }

        continue
      }
    }

    trial = @waiting.pop() else return next
    @record(part, query.index.operands_at(trial.choice.next)[trial.operand], fits: next < end)
  }
}

// Says whether a node's operand fits its part, or returns none if that's still to be worked out.
fn Sieve.known_fit(
  self,
  query: Query,
  application: Application,
  operands: [u32],
  operand: Size,
) -> Bool? {
  part = application.first_operand + operand
  if query.parts[part] is :variable(first) {
    return first < application.first_operand
      or operands[first - application.first_operand] == operands[operand]
  }

  (number, bit) = page_of(operands[operand])
  page = try @known_fits.get((part, number))
  if page.known & bit == 0 { none } else { page.fitting & bit != 0 }
}

fn Sieve.record(edit self, part: Size, class: u32, fits: Bool) {
  (number, bit) = page_of(class)
  edit page = @known_fits.get_or_insert((part, number), Page {})
  page.known |= bit
  if fits { page.fitting |= bit }
}
