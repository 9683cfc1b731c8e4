// Finds where a pattern fits in a pool, by trying each choice of nodes in turn.
//
// No match is found twice. Live nodes all differ, so the classes of a pattern's variables settle
// which node each of its operators fits, and two choices of nodes can't give the same match.
part floor, index, links, sieve

import ./pool { Pool }

// A search first tries its choices blindly, which is quickest while most of them lead somewhere.
// Each match, and each node for the root, earns it this many steps for each part of the pattern.
// Once it has spent more than that, it goes on with a sieve, and lists the same matches in the same
// order.
const steps_per_part = 8

// A pattern is a list of parts, with its root first and each operator ahead of its operands. A
// variable has the position of the part where it first appears.
pub type Part = variable(Size) | operator(Application)

// A pattern's operators are numbered from 0, in the order of their parts. The operands are the
// parts from `first_operand` on.
pub data Application { operator_number: Size, first_operand: Size, arity: Size }

// A pattern, and where to look for it. `symbols` has the pool's symbol for each of its operators.
// If there's a horizon, the nodes from that number on are left out.
pub data Query { index: read Index, parts: [Part], symbols: [u32], horizon: u32? = none }

// Goes through all of a query's matches, class by class.
pub type Matches { search: Search, next_root: Size = 0 }

pub fn Query.matches(self) -> Matches { Matches { search: Search.new(self) } }

// Goes on to the next match, and returns false if there are no more.
pub fn Matches.advance(edit self) -> Bool {
  while not @search.advance() {
    root = @search.query.index.first_class_from(@next_root) else return false
    @next_root = root + 1
    @search.start(root)
  }

  true
}

// Returns the class that each part fits in the present match.
pub fn Matches.classes(self) -> [u32] { @search.classes }

fn Query.application(self, part: Size) -> Application {
  :operator(application) = @parts[part] else panic("a variable fits no node")
  application
}

// Returns the nodes of a class that have a part's operator.
fn Query.choice(self, part: Size, class: u32) -> Choice {
  application = @application(part)
  (next, end) = @index.range(class, @symbols[application.operator_number])
  choice = Choice { part, application, next, end }
  horizon = @horizon else return choice
  Choice { ..choice, end: @index.seek(choice, horizon) }
}

// Goes through the matches of one class at a time. They come in order of their lists of nodes, and
// a run's result depends on that order.
pub type Search {
  query: Query,

  // The class that each part fits, and the node that each operator does.
  pub readonly classes: List<u32>,
  pub readonly nodes: List<u32>,

  choices: List<Choice> = [],
  is_at_start: Bool = false,
  floor: Floor = Floor {},

  steps_left: Int,
  sieve: Sieve? = none,
}

pub fn Search.new(query: Query) -> Search {
  Search {
    query,
    classes: List.filled(query.parts.size, u32(0)),
    nodes: List.filled(query.symbols.size, u32(0)),
    steps_left: query.most_steps(),
  }
}

// A search can save up for a few passes over the graph, and no more.
fn Query.most_steps(self) -> Int { steps_per_part * (@index.nodes.size + @parts.size) }

fn Search.earn_steps(edit self) {
  @steps_left = min(@steps_left + steps_per_part * @query.parts.size, @query.most_steps())
}

// Begins on a class. Matches whose lists of nodes come before `first_nodes` are left out.
pub fn Search.start(edit self, root: u32, first_nodes: [u32] = []) {
  @classes[0] = root
  @choices.clear()
  @is_at_start = true
  @floor.set(first_nodes)
}

// Goes on to the class's next match, and returns false if it has no more.
pub fn Search.advance(edit self) -> Bool {
  var at = 0
  if not replace(edit @is_at_start, false) { at = @choose_next() else return false }
  while at < @query.parts.size {
    @steps_left -= 1
    match @query.parts[at] {
      :variable(first) => if @classes[at] == @classes[first] {
        at += 1
        continue
      }
      :operator(application) => if @steps_left < 0 and @sieve is none {
        @restart_with_sieve(application.operator_number)
      } else {
        @open(at)
      }
    }

    at = @choose_next() else return false
  }

  @earn_steps()
  true
}

// The nodes that were chosen blindly may lead nowhere, so they're chosen again.
fn Search.restart_with_sieve(edit self, chosen_count: Size) {
  @sieve = Sieve { links: Links.of(@query) }
  @floor.raise_to(@nodes[..chosen_count])
  @choices.clear()
  @open(0)
}

// Stacks the nodes that are to be tried for a part.
fn Search.open(edit self, part: Size) {
  whole = @query.choice(part, @classes[part])
  if edit @sieve is some(sieve) { sieve.links.narrow(@query, whole, @classes) }
  choice = @floor.trimmed(@query.index, whole)
  if choice.next < choice.end { @choices.push(choice) }
}

// Takes the next node of the latest choice that has one left, and gives its operands to their
// parts. Returns the part to go on from, or none if every choice is used up.
fn Search.choose_next(edit self) -> Size? {
  while @choices.pop() is some(choice) {
    at = @next_candidate(choice)
    if at == choice.end { continue }
    if at + 1 < choice.end { @choices.push(Choice { ..choice, next: at + 1 }) }

    Application { operator_number, first_operand, arity } = choice.application
    @nodes[operator_number] = @query.index.nodes[at]
    @floor.note_choice(operator_number, @nodes[operator_number])
    for i, class in @query.index.operands_at(at) { @classes[first_operand + i] = class }
    @steps_left -= arity
    if choice.part == 0 { @earn_steps() }
    return choice.part + 1
  }

  none
}

// Returns where a choice has its next node that's worth trying, or else its end.
fn Search.next_candidate(edit self, choice: Choice) -> Size {
  if edit @sieve is some(sieve) { return sieve.next_candidate(@query, choice) }
  for at in choice.next..choice.end {
    if @query.index.operands_at(at).size == choice.application.arity { return at }
    @steps_left -= 1
  }

  choice.end
}
