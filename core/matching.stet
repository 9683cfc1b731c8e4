// Finds where a pattern fits in a pool, by trying each choice of nodes in turn.
//
// No match is found twice. Live nodes all differ, so the classes of a pattern's variables settle
// which node each of its operators fits, and two choices of nodes can't give the same match.
//
// This file does the backtracking. guide.stet says which nodes are worth trying, with the help of
// sieve.stet and links.stet, and floor.stet says where to resume.
part floor, guide, index, links, sieve

import ./pool { Pool }

// A pattern is a list of parts, with its root first and each operator ahead of its operands. A
// variable has the position of the part where it first appears.
pub type Part = variable(Size) | operator(Application)

// A pattern's operators are numbered from 0, in the order of their parts. The operands are the
// parts from `first_operand` on.
pub data Application { operator_number: Size, first_operand: Size, arity: Size }

// A pattern, and where to look for it. `symbols` has the pool's symbol for each of its operators.
// If there's a horizon, the nodes from that number on are left out.
pub data Query { index: read Index, parts: [Part], symbols: [u32], horizon: u32? = none }

// Goes through all of a query's matches, class by class.
pub type Matches { search: Search, next_root: Size = 0 }

pub fn Query.matches(self) -> Matches { Matches { search: Search.new(self) } }

// Goes on to the next match, and returns false if there are no more.
pub fn Matches.advance(edit self) -> Bool {
  while not @search.advance() {
    root = @search.query.index.first_class_from(@next_root) else return false
    @next_root = root + 1
    @search.start(root)
  }

  true
}

// Returns the class that each part fits in the present match.
pub fn Matches.classes(self) -> [u32] { @search.classes }

fn Query.application(self, part: Size) -> Application {
  :operator(application) = @parts[part] else panic("a variable fits no node")
  application
}

// Returns the nodes of a class that have a part's operator.
fn Query.choice(self, part: Size, class: u32) -> Choice {
  application = @application(part)
  (next, end) = @index.range(class, @symbols[application.operator_number])
  choice = Choice { part, application, next, end }
  horizon = @horizon else return choice
  Choice { ..choice, end: @index.seek(choice, horizon) }
}

// Goes through the matches of one class at a time. They come in order of their lists of nodes, and
// a run's result depends on that order.
pub type Search {
  query: Query,

  // The class that each part fits, and the node that each operator does.
  pub readonly classes: List<u32>,
  pub readonly nodes: List<u32>,

  // The choices that have nodes left to try, with the latest last.
  choices: List<Choice> = [],
  is_at_start: Bool = false,

  floor: Floor = Floor {},
  guide: Guide,
}

pub fn Search.new(query: Query) -> Search { Search.with_allowance(query, Allowance.of(query)) }

fn Search.with_allowance(query: Query, allowance: Allowance) -> Search {
  Search {
    query,
    classes: List.filled(query.parts.size, u32(0)),
    nodes: List.filled(query.symbols.size, u32(0)),
    guide: Guide { allowance },
  }
}

// Begins on a class. Matches whose lists of nodes come before `first_nodes` are left out.
pub fn Search.start(edit self, root: u32, first_nodes: [u32] = []) {
  @classes[0] = root
  @choices.clear()
  @is_at_start = true
  @floor.set(first_nodes)
}

// Goes on to the class's next match, and returns false if it has no more.
pub fn Search.advance(edit self) -> Bool {
  var from = 0
  if not replace(edit @is_at_start, false) { from = @choose_next() else return false }
  loop {
    part = @skip_fitting_variables(from)
    is_match = part == @query.parts.size
    @guide.note_parts(min(part + 1, @query.parts.size) - from, ends_in_match: is_match)
    if is_match { return true }

    // Otherwise it's a variable that doesn't fit, which is a dead end.
    if @query.parts[part] is :operator(application) {
      if @guide.takes_up_sieve(@query) { @start_over(application) } else { @open(part) }
    }

    from = @choose_next() else return false
  }
}

// Returns the first part from this one on that's an operator or a variable that doesn't fit.
fn Search.skip_fitting_variables(self, from: Size) -> Size {
  var part = from
  while @query.parts.get(part) is some(:variable(first)) and @classes[part] == @classes[first] {
    part += 1
  }

  part
}

// The nodes that were chosen before this operator's, without the sieve, may lead nowhere. So
// they're chosen again, from the same ones on.
fn Search.start_over(edit self, reached: Application) {
  @floor.raise_to(@nodes[..reached.operator_number])
  @choices.clear()
  @open(0)
}

// Stacks the nodes that are to be tried for a part.
fn Search.open(edit self, part: Size) {
  whole = @query.choice(part, @classes[part])
  @guide.open(@query, whole, @classes)
  choice = @floor.trimmed(@query.index, whole)
  if choice.next < choice.end { @choices.push(choice) }
}

// Takes the next node of the latest choice that has one left, and gives its operands to their
// parts. Returns the part to go on from, or none if every choice is used up.
fn Search.choose_next(edit self) -> Size? {
  while @choices.pop() is some(choice) {
    at = @guide.next_candidate(@query, choice)
    if at == choice.end { continue }
    if at + 1 < choice.end { @choices.push(Choice { ..choice, next: at + 1 }) }

    Application { operator_number, first_operand, .. } = choice.application
    @nodes[operator_number] = @query.index.nodes[at]
    @floor.note_choice(operator_number, @nodes[operator_number])
    for i, class in @query.index.operands_at(at) { @classes[first_operand + i] = class }
    return choice.part + 1
  }

  none
}
