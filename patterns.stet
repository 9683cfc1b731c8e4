// Patterns, and searching a graph for them.
part of egraph

// A variable stands for any class, and for the same class wherever it's repeated. An operator fits
// a node that has an equal operator and as many operands.
pub type Pattern<Op: Key + Copy + Owned> = variable(Text) | apply(Op, List<Pattern<Op>>)

// The class that a pattern fits, and the class that each of its variables then stands for.
pub data Match { class: Class, variables: Map<Text, Class> }

// Lists each match of a pattern once.
pub fn Graph.search(self, pattern: Pattern<Op>) -> List<Match> {
  template = Template.of(pattern)
  symbols = @symbols_of(template) else return []
  index = Index.of(@pool)
  var matches = Query { index, parts: template.parts, symbols }.matches(), found = List<Match>()
  while matches.advance() { found.push(@match_of(template, matches.classes())) }
  found
}

// A pattern that's laid out flat, so that nothing has to recurse. It keeps operators and not their
// symbols, which a collection changes.
type Template<Op: Key + Copy + Owned> {
  parts: List<Part> = [],
  operators: List<Op> = [],

  // The part where each variable first appears.
  variables: Map<Text, Size> = Map(),
}

fn Template.of(pattern: Pattern<Op>) -> Template<Op> {
  var template = Template<Op> {}, queue: List<read Pattern<Op>> = [pattern]
  while template.parts.size < queue.size {
    at = template.parts.size
    match queue[at] {
      :variable(name) => template.parts.push(:variable(template.variables.get_or_insert(name, at)))
      :apply(operator, operands) => {
        application = Application {
          operator_number: template.operators.size,
          first_operand: queue.size,
          arity: operands.size,
        }

        template.parts.push(:operator(application))
        template.operators.push(operator)
        for operand in operands { queue.push(operand) }
      }
    }
  }

  template
}

// Works out a class for the whole template, from its leaves up. `argument` gives one for the
// variable at each position, and is asked about them all before `apply` gives one for any operator.
// It returns none as soon as either of them does. `blank` only fills the room for those classes.
fn Template.evaluate<Op: Key + Copy + Owned, C: Plain + Copy, E>(
  self,
  blank: C,
  argument: fn(Size) -> C?,
  apply: fn(Op, [C]) -> C? fails E,
) -> C? {
  var classes = List.filled(@parts.size, blank)
  for i in 0..@variables.size { classes[@variables.value_at(i)] = try argument(i) }
  for at, part in reverse @parts {
    classes[at] = match part {
      :variable(first) => classes[first]
      :operator(Application { operator_number, first_operand, arity }) =>
        try apply(@operators[operator_number], classes[first_operand..first_operand + arity])
    }
  }

  classes[0]
}

// Returns none if the graph lacks one of the template's operators, and so has no match for it.
fn Graph.symbols_of(self, template: Template<Op>) -> List<u32>? {
  var symbols = List<u32>()
  for operator in template.operators { symbols.push(u32(try @operators.position(operator))) }
  symbols
}

fn Graph.match_of(self, template: Template<Op>, classes: [u32]) -> Match {
  var variables = Map<Text, Class>()
  for name, at in template.variables { variables[name] = @name(classes[at]) }
  Match { class: @name(classes[0]), variables }
}
