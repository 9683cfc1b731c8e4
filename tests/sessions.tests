// Runs random sessions on both a Graph and a plain model, and checks the rules in NOTES.md at each
// collection. The model is written from the spec, and uses only the package's public calls.
import egraph { BudgetTooSmall, Class, Graph, Handle, StaleClass, StaleHandle, Step }
import random { Rng }
import ./helpers/operators { Op, new_graph, op }

// The model's classes are labels, which are positions in a session's `names`.
data Entry { label: Int, operator: Op, operands: List<Int> }

type Session {
  graph: Graph<Op>,
  entries: List<Entry> = [],
  names: List<Class> = [],
  held: List<(Handle, Int)> = [],
}

fn Session.labels(self) -> List<Int> { Set.of(@entries.map(entry => entry.label)).keys() }

fn Session.random_label(self, edit rng: Rng) -> Int { @entries[rng.below(@entries.size)].label }

fn Session.add(edit self, operator: Op, operands: [Int]) {
  @entries.push(Entry { label: @names.size, operator, operands })
  @names.push(@graph.add(operator, operands.map(label => @names[label])))
  @close()
}

fn Session.merge(edit self, a: Int, b: Int) {
  expect @graph.merge(@names[a], @names[b]) == (a != b)
  @relabel(a, b)
  @close()
}

fn Session.relabel(edit self, kept: Int, lost: Int) {
  for edit entry in @entries {
    if entry.label == lost { entry.label = kept }
    entry.operands = entry.operands.map(label => if label == lost { kept } else { label })
  }

  @held = @held.map(((handle, label)) => (handle, if label == lost { kept } else { label }))
}

// Merges the classes of equal entries until there are none.
fn Session.close(edit self) {
  for i in 0..@entries.size {
    (a, later) = (copy @entries[i], i + 1)
    twin = @entries[later..].find_where(b => b.operator == a.operator and b.operands == a.operands)
    if twin is some(offset) {
      lost = @entries.remove(later + offset).label
      @relabel(a.label, lost)
      return @close()
    }
  }
}

// A class with no finite formula gets no cost.
fn Session.costs(self) -> Map<Int, Int> {
  var costs = Map<Int, Int>()
  loop {
    before = copy costs
    for entry in @entries {
      if not entry.operands.all(label => costs.has(label)) { continue }
      cost = entry.operator.cost + entry.operands.sum(label => costs[label])
      costs[entry.label] = min(cost, costs.get(entry.label) else cost)
    }

    if costs == before { return costs }
  }
}

fn Session.reachable_entries(self) -> List<Entry> {
  var reached = Set.of(@held.map(((_, label)) => label))
  loop {
    found = @entries.filter(entry => reached.has(entry.label))
    size = reached.size
    for entry in found { reached.extend(entry.operands) }
    if reached.size == size { return found }
  }
}

fn Session.expect_agreement(self) {
  expect @graph.node_count() == @entries.size
  expect Set.of(@graph.classes()) == Set.of(@labels().map(label => @graph.find(@names[label])))
  expect @graph.class_count() == @labels().size and @graph.classes().size == @labels().size
  for entry in @entries {
    class = @graph.find(@names[entry.label])
    operands = entry.operands.map(label => @graph.find(@names[label]))
    expect @graph.lookup(entry.operator, operands) == class
    expect @graph.nodes(class).any(n => n.operator() == entry.operator and n.operands() == operands)
  }

  for (handle, label) in @held { expect @graph.class_of(handle) == @graph.find(@names[label]) }

  (costs, cheapest) = (@costs(), @graph.cheapest())
  for label in @labels() {
    expect @graph.nodes(@names[label]).count() == @entries.count(entry => entry.label == label)
    expect @label_and_cost(cheapest.formula(@names[label])) == (label, costs[label])
  }
}

// Follows a formula through the model. Each step has to be an entry, and to be listed only once.
fn Session.label_and_cost(self, formula: [Step<Op>]) -> (Int, Int) {
  var labels = List<Int>(), costs = List<Int>()
  for at, step in formula {
    operands = step.operands.map(position => labels[position])
    entry = @entries.first_where(e => e.operator == step.operator and e.operands == operands)
      else panic("a step isn't a node of the graph")

    expect not labels.has(entry.label)
    expect at == formula.size - 1 or formula.any(later => later.operands.has(at))
    labels.push(entry.label)
    costs.push(step.operator.cost + step.operands.sum(position => costs[position]))
  }

  (labels[formula.size - 1], costs[formula.size - 1])
}

fn Session.collect(edit self, spare: Int) {
  @expect_agreement()
  before = copy self
  needed = @graph.min_budget()
  expect @graph.collect(needed - 1) fails BudgetTooSmall { budget: needed - 1, needed }

  collection = @graph.collect(needed + spare)
  moved = before.names.map(name => collection.moved(name) catch _ { none })
  for label, name in moved {
    if name is some(new_name) { @names[label] = new_name }
  }

  // The model only ever drops entries, so agreement shows that nothing was invented or merged.
  @entries = before.entries.filter(entry => {
    operands = entry.operands.filter_map(label => moved[label])
    operands.size == entry.operands.size and @graph.lookup(entry.operator, operands) is not none
  })

  @expect_agreement()
  expect collection.nodes_kept == @entries.size and @graph.pool_size() == @entries.size
  expect collection.nodes_removed == before.entries.size - @entries.size
  expect collection.classes_kept == @labels().size
  expect collection.classes_removed == before.labels().size - @labels().size
  for label in before.labels() { expect (moved[label] is not none) == @labels().has(label) }

  expect needed <= @entries.size <= needed + spare
  expect @reachable_entries() == @entries
  if needed + spare >= before.reachable_entries().size {
    expect @entries == before.reachable_entries()
  }

  (old_costs, new_costs) = (before.costs(), @costs())
  (old_cheapest, new_cheapest) = (before.graph.cheapest(), @graph.cheapest())
  for label in @labels() {
    expect new_costs.get(label) == old_costs[label]
    expect new_cheapest.cost(@names[label]) == old_costs[label]
    expect new_cheapest.formula(@names[label]) == old_cheapest.formula(before.names[label])
    expect @graph.find(before.names[label]) fails StaleClass {}
  }
}

test "every rule holds through a session of many collections" (seed: u32) {
  var rng = random.new(seed), session = Session { graph: new_graph() }
  operators = List.filled_by(5, i => op("op {i}", rng.below(4)))
  for _ in 0..120 {
    match if session.entries.is_empty() { 0 } else { rng.below(20) } {
      0..=11 => {
        arity = if session.entries.is_empty() { 0 } else { rng.below(4) }
        operands = List.filled_by(arity, _ => session.random_label(edit rng))
        session.add(operators[rng.below(operators.size)], operands)
      }
      12..=15 => session.merge(session.random_label(edit rng), session.random_label(edit rng))
      16 | 17 => {
        label = session.random_label(edit rng)
        session.held.push((session.graph.hold(session.names[label]), label))
      }
      18 => if not session.held.is_empty() {
        (handle, _) = session.held.remove(rng.below(session.held.size))
        session.graph.release(handle)
        expect session.graph.class_of(handle) fails StaleHandle {}
      }
      else => session.collect(spare: rng.below(12))
    }
  }

  session.collect(spare: 0)
}
