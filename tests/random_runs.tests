// Runs random rules on random graphs, and checks what README.md and NOTES.md say of runs against a
// plain version. That is written from the spec with recursion, and never searches, runs or collects
// by the package.
import egraph {
  Cap, Class, CostOverflow, Full, Graph, Handle, Match, Pattern, Rule, StaleClass, StaleHandle,
  Stop,
}
import random { Rng }
import ./helpers/operators { Op, cost_of, op }
import ./helpers/readings { contents, held_cost, summary }
import ./helpers/right_sides { always_answer }

type Bindings = Map<Text, Class>

// The two sides of a rule, which the package's own Rule doesn't show.
data PlainRule { left: Pattern<Op>, right: Pattern<Op> }

// Returns each way to extend the bindings so that the pattern fits the class.
fn fits(graph: Graph<Op>, pattern: Pattern<Op>, class: Class, bound: Bindings) -> List<Bindings>
    fails StaleClass {
  match pattern {
    :variable(name) => {
      var extended = copy bound
      if extended.get_or_insert(name, class) == class { [extended] } else { [] }
    }
    :apply(operator, operands) => {
      var found = List<Bindings>()
      for node in graph.nodes(class) {
        if node.operator() != operator or node.arity() != operands.size { continue }
        var ways: List<Bindings> = [bound]
        for i, operand in operands {
          ways = ways.flat_map(way => fits(graph, operand, node.operand(i), way))
        }

        found.append(ways)
      }

      found
    }
  }
}

fn plain_search(graph: Graph<Op>, pattern: Pattern<Op>) -> List<Match> {
  graph.classes().flat_map(class => {
    fits(graph, pattern, class, Map()).map(variables => Match { class, variables })
  })
}

fn added(edit graph: Graph<Op>, pattern: Pattern<Op>, bound: Bindings) -> Class
    fails Full | StaleClass {
  match pattern {
    :variable(name) => bound[name]
    :apply(operator, operands) => {
      classes = operands.map(operand => added(edit graph, operand, bound))
      graph.add(operator, classes)
    }
  }
}

// Returns why it stopped, and its rounds. The graph needs room for everything.
fn plain_run(
  edit graph: Graph<Op>,
  plain_rules: [PlainRule],
  limit: Int,
  patience: Int?,
  handles: [Handle],
) -> (Stop, Int) {
  var last_gain = 0
  for round in 1..=limit {
    before = copy graph
    for rule in plain_rules {
      for found in plain_search(before, rule.left) {
        right = added(edit graph, rule.right, found.variables)
        graph.merge(found.class, right)
      }
    }

    if (graph.pool_size(), graph.class_count()) == (before.pool_size(), before.class_count()) {
      return (:saturated, round)
    }

    if handles.any(h => held_cost(graph, h) < held_cost(before, h)) { last_gain = round }
    if patience == round - last_gain { return (:stalled, round) }
  }

  (:limit, limit)
}

// Returns the class in the other graph that has this class's cheapest formula.
fn counterpart(graph: Graph<Op>, class: Class, other: Graph<Op>) -> Class {
  var classes = List<Class>()
  for step in graph.cheapest().formula(class) {
    found = other.lookup(step.operator, step.operands.map(position => classes[position]))
    classes.push(found else panic("the other graph lacks a formula"))
  }

  classes[classes.size - 1]
}

// The other graph has all of this one's formulas, and those that are equal here are equal there.
fn expect_within(graph: Graph<Op>, other: Graph<Op>) {
  counterparts = Map.of(graph.classes(), class => (class, counterpart(graph, class, other)))
  for class, there in counterparts {
    for node in graph.nodes(class) {
      expect other.lookup(node.operator(), node.operands().map(o => counterparts[o])) == there
    }
  }
}

// Every match already has its right side in its class.
fn expect_applied(graph: Graph<Op>, rule: PlainRule) {
  var tried = copy graph
  for found in plain_search(graph, rule.left) {
    expect added(edit tried, rule.right, found.variables) == found.class
  }
}

// A graph, with the same formulas in another that has room for everything.
type Trial {
  graph: Graph<Op>,
  roomy: Graph<Op>,
  classes: List<Class>,
  handles: List<Handle>,
  plain_rules: List<PlainRule>,
}

fn random_pattern(edit rng: Rng, operators: [Op], variables: [Text], depth: Int) -> Pattern<Op> {
  if rng.chance(0.9 - 0.25 * F64(depth)) and rng.choice(variables) is some(name) {
    return :variable(name)
  }

  random_application(edit rng, operators, variables, depth)
}

fn random_application(
  edit rng: Rng,
  operators: [Op],
  variables: [Text],
  depth: Int,
) -> Pattern<Op> {
  arity = if depth == 0 { 0 } else { rng.below(3) }
  operands = List.filled_by(arity, _ => random_pattern(edit rng, operators, variables, depth - 1))
  :apply(operators[rng.below(operators.size)], operands)
}

fn variables_of(pattern: Pattern<Op>) -> List<Text> {
  match pattern {
    :variable(name) => [name]
    :apply(_, operands) => operands.flat_map(operand => variables_of(operand))
  }
}

// Returns the classes that it added, and the handles of those that it held.
fn fill(edit graph: Graph<Op>, operators: [Op], seed: Int) -> (List<Class>, List<Handle>) {
  var rng = random.new(u32(seed)), classes = List<Class>(), handles = List<Handle>()
  for _ in 0..18 {
    arity = if classes.is_empty() { 0 } else { rng.below(3) }
    operands = List.filled_by(arity, _ => classes[rng.below(classes.size)])
    class = graph.add(operators[rng.below(operators.size)], operands)
    classes.push(class)
    if rng.chance(0.1) { graph.merge(class, classes[rng.below(classes.size)]) }
    if rng.chance(0.25) { handles.push(graph.hold(class)) }
  }

  (classes, handles)
}

// The two graphs are built by the same calls, so they have the same classes and handles.
fn Trial.random(edit rng: Rng, spare: Int) -> Trial {
  (operators, seed) = (List.filled_by(3, i => op("op {i}", rng.below(5))), rng.below(1 << 32))
  var roomy = Graph<Op>.new(cost_of)
  (classes, handles) = fill(edit roomy, operators[..2], seed)
  var graph = Graph<Op>.new(cost_of, roomy.pool_size() + spare)
  expect fill(edit graph, operators[..2], seed) == (classes, handles)

  plain_rules = List.filled_by(rng.between(2, 5), _ => {
    left = random_application(edit rng, operators[..2], ["X", "Y"], rng.between(1, 2))
    PlainRule { right: random_pattern(edit rng, operators, variables_of(left), rng.below(3)), left }
  })

  Trial { graph, roomy, classes, handles, plain_rules }
}

// Some of the rules get their right sides from code.
fn PlainRule.as_rule(self, edit rng: Rng, cap: Cap? = none) -> Rule<Op> {
  if rng.chance(0.7) { return Rule.new(@left, @right, cap) }
  Rule.computed(@left, always_answer(_, _, @right), cap)
}

fn Trial.rules(self, edit rng: Rng) -> List<Rule<Op>> {
  @plain_rules.map(rule => rule.as_rule(edit rng))
}

test "with room to spare, searches and runs agree with the plain version" (seed: u32) {
  var rng = random.new(seed), trial = Trial.random(edit rng, spare: 1_000_000)
  (limit, patience) = (rng.below(4), if rng.chance(0.5) { none } else { some(rng.between(1, 2)) })
  run = trial.graph.run(trial.rules(edit rng), 0, limit, patience)
  expected = plain_run(edit trial.roomy, trial.plain_rules, limit, patience, trial.handles)

  expect (run.stop, run.rounds) == expected and run.collections == 0
  expect_within(trial.graph, trial.roomy)
  expect_within(trial.roomy, trial.graph)
  for class in trial.classes { expect run.moved(class) == trial.graph.find(class) }
  for rule in trial.plain_rules {
    (found, plain) = (trial.graph.search(rule.left), plain_search(trial.graph, rule.left))
    expect found.size == plain.size and plain.all(one => found.count(other => other == one) == 1)
  }
}

// What the pattern costs if each of its variables is held, so that no collection can remove it.
fn held_pattern_cost(trial: Trial, pattern: Pattern<Op>, bound: Bindings) -> Int?
    fails CostOverflow | StaleClass | StaleHandle {
  match pattern {
    :variable(name) => {
      handle = try trial.handles.first_where(h => trial.graph.class_of(h) == bound[name])
      held_cost(trial.graph, handle)
    }
    :apply(operator, operands) => {
      var cost = operator.cost
      for operand in operands { cost += try held_pattern_cost(trial, operand, bound) }
      cost
    }
  }
}

test "every rule holds through a run in a small pool" (seed: u32) {
  var rng = random.new(seed), trial = Trial.random(edit rng, spare: rng.below(3))
  before = copy trial
  (rules, budget, limit) = (trial.rules(edit rng), rng.between(7, 14), rng.between(1, 3))
  run = trial.graph.run(rules, budget, limit)
  graph = trial.graph

  // Nothing is made equal but what follows from the rules, and no name goes to another class.
  _ = plain_run(edit trial.roomy, trial.plain_rules, run.rounds, none, [])
  expect_within(graph, trial.roomy)
  for class in trial.classes {
    if run.collections > 0 { expect graph.find(class) fails StaleClass {} }
    if run.moved(class) is some(name) {
      expect graph.find(name) == name
      expect counterpart(graph, name, trial.roomy) == trial.roomy.find(class)
    } else {
      expect run.collections > 0
    }
  }

  for handle in trial.handles {
    expect run.moved(before.graph.class_of(handle)) == graph.class_of(handle)
    expect held_cost(graph, handle) <= held_cost(before.graph, handle)
  }

  for rule in trial.plain_rules {
    if run.stop == :saturated { expect_applied(graph, rule) }

    // Once the first round has ended, each of its matches that couldn't be dropped has had a turn.
    if run.rounds == 1 and run.stop is :refused(_) | :no_room { continue }
    for found in plain_search(before.graph, rule.left) {
      handle = trial.handles.first_where(h => before.graph.class_of(h) == found.class) else continue
      cost = held_pattern_cost(before, rule.right, found.variables) else continue
      expect held_cost(graph, handle) <= cost
    }
  }

  var again = copy before.graph
  _ = again.run(rules, budget, limit)
  expect again.classes() == graph.classes() and again.pool_size() == graph.pool_size()
}

test "each round applies as many waiting matches as the cap allows, and no more" (seed: u32) {
  var rng = random.new(seed), trial = Trial.random(edit rng, spare: 1_000_000)

  // Each match that's applied leaves a mark of its own, which makes no new match.
  (left, cap) = (trial.plain_rules[0].left, rng.between(1, 4))
  mark = Pattern<Op>.apply(op("mark"), variables_of(left).map(name => :variable(name)))
  rules = [PlainRule { left, right: mark }.as_rule(edit rng, cap)]
  total = plain_search(trial.graph, left).size
  for limit in 1..=4 {
    var graph = copy trial.graph
    run = graph.run(rules, 0, limit)
    expect plain_search(graph, mark).size == min(total, cap * limit)
    expect (run.stop == :saturated) == (total <= cap * (limit - 1))
  }
}

test "caps change nothing if no rule has more matches than its own" (seed: u32) {
  var rng = random.new(seed), trial = Trial.random(edit rng, spare: rng.below(3))
  caps = trial.plain_rules.map(rule => max(1, plain_search(trial.graph, rule.left).size))
  rules = List.filled_by(caps.size, i => trial.plain_rules[i].as_rule(edit rng, caps[i]))
  var capped = copy trial.graph
  budget = rng.between(7, 14)
  expect summary(capped.run(rules, budget, 1))
    == summary(trial.graph.run(trial.rules(edit rng), budget, 1))
  expect contents(capped) == contents(trial.graph)
}

test "a capped run is sound and repeatable, and isn't saturated while a match waits" (seed: u32) {
  var rng = random.new(seed), trial = Trial.random(edit rng, spare: each(rng.below(3), 1_000_000))
  var again = copy trial.graph
  rules = trial.plain_rules.map(rule => {
    cap = Cap.of(rng.below(4))
    rule.as_rule(edit rng, cap)
  })

  (budget, limit) = (rng.between(7, 14), rng.between(1, 3))
  run = trial.graph.run(rules, budget, limit)
  _ = plain_run(edit trial.roomy, trial.plain_rules, run.rounds, none, [])
  expect_within(trial.graph, trial.roomy)
  expect summary(again.run(rules, budget, limit)) == summary(run)
  expect contents(again) == contents(trial.graph)
  if run.stop == :saturated {
    for rule in trial.plain_rules { expect_applied(trial.graph, rule) }
  }
}

test "rules that saturate reach the same graph with caps, in more rounds" (seed: u32) {
  var rng = random.new(seed), trial = Trial.random(edit rng, spare: 1_000_000)
  (stop, _) = plain_run(edit trial.roomy, trial.plain_rules, 3, none, [])
  if stop != :saturated { return }

  rules = trial.plain_rules.map(rule => {
    cap = rng.between(1, 3)
    rule.as_rule(edit rng, cap)
  })

  expect trial.graph.run(rules, 0, 1000).stop == :saturated
  expect_within(trial.graph, trial.roomy)
  expect_within(trial.roomy, trial.graph)
}
