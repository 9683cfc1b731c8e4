// These look inside a graph, at memory that no public call measures.
import sim
import ./tests/helpers/notation { rule }
import ./tests/helpers/operators { Op, new_graph, op }
import ./tests/helpers/shapes { doubled }

test "an optimizer that keeps making new constants doesn't grow" {
  var graph = new_graph()
  _ = graph.hold(graph.add(op("f", 2), [graph.add(op("x", 3))]))
  for round in 0..20 {
    constants = List.filled_by(10, i => graph.add(op("{round}.{i}")))
    graph.release(graph.hold(graph.add(op("sum"), constants)))

    _ = graph.collect(100)
    expect graph.operators.keys() == [op("x", 3), op("f", 2)]
    expect (graph.pool.classes_made(), graph.pool.operand_count(), graph.held.size) == (2, 1, 1)
  }
}

test "a collection frees the tables that a burst of work had grown" {
  var graph = new_graph()
  constants = List.filled_by(1000, i => graph.add(op("{i}")))
  handles = constants.map(class => graph.hold(class))
  _ = graph.add(op("sum"), constants)
  for handle in handles[1..] { graph.release(handle) }
  _ = graph.collect(1)

  // A copy gets tables of the same sizes, so its bytes show what the graph still takes.
  var copies = List<Graph<Op>>()
  expect sim.bytes_allocated(() => copies.push(copy graph)) < 4000
  expect copies[0].pool_size() == 1 and copies[0].operand_buffer.is_empty()
}

// Counts what it takes to collect a formula with 62 levels and a runner-up, at this cost each.
fn bytes_to_collect(cost: Cost) -> Int {
  var graph = new_graph()
  top = doubled(edit graph, op("+", cost), graph.add(op("x", cost)), 61)
  graph.merge(graph.add(op("f", cost), [top]), graph.add(op("g", cost), [top, top]))
  _ = graph.hold(graph.add(op("f", cost), [top]))
  sim.bytes_allocated(() => { _ = graph.collect(100) })
}

test "costs take no more memory as they grow, until they don't fit in an Int" {
  expect bytes_to_collect(1) == bytes_to_collect(0)  // The runner-up costs the largest Int.
  expect bytes_to_collect(1000) > bytes_to_collect(0)
}

// Counts what it takes to watch 62 held results through a round, with operators of this cost.
fn bytes_to_watch(cost: Cost) -> Int {
  var graph = new_graph()
  _ = doubled(edit graph, op("+", cost), graph.add(op("x", cost)), 61)
  for class in graph.classes() { _ = graph.hold(class) }
  _ = graph.add(op("f"))
  rules = [rule("f", "g")]
  sim.bytes_allocated(() => { _ = graph.run(rules, 100, 5, patience: 1) })
}

test "a run's patience takes no more memory as costs grow, until they don't fit in an Int" {
  expect bytes_to_watch(1) == bytes_to_watch(0)
  expect bytes_to_watch(1000) > bytes_to_watch(0)
}
