// These look inside a graph, at memory that no public call measures.
import sim
import ./tests/terms { Op, new_graph, op }

test "an optimizer that keeps making new constants doesn't grow" {
  var graph = new_graph()
  _ = graph.hold(graph.add(op("f", 2), [graph.add(op("x", 3))]))
  for round in 0..20 {
    constants = List.filled_by(10, i => graph.add(op("{round}.{i}")))
    graph.release(graph.hold(graph.add(op("sum"), constants)))

    _ = graph.collect(100)
    expect graph.operators.keys() == [op("x", 3), op("f", 2)]
    expect (graph.pool.class_count(), graph.pool.operand_count(), graph.held.size) == (2, 1, 1)
  }
}

test "a collection frees the tables that a burst of work had grown" {
  var graph = new_graph()
  constants = List.filled_by(1000, i => graph.add(op("{i}")))
  handles = constants.map(class => graph.hold(class))
  _ = graph.add(op("sum"), constants)
  for handle in handles[1..] { graph.release(handle) }
  _ = graph.collect(1)

  // A copy gets tables of the same sizes, so its bytes show what the graph still takes.
  var copies = List<Graph<Op>>()
  expect sim.bytes_allocated(() => copies.push(copy graph)) < 4000
  expect copies[0].pool_size() == 1 and copies[0].operand_buffer.is_empty()
}
