// These look inside a graph, at memory that no public call measures.
import ./tests/terms { new_graph, op }

test "an optimizer that keeps making new constants doesn't grow" {
  var graph = new_graph()
  _ = graph.hold(graph.add(op("f", 2), [graph.add(op("x", 3))]))
  for round in 0..20 {
    constants = List.filled_by(10, i => graph.add(op("{round}.{i}")))
    graph.release(graph.hold(graph.add(op("sum"), constants)))

    _ = graph.collect(100)
    expect graph.operators.keys() == [op("x", 3), op("f", 2)]
    expect (graph.pool.class_count(), graph.pool.operand_count(), graph.held.size) == (2, 1, 1)
  }
}
