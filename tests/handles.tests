import egraph { StaleHandle }
import ./helpers/operators { new_graph, op }

test "handles follow their classes through a merge" {
  var graph = new_graph()
  (x, y) = (graph.add(op("x")), graph.add(op("y")))
  (first, second) = (graph.hold(x), graph.hold(y))
  expect graph.class_of(first) == x and graph.class_of(second) == y

  graph.merge(x, y)
  expect graph.class_of(first) == graph.class_of(second)
}

test "a released handle stays stale, and other handles to its class are left alone" {
  var graph = new_graph()
  x = graph.add(op("x"))
  (released, kept) = (graph.hold(x), graph.hold(x))
  graph.release(released)
  _ = graph.hold(graph.add(op("y")))

  expect graph.class_of(released) fails StaleHandle {}
  expect graph.release(released) fails StaleHandle {}
  expect graph.class_of(kept) == x
}
