// How the failures read.
import egraph { Graph }
import ./helpers/notation { holding, rule, term }
import ./helpers/operators { Op, cost_of, new_graph, op }

fn message_of<E: Shown>(call: fn() fails E) -> Text {
  call() catch failure { return "{failure}" }
  panic("the call succeeded")
}

test "a full graph gives its capacity" {
  var graph = Graph<Op>.new(cost_of, 5)
  _ = term(edit graph, "f(a, b, c, d)")
  expect message_of(() => { _ = graph.add(op("e")) })
    == "the graph is full, with a capacity of 5 nodes"
}

test "a handle that's released twice says so" {
  var graph = new_graph()
  handle = holding(edit graph, "a")
  graph.release(handle)
  expect message_of(() => graph.release(handle)) == "the handle has been released"
}

test "a class from before a collection says so" {
  var graph = new_graph()
  class = term(edit graph, "a")
  _ = graph.collect(1000)
  expect message_of(() => { _ = graph.hold(class) })
    == "the class isn't from this graph, or is from before a collection"
}

test "a bad rule says which side is wrong" {
  expect message_of(() => { _ = rule("X", "a") }) == "a rule's left side can't be just a variable"
  expect message_of(() => { _ = rule("f(X)", "g(Y)") })
    == "the rule's right side uses Y, which its left side lacks"
}
