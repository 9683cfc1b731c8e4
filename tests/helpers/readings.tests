// What the tests read from a graph or a run, in forms that are easy to compare.
import egraph { Class, Cost, Graph, Handle, Run, Stop }
import ./operators { Op }

// Returns the names of the operators in a class, sorted.
pub fn names_in(graph: Graph<Op>, class: Class) -> List<Text> {
  graph.nodes(class).map(node => copy node.operator().name).sorted()
}

// Lists every node with its class, so that two graphs can be compared exactly.
pub fn contents(graph: Graph<Op>) -> List<(Class, Op, List<Class>)> {
  graph.classes().flat_map(
    class => graph.nodes(class).map(node => (class, copy node.operator(), node.operands()))
  )
}

pub fn held_cost(graph: Graph<Op>, handle: Handle) -> Cost {
  graph.cheapest().cost(graph.class_of(handle))
}

// Returns why a run stopped, its rounds and its collections.
pub fn summary(run: Run) -> (Stop, Int, Int) { (run.stop, run.rounds, run.collections) }
