// Builds classes of some common shapes, with any type of operator. It isn't a .tests file because
// the scripts in test/ use it too.
import egraph { Class, Graph }

// Makes the classes all one, and returns it.
pub fn merged<Op: Key + Copy + Owned>(edit graph: Graph<Op>, classes: [Class]) -> Class {
  for class in classes { graph.merge(classes[0], class) }
  classes[0]
}

// Adds f(f(…f(start))), which has `length` new nodes.
pub fn chain<Op: Key + Copy + Owned>(
  edit graph: Graph<Op>,
  operator: Op,
  start: Class,
  length: Int,
) -> Class {
  var end = start
  for _ in 0..length { end = graph.add(operator, [end]) }
  end
}

// Adds start + start, and the same of that, and so on. Each node doubles the size of the formula.
pub fn doubled<Op: Key + Copy + Owned>(
  edit graph: Graph<Op>,
  operator: Op,
  start: Class,
  times: Int,
) -> Class {
  var top = start
  for _ in 0..times { top = graph.add(operator, [top, top]) }
  top
}

// Adds ((a + b) + c) + …, for any number of operands.
pub fn nested<Op: Key + Copy + Owned>(
  edit graph: Graph<Op>,
  operator: Op,
  operands: [Class],
) -> Class {
  var whole = operands[0]
  for operand in operands[1..] { whole = graph.add(operator, [whole, operand]) }
  whole
}
