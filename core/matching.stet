// Finds where a pattern fits in a pool, by trying each choice of nodes in turn.
//
// No match is found twice. Live nodes all differ, so the classes of a pattern's variables settle
// which node each of its operators fits, and two choices of nodes can't give the same match.
import ./pool { Pool }

// A pattern is a list of parts, with its root first and each operator ahead of its operands. A
// variable has the position of the part where it first appears.
pub type Part = variable(Size) | operator(Application)

// `operator` is a position in the pattern's own list of operators. The operands are the parts from
// `first_operand` on.
pub data Application { operator: Size, first_operand: Size, arity: Size }

// The live nodes, in order of class and then symbol. Without it, each user of a large class would
// have to read the whole class to find that it lacks some operator.
pub type Index {
  pool: read Pool,
  nodes: List<u32>,

  // Where each class's nodes start, and then where the last one's end.
  starts: List<u32>,
}

// The nodes that are still to be tried for a part, as a range of the index.
type Choice { part: Size, application: Application, next: Size, end: Size }

// The order in which a search tries the classes for a pattern's root. `down_from` starts just below
// its number, and after class 0 goes on from the last, so it still tries each class once.
pub type Order = upward | down_from(Size)

fn Order.class_at(self, step: Size, class_count: Size) -> Size {
  match self {
    :upward => step
    :down_from(start) => (min(start, class_count) - 1 - step).floor_mod(class_count)
  }
}

pub fn Index.of(pool: Pool) -> Index {
  var nodes = List<u32>(), starts = List.filled(pool.class_count() + 1, u32(0))
  for at, node in pool.nodes {
    if not node.is_live() { continue }
    nodes.push(u32(at))
    starts[node.class + 1] += 1
  }

  for class in 0..pool.class_count() { starts[class + 1] += starts[class] }
  nodes.sort_by_int(node => (Int(pool.nodes[node].class) << 32) | Int(pool.nodes[node].symbol))
  Index { pool, nodes, starts }
}

// Calls `visit` for each match, with the class that each part fits. `symbols` has the pool's symbol
// for each of the pattern's operators.
pub fn Index.each_match<E>(
  self,
  parts: [Part],
  symbols: [u32],
  order: Order,
  visit: fn([u32]) fails E,
) {
  var classes = List.filled(parts.size, u32(0)), choices = List<Choice>()
  for step in 0..@pool.class_count() {
    root = order.class_at(step, @pool.class_count())
    if @starts[root] == @starts[root + 1] { continue }  // It was merged into another class.

    classes[0] = u32(root)
    var at = 0
    loop {
      if at == parts.size {
        visit(classes)
      } else {
        match parts[at] {
          :variable(first) => if classes[at] == classes[first] {
            at += 1
            continue
          }
          :operator(application) => {
            (next, end) = @range(classes[at], symbols[application.operator])
            if next < end { choices.push(Choice { part: at, application, next, end }) }
          }
        }
      }

      at = @choose_next(edit choices, edit classes) else break
    }
  }
}

// Returns where the index has the nodes of a class that have this symbol.
fn Index.range(self, class: u32, symbol: u32) -> (Size, Size) {
  start = Int(@starts[class])
  members = @nodes[start..@starts[class + 1]]
  (
    start + members.partition_point(node => @pool.nodes[node].symbol < symbol),
    start + members.partition_point(node => @pool.nodes[node].symbol <= symbol),
  )
}

// Takes the next node of the latest choice that has one left, and gives its operands to their
// parts. Returns the part to go on from, or none if every choice is used up.
fn Index.choose_next(self, edit choices: List<Choice>, edit classes: List<u32>) -> Size? {
  while choices.pop() is some(choice) {
    for at in choice.next..choice.end {
      operands = @pool.operands_of(@nodes[at])
      if operands.size != choice.application.arity { continue }

      for i, class in operands { classes[choice.application.first_operand + i] = class }
      if at + 1 < choice.end { choices.push(Choice { ..choice, next: at + 1 }) }
      return choice.part + 1
    }
  }

  none
}
