// Finds the nodes of a class that have some operator.
part of matching

// The live nodes, in order of class and then symbol. Without it, each user of a large class would
// have to read the whole class to find that it lacks some operator.
pub type Index {
  pub readonly pool: read Pool,
  nodes: List<u32>,

  // The symbol of each of those, so that finding a range needn't wait for the nodes' own memory.
  symbols: List<u32>,

  // Where each class's nodes start, and then where the last one's end.
  starts: List<u32>,
}

// The nodes that are still to be tried for a part, as a range of the index.
type Choice { part: Size, application: Application, next: Size, end: Size }

fn Choice.size(self) -> Size { @end - @next }

pub fn Index.of(pool: Pool) -> Index {
  claim identical(result.pool, pool)

  var nodes = List<u32>(), starts = List.filled(pool.classes_made() + 1, u32(0))
  for at, node in pool.nodes {
    if not node.is_live() { continue }
    nodes.push(u32(at))
    starts[node.class + 1] += 1
  }

  for class in 0..pool.classes_made() { starts[class + 1] += starts[class] }
  nodes.sort_by_int(node => (Int(pool.nodes[node].class) << 32) | Int(pool.nodes[node].symbol))
  Index { pool, symbols: nodes.map(node => pool.nodes[node].symbol), nodes, starts }
}

// Returns the first class from this number on that hasn't been merged into another.
fn Index.first_class_from(self, start: Size) -> u32? {
  for class in start..@pool.classes_made() {
    if @starts[class] < @starts[class + 1] { return u32(class) }
  }

  none
}

// Returns where the index has the nodes of a class that have this symbol.
fn Index.range(self, class: u32, symbol: u32) -> (Size, Size) {
  start = Int(@starts[class])
  members = @symbols[start..@starts[class + 1]]
  (
    start + members.partition_point(other => other < symbol),
    start + members.partition_point(other => other <= symbol),
  )
}

// Returns where a choice's nodes reach this number. A range has its oldest node first.
fn Index.seek(self, choice: Choice, node: u32) -> Size {
  choice.next + @nodes[choice.next..choice.end].partition_point(other => other < node)
}

fn Index.operands_at(self, position: Size) -> [u32] { @pool.operands_of(@nodes[position]) }
