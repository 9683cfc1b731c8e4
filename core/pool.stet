// The storage of an e-graph: flat lists of nodes, operands and classes, linked by their numbers.
// Nothing is allocated for a single node or class. An operator is just a number, called a symbol.
//
// A class that hasn't been merged into another is a leader. Between calls, every live node belongs
// to a leader, has only leaders as operands, and differs from every other live node.
import bitset { BitSet }
import splitmix
import ./lookup { Lookup }

// Ends a linked list, or stands where there's no node or class.
pub const nothing: u32 = 0xffff_ffff

// The most nodes, and the most operands, that a pool can have. Their sum has to fit in a weight.
pub const max_size = (1 << 31) - 1

pub data Node {
  symbol: u32,
  class: u32,  // This is `nothing` once a merge has made the node a duplicate.
  first_operand: u32,
  arity: u32,
  hash: u32,
  next: u32 = nothing,  // The nodes of a class form a doubly linked list.
  previous: u32 = nothing,
}

// Links together the operands that name the same class. It may belong to a node that has died.
type Use { node: u32, next: u32 }

// The weight counts every node and use that the class has had. A merge rewrites the lighter class,
// so each node or use is rewritten at most 32 times, and a leader is at most 32 parents away.
type Class { parent: u32, first_node: u32 = nothing, first_use: u32 = nothing, weight: u32 = 0 }

pub type Pool {
  pub readonly nodes: List<Node> = [],
  operands: List<u32> = [],
  uses: List<Use> = [],  // There's one for each operand, at the same position.
  classes: List<Class> = [],
  lookup: Lookup = Lookup.new(0),
  pub readonly leader_count: Size = 0,
}

pub fn Pool.new() -> Pool { Pool {} }

pub fn Node.is_live(self) -> Bool { @class != nothing }

pub fn Pool.live_count(self) -> Size { @lookup.size }

// These two include what merges have left behind.
pub fn Pool.class_count(self) -> Size { @classes.size }
pub fn Pool.operand_count(self) -> Size { @operands.size }

pub fn Pool.operands_of(self, node: u32) -> [u32] {
  start = Int(@nodes[node].first_operand)
  @operands[start..start + @nodes[node].arity]
}

pub fn Pool.first_node(self, class: u32) -> u32 { @classes[class].first_node }

// Replaces a list of classes with the nodes that use them, each listed once for each such operand.
// Some of the nodes may be dead. The classes' lists are walked side by side, so that their cache
// misses overlap.
pub fn Pool.replace_with_users(self, edit list: List<u32>) {
  for edit item in list { item = @classes[item].first_use }
  list.retain(use => use != nothing)

  var at = 0
  while at < list.size {
    if list.get(at + 16) is some(upcoming) { @uses.prefetch(upcoming) }
    use = @uses[list[at]]
    list[at] = use.node
    if use.next != nothing { list.push(use.next) }
    at += 1
  }
}

pub fn Pool.leader(self, class: u32) -> u32 {
  var at = class
  while @classes[at].parent != at { at = @classes[at].parent }
  at
}

// Returns the live node with these contents. The operands have to be leaders.
pub fn Pool.find(self, symbol: u32, operands: [u32]) -> u32? {
  @find_hashed(hash_of(symbol, operands), symbol, operands)
}

fn Pool.find_hashed(self, hash: u32, symbol: u32, operands: [u32]) -> u32? {
  @lookup.find(hash, node => @nodes[node].symbol == symbol and @operands_of(node) == operands)
}

// Returns the class of the node with these contents, and adds both if the node is new. It returns
// none if that would take more than `capacity` nodes. The operands have to be leaders.
pub fn Pool.add(edit self, symbol: u32, operands: [u32], capacity: Size = max_size) -> u32? {
  require capacity <= max_size

  hash = hash_of(symbol, operands)
  if @find_hashed(hash, symbol, operands) is some(node) { return @nodes[node].class }
  if @nodes.size >= capacity or operands.size > max_size - @operands.size { return none }

  class = @push_class()
  @push_node(class, hash, symbol, operands)
  class
}

fn Pool.push_class(edit self) -> u32 {
  class = u32(@classes.size)
  @classes.push(Class { parent: class })
  @leader_count += 1
  class
}

fn Pool.push_node(edit self, class: u32, hash: u32, symbol: u32, operands: [u32]) {
  node = u32(@nodes.size)
  first_operand = u32(@operands.size)
  @nodes.push(Node { symbol, class, first_operand, arity: u32(operands.size), hash })
  @link(node, class)
  @classes[class].weight += 1
  @lookup.insert(hash, node)

  for operand in operands {
    edit used = @classes[operand]
    @uses.push(Use { node, next: used.first_use })
    used.first_use = u32(@operands.size)
    used.weight += 1
    @operands.push(operand)
  }
}

// Merges two classes, and then every pair of classes that this shows to be equal, since f(a) is
// f(b) if a is b. Returns false if the two were already one class.
pub fn Pool.merge(edit self, first: u32, second: u32) -> Bool {
  var pending = List<(u32, u32)>()
  is_new = @merge_pair(first, second, edit pending)
  while pending.pop() is some((a, b)) { _ = @merge_pair(a, b, edit pending) }
  is_new
}

fn Pool.merge_pair(edit self, first: u32, second: u32, edit pending: List<(u32, u32)>) -> Bool {
  (a, b) = (@leader(first), @leader(second))
  if a == b { return false }

  (winner, loser) = if @classes[a].weight >= @classes[b].weight { (a, b) } else { (b, a) }
  lost = replace(edit @classes[loser], Class { parent: winner })
  @classes[winner].weight += lost.weight
  @leader_count -= 1

  var node = lost.first_node
  while node != nothing {
    next = @nodes[node].next
    @link(node, winner)
    node = next
  }

  var at = lost.first_use
  while at != nothing {
    use = @uses[at]
    if @nodes[use.node].is_live() {
      @uses[at].next = replace(edit @classes[winner].first_use, at)
      @change_operand(use.node, at, winner)
      @reinsert(use.node, edit pending)
    }

    at = use.next
  }

  true
}

// Takes a node out of the lookup table, and points its operand at position `at` to another class.
fn Pool.change_operand(edit self, node: u32, at: u32, class: u32) {
  edit changed = @nodes[node]
  @lookup.remove(changed.hash, node)
  position = at - changed.first_operand
  changed.hash = changed.hash -% hash_term(position, @operands[at]) +% hash_term(position, class)
  @operands[at] = class
}

// Puts a changed node back in the lookup table. If it now has a twin, their classes are equal, and
// the older of the two stands for both.
fn Pool.reinsert(edit self, node: u32, edit pending: List<(u32, u32)>) {
  hash = @nodes[node].hash
  twin = @find_hashed(hash, @nodes[node].symbol, @operands_of(node)) else {
    @lookup.insert(hash, node)
    return
  }

  pending.push((@nodes[node].class, @nodes[twin].class))
  @retire(max(node, twin))
  if node < twin {
    @lookup.remove(hash, twin)
    @lookup.insert(hash, node)
  }
}

fn Pool.link(edit self, node: u32, class: u32) {
  next = replace(edit @classes[class].first_node, node)
  if next != nothing { @nodes[next].previous = node }
  @nodes[node] = Node { ..@nodes[node], class, next, previous: nothing }
}

fn Pool.retire(edit self, node: u32) {
  Node { class, next, previous, .. } = @nodes[node]
  if next != nothing { @nodes[next].previous = previous }
  if previous == nothing { @classes[class].first_node = next } else { @nodes[previous].next = next }
  @nodes[node].class = nothing
}

pub data Compacted {
  pool: Pool,

  // For each old class, merged or not, its new number or `nothing`.
  new_classes: List<u32>,

  // For each new symbol, its old number.
  old_symbols: List<u32>,
}

// Copies some live nodes into a pool of just the right size, in which every class is a leader. Each
// of their operands has to keep a node too. The nodes stay in order of age, so that ties between
// formulas are broken as before.
pub fn Pool.compacted(self, kept: BitSet, symbol_count: Size) -> Compacted {
  var new_classes = List.filled(@classes.size, nothing), class_count = 0, operand_count = 0
  for node in kept.iter() {
    operand_count += @nodes[node].arity
    edit new_class = new_classes[@nodes[node].class]
    if new_class == nothing {
      new_class = u32(class_count)
      class_count += 1
    }
  }

  for class in 0..@classes.size { new_classes[class] = new_classes[@leader(u32(class))] }

  var pool = Pool.with_room(kept.count(), operand_count, class_count)
  for _ in 0..class_count { _ = pool.push_class() }

  // Different leaders get different numbers, so no two nodes become twins, and nothing is merged.
  var new_symbols = List.filled(symbol_count, nothing), old_symbols = List<u32>()
  var operands = List<u32>()
  for node in kept.iter() {
    Node { symbol, class, .. } = @nodes[node]
    edit new_symbol = new_symbols[symbol]
    if new_symbol == nothing {
      new_symbol = u32(old_symbols.size)
      old_symbols.push(symbol)
    }

    operands.clear()
    for operand in @operands_of(u32(node)) { operands.push(new_classes[operand]) }
    pool.push_node(new_classes[class], hash_of(new_symbol, operands), new_symbol, operands)
  }

  Compacted { pool, new_classes, old_symbols }
}

fn Pool.with_room(nodes: Size, operands: Size, classes: Size) -> Pool {
  var pool = Pool { lookup: Lookup.new(nodes) }
  pool.nodes.reserve(nodes)
  pool.operands.reserve(operands)
  pool.uses.reserve(operands)
  pool.classes.reserve(classes)
  pool
}

// A hash is a sum with a term for each operand, so a merge updates it in constant time, however
// many operands the node has.
fn hash_of(symbol: u32, operands: [u32]) -> u32 {
  var hash = hash_term(nothing, symbol)
  for position, class in operands { hash = hash +% hash_term(u32(position), class) }
  hash
}

fn hash_term(position: u32, value: u32) -> u32 {
  u32.wrap(splitmix.mix(((u64(position) << 32) | u64(value)) +% splitmix.increment))
}
