// The storage of an e-graph: flat lists of nodes, operands and classes, linked by their numbers.
// Nothing is allocated for a single node or class. An operator is just a number, called a symbol.
//
// A class that hasn't been merged into another is a leader. Between calls, every live node belongs
// to a leader, has only leaders as operands, and differs from every other live node.
part proofs/merging, proofs/pool, proofs/users

import splitmix
import ./lookup { Lookup }

// Ends a linked list, or stands where there's no node or class.
pub const nothing: u32 = 0xffff_ffff

// The most nodes, and the most operands, that a pool can have. Their sum has to fit in a weight.
pub const max_size = (1 << 31) - 1

pub data Node {
  symbol: u32,
  class: u32,  // This is `nothing` once a merge has made the node a duplicate.
  first_operand: u32,
  arity: u32,
  hash: u32,
  next: u32 = nothing,  // The nodes of a class form a doubly linked list.
  previous: u32 = nothing,
}

// Links together the operands that name the same class. It may belong to a node that has died.
type Use { node: u32, next: u32 }

// The weight counts every node and use that the class has had. A merge rewrites the lighter class,
// so each node or use is rewritten at most 32 times, and a leader is at most 32 parents away.
type Class { parent: u32, first_node: u32 = nothing, first_use: u32 = nothing, weight: u32 = 0 }

pub type Pool {
  pub readonly nodes: List<Node> = [],
  operands: List<u32> = [],
  uses: List<Use> = [],  // There's one for each operand, at the same position.
  classes: List<Class> = [],
  lookup: Lookup = Lookup.new(0),
  pub readonly leader_count: Size = 0,

  // These are only for proofs. `leaders` has each class's leader.
  leaders: ProofOnly<List<u32>> = proof_only([]),
  ranks: ProofOnly<Ranks> = proof_only(Ranks { nodes: [], uses: [] }),
}

// The lists and the tables agree with the nodes.
pub spec fn Pool.is_valid(self) -> Bool {
  opaque
  @is_valid_with(no_loser()) and @classes.size <= @nodes.size
}

// This is the number of a live node.
pub spec fn Pool.has_node(self, node: Int) -> Bool {
  0 <= node < @nodes.size and @nodes[node].class != nothing
}

pub spec fn Pool.operand_list(self, node: Int) -> [u32] {
  found = @nodes.get(node) else return []
  end = found.first_operand + found.arity
  if end <= @operands.size { @operands[found.first_operand..end] } else { [] }
}

pub spec fn Pool.has_contents(self, node: Int, symbol: Int, operands: [u32]) -> Bool {
  @has_node(node) and @nodes[node].symbol == symbol and @operand_list(node) == operands
}

pub spec fn Pool.leader_of(self, class: Int) -> u32 { @leaders.get(class) else nothing }

pub spec fn Pool.is_leader(self, class: Int) -> Bool { is_root(@classes, class) }

pub fn Pool.new() -> Pool {
  claim result.is_valid() and result.nodes.size == 0

  Pool {}
}

pub fn Node.is_live(self) -> Bool { @class != nothing }

pub fn Pool.live_count(self) -> Size { @lookup.size }

// Every class has a number below this, including those that have been merged into others. The ones
// that remain are counted by `leader_count`.
pub fn Pool.classes_made(self) -> Size { @classes.size }

// This includes the operands of dead nodes.
pub fn Pool.operand_count(self) -> Size { @operands.size }

pub fn Pool.operands_of(self, node: u32) -> [u32] {
  claim result == @operand_list(node)

  start = Int(@nodes[node].first_operand)
  @operands[start..start + @nodes[node].arity]
}

pub fn Pool.first_node(self, class: u32) -> u32 { @classes[class].first_node }

// Replaces a list of classes with the nodes that use them, each listed once for each such operand.
// Some of the nodes may be dead. The classes' lists are walked side by side, so that their cache
// misses overlap.
pub fn Pool.replace_with_users(self, edit list: List<u32>) {
  proved require @is_valid()
    and list.all_distinct(class => class)
    and every class in list { @is_leader(class) }
  claim every node in 0..@nodes.size {
    list.count_of(u32(node)) == @operand_list(node).count(class => (old list).has(class))
  }

  claim every node in list { node < @nodes.size }

  spec classes = list
  for edit item in list { item = @classes[item].first_use }
  prove list == classes.map(class => use_head(@classes, class, nothing, nothing))
  list.retain(use => use != nothing)

  spec all = @users_of(classes)
  spec var left = all
  proof walk_starts(self, classes)

  var at = 0
  while at < list.size {
    invariant every node in 0..@nodes.size {
      list[..at].count_of(u32(node)) + left.count_of(u32(node)) == all.count_of(u32(node))
    }

    spec before = list
    proof walk_goes_on(self, list[at..], left)
    spec left = left.with_item_at(list[at], nothing)

    if list.get(at + 16) is some(upcoming) { @uses.prefetch(upcoming) }
    use = @uses[list[at]]
    list[at] = use.node
    if use.next != nothing { list.push(use.next) }
    prove list[at + 1..] == @after_step(before[at..])
      and list[..at + 1] == before[..at] + [use.node]
    at += 1
  }

  prove every user in left { user == nothing }
  prove every node in 0..@nodes.size { left.count_of(u32(node)) == 0 }
  prove every node in 0..@nodes.size {
    all.count_of(u32(node)) == @operand_list(node).count(class => classes.has(class))
  } by {
    users_are_counted(self, classes, u32(node))
  }
}

pub fn Pool.leader(self, class: u32) -> u32 {
  proved require has_leaders(@classes, @leaders)
  claim result == @leader_of(class) and @is_leader(result) and class < @classes.size

  var at = class
  while @classes[at].parent != at { at = @classes[at].parent }
  at
}

// Returns the live node with these contents. The operands have to be leaders.
pub fn Pool.find(self, symbol: u32, operands: [u32]) -> u32? {
  proved require @is_valid()
  claim if result is some(node) { @has_contents(node, symbol, operands) }
  claim every node in 0..@nodes.size {
    if @has_contents(node, symbol, operands) { result is some(found) and found == node }
  }

  @find_hashed(hash_of(symbol, operands), symbol, operands)
}

fn Pool.find_hashed(self, hash: u32, symbol: u32, operands: [u32]) -> u32? {
  proved require @lookup.is_valid()
  claim if result is some(node) {
    @lookup.has(hash, node)
      and node < @nodes.size
      and @nodes[node].symbol == symbol
      and @operand_list(node) == operands
  }

  claim if result is none {
    every node: u32 {
      not (@lookup.has(hash, node) and @has_contents(node, symbol, operands))
    }
  }

  @lookup.find(hash, node => @nodes[node].symbol == symbol and @operands_of(node) == operands)
}

// Returns the class of the node with these contents, and adds both if the node is new. It returns
// none if that would take more than `capacity` nodes. The operands have to be leaders.
pub fn Pool.add(edit self, symbol: u32, operands: [u32], capacity: Size = max_size) -> u32? {
  require capacity <= max_size
  proved require @is_valid() and every operand in operands { @is_leader(operand) }
  claim @is_valid() and @classes_made() >= (old self).classes_made()
  claim every node in 0..old @nodes.size {
    if (old self).has_contents(node, symbol, operands) {
      result == (old @nodes)[node].class and identical(self, old self)
    }
  }

  claim if result is none {
    identical(self, old self)
      and (@nodes.size >= capacity or @operand_count() + operands.size > max_size)
  }

  claim if result is some(class) {
    any node in 0..@nodes.size {
      @has_contents(node, symbol, operands) and @nodes[node].class == class
    }
  }

  claim every n, node in @nodes {
    node.symbol == if n < old @nodes.size { (old @nodes)[n].symbol } else { symbol }
  }

  claim @extends(old self) and @nodes.size <= max(old @nodes.size, capacity)
  claim if result is some(class) and (old self).find(symbol, operands) returns none {
    class == (old self).classes_made() and @nodes.size == old @nodes.size + 1
  }

  hash = hash_of(symbol, operands)
  if @find_hashed(hash, symbol, operands) is some(node) { return @nodes[node].class }
  if @nodes.size >= capacity or operands.size > max_size - @operands.size { return none }

  class = @push_class()
  @push_node(class, hash, symbol, operands)
  class
}

// Each of the other pool's nodes and classes is as it was there.
pub spec fn Pool.extends(self, other: Pool) -> Bool {
  @has_contents_of(other)
    and (every n, node in other.nodes { @nodes[n].class == node.class })
    and every class in 0..other.classes_made() { @leader_of(class) == other.leader_of(class) }
}

fn Pool.push_class(edit self) -> u32 {
  proved require @is_valid_with(no_loser()) and @classes.size < max_size
  claim @is_valid_with(no_loser())
  claim result == old @classes.size and @classes == old @classes + [Class { parent: result }]
  claim @leaders == old @leaders + [result] and @leader_count == old @leader_count + 1

  class = u32(@classes.size)
  @leaders = proof_only(@leaders + [class])
  @classes.push(Class { parent: class })
  @leader_count += 1
  class
}

fn Pool.push_node(edit self, class: u32, hash: u32, symbol: u32, operands: [u32]) {
  proved require @is_valid_with(no_loser()) and hash == plain_hash(symbol, operands)
  proved require @nodes.size < max_size and @operands.size + operands.size <= max_size
  proved require @is_leader(class) and every operand in operands { @is_leader(operand) }
  proved require every n in 0..@nodes.size { not @has_contents(n, symbol, operands) }
  claim @is_valid_with(no_loser())
  claim @nodes.size == old @nodes.size + 1 and @operands == old @operands + operands
  claim @has_contents_of(old self) and @has_contents(old @nodes.size, symbol, operands)
  claim @nodes[old @nodes.size].class == class
    and every n, node in old @nodes { @nodes[n].class == node.class }
  claim @classes.size == old @classes.size
    and every c, each_class in @classes { each_class.parent == (old @classes)[c].parent }
  claim @lookup.size == old @lookup.size + 1

  node = u32(@nodes.size)
  first_operand = u32(@operands.size)
  @nodes.push(Node { symbol, class, first_operand, arity: u32(operands.size), hash })
  @ranks = proof_only(Ranks { ..@ranks, nodes: @ranks.nodes + [0] })
  @link(node, class)
  @classes[class].weight += 1
  prove lists_nodes(@nodes, @classes, @ranks.nodes, nothing, nothing)
  @lookup.insert(hash, node)
  @push_uses(node, operands)
  prove has_owners(@nodes, @uses)
  prove has_leaders(@classes, @leaders)
  prove lists_nodes(@nodes, @classes, @ranks.nodes, nothing, nothing)
  prove @lists_live_uses(no_loser())
  prove @has_contents_of(old self) and @operand_list(node) == operands
  prove @has_hashes()
  prove @indexes_all_but(nothing)
}

fn Pool.push_uses(edit self, node: u32, operands: [u32]) {
  proved require lists_uses(@uses, @operands, @classes, @ranks.uses, nothing, nothing)
  proved require @operands.size + operands.size <= max_size
    and @classes.size <= max_size
    and every operand in operands { @is_leader(operand) }
  claim lists_uses(@uses, @operands, @classes, @ranks.uses, nothing, nothing)
  claim @operands == old @operands + operands and @ranks.nodes == old @ranks.nodes
  claim @uses.size == @operands.size and every at, use in @uses {
    use.node == if at < old @uses.size { (old @uses)[at].node } else { node }
  }

  claim @classes.size == old @classes.size and every c, class in @classes {
    class.parent == (old @classes)[c].parent
      and class.first_node == (old @classes)[c].first_node
      and (@is_leader(c) or class.first_use == (old @classes)[c].first_use)
  }

  for operand in operands {
    edit used = @classes[operand]
    @uses.push(Use { node, next: used.first_use })
    used.first_use = u32(@operands.size)
    used.weight += 1
    @operands.push(operand)
    @ranks = proof_only(@ranks.with_new_use(@uses[@uses.size - 1].next))
  }
}

// Merges two classes, and then every pair of classes that this shows to be equal, since f(a) is
// f(b) if a is b. Returns false if the two were already one class.
pub fn Pool.merge(edit self, first: u32, second: u32) -> Bool {
  proved require @is_valid()
  claim @is_valid() and @is_coarser_than(old self) and @has_merged_nodes_of(old self)
  claim @leader_of(first) == @leader_of(second) and @is_closure_of(old self, first, second)
  claim result == ((old self).leader_of(first) != (old self).leader_of(second))

  var pending = List<(u32, u32)>()
  is_new = @merge_pair(first, second, edit pending)
  while pending.pop() is some((a, b)) {
    invariant @means_the_same(pending, old self, [(first, second)])

    _ = @merge_pair(a, b, edit pending)
  }

  proof same_meaning_is_closure(old self, self, first, second)
  is_new
}

// A labeling says which classes are equal, by giving them the same label.
pub spec fn label_of(labels: [u32], class: Int) -> u32 { labels.get(class) else nothing }

pub spec fn labeled(classes: [u32], labels: [u32]) -> [u32] {
  classes.map(class => label_of(labels, class))
}

pub spec fn follows_leaders(leaders: [u32], labels: [u32]) -> Bool {
  labels.size == leaders.size
    and every class, leader in leaders { labels[class] == label_of(labels, leader) }
}

// Nodes that have the same symbol and equal operands are in equal classes.
pub spec fn Pool.is_congruent(self, labels: [u32]) -> Bool {
  opaque
  every n, a in @nodes {
    every m, b in @nodes {
      if @has_node(n)
          and @has_node(m)
          and a.symbol == b.symbol
          and labeled(@operand_list(n), labels) == labeled(@operand_list(m), labels) {
        label_of(labels, a.class) == label_of(labels, b.class)
      }
    }
  }
}

pub spec fn Pool.allows(self, labels: [u32]) -> Bool {
  follows_leaders(@leaders, labels) and @is_congruent(labels)
}

// Its leaders are a labeling that the other pool allows and that joins the two classes. Classes are
// equal here only if they are in every such labeling.
pub spec fn Pool.is_closure_of(self, other: Pool, first: Int, second: Int) -> Bool {
  opaque
  other.allows(@leaders) and @leader_of(first) == @leader_of(second) and every labels: List<u32> {
    if other.allows(labels) and label_of(labels, first) == label_of(labels, second) {
      follows_leaders(@leaders, labels)
    }
  }
}

// Its live nodes are just the other pool's, with each class replaced by its leader here.
pub spec fn Pool.has_merged_nodes_of(self, other: Pool) -> Bool {
  opaque
  (every was in 0..other.nodes.size {
    if other.has_node(was) {
      any node in 0..@nodes.size { @is_merged_node(node, other, was) }
    }
  })
    and every node in 0..@nodes.size {
      if @has_node(node) {
        any was in 0..other.nodes.size { @is_merged_node(node, other, was) }
      }
    }
}

pub spec fn Pool.is_merged_node(self, node: Int, other: Pool, was: Int) -> Bool {
  other.has_node(was)
    and @has_contents(node, other.nodes[was].symbol, labeled(other.operand_list(was), @leaders))
    and @nodes[node].class == @leader_of(other.nodes[was].class)
}

// It has the other pool's classes and symbols, and classes that were equal there still are.
pub spec fn Pool.is_coarser_than(self, other: Pool) -> Bool {
  @classes.size == other.classes.size
    and has_symbols_of(@nodes, other.nodes)
    and every a in 0..@classes.size {
      every b in 0..@classes.size {
        if other.leader_of(a) == other.leader_of(b) { @leader_of(a) == @leader_of(b) }
      }
    }
}

pub spec fn has_symbols_of(nodes: [Node], others: [Node]) -> Bool {
  nodes.size == others.size and every n, node in nodes { node.symbol == others[n].symbol }
}

fn Pool.merge_pair(edit self, first: u32, second: u32, edit pending: List<(u32, u32)>) -> Bool {
  proved require @is_valid()
  claim @is_valid() and @is_coarser_than(old self)
  claim @leader_of(first) == @leader_of(second) and first < @classes.size and second < @classes.size
  claim @means_the_same(pending, old self, old pending + [(first, second)])
  claim result == ((old self).leader_of(first) != (old self).leader_of(second))

  (a, b) = (@leader(first), @leader(second))
  if a == b { return false }

  (winner, loser) = if @classes[a].weight >= @classes[b].weight { (a, b) } else { (b, a) }
  lost = replace(edit @classes[loser], Class { parent: winner })
  @classes[winner].weight += lost.weight
  @leader_count -= 1
  @leaders = proof_only(@leaders.map(leader => if leader == loser { winner } else { leader }))

  prove has_leaders(@classes, @leaders)
  prove lists_nodes(@nodes, @classes, @ranks.nodes, loser, lost.first_node)
  prove lists_uses(@uses, @operands, @classes, @ranks.uses, loser, lost.first_use)
  spec rest = Loser { class: loser, first_node: lost.first_node, first_use: lost.first_use }
  prove @is_valid_with(rest)
  proof union_means_the_pair(old self, self, first, second, winner, loser, pending)

  var node = lost.first_node
  while node != nothing {
    spec before = self
    node = @move_node(node, winner, proof_only(Loser { ..rest, first_node: node }))
    proof renaming_means_the_same(before, self, pending)
  }

  var at = lost.first_use
  while at != nothing {
    // The loser's nodes have all moved, and so have its uses before `at`.
    invariant @is_valid_with(Loser { ..rest, first_node: nothing, first_use: at })

    spec left = Loser { ..rest, first_node: nothing, first_use: at }
    at = @move_use(at, winner, edit pending, proof_only(left))
  }

  prove lists_nodes(@nodes, @classes, @ranks.nodes, nothing, nothing)
  prove lists_uses(@uses, @operands, @classes, @ranks.uses, nothing, nothing)
  prove @lists_live_uses(no_loser())
  true
}

// Moves the first of the loser's nodes to the winner, and returns the next.
fn Pool.move_node(edit self, node: u32, winner: u32, loser: ProofOnly<Loser>) -> u32 {
  proved require @is_valid_with(loser)
    and node == loser.first_node
    and node != nothing
    and @is_leader(winner)
  proved require @leader_of(loser.class) == winner
  claim @is_renaming_of(old self)
  claim @is_valid_with(Loser { ..loser, first_node: result })
  claim @is_leader(winner)
    and @classes.size == old @classes.size
    and has_symbols_of(@nodes, old @nodes)

  next = @nodes[node].next
  @link(node, winner)
  prove has_owners(@nodes, @uses)
  prove has_leaders(@classes, @leaders)
  prove lists_nodes(@nodes, @classes, @ranks.nodes, loser.class, next)
  prove lists_uses(@uses, @operands, @classes, @ranks.uses, loser.class, loser.first_use)
  prove @lists_live_uses(Loser { ..loser, first_node: next })
  prove @has_contents_of(old self)
  prove @has_hashes()
  prove @indexes_all_but(nothing)
  next
}

// Points the first of the loser's uses to the winner, unless its node is dead, and returns the
// next.
fn Pool.move_use(
  edit self,
  at: u32,
  winner: u32,
  edit pending: List<(u32, u32)>,
  loser: ProofOnly<Loser>,
) -> u32 {
  proved require @is_valid_with(loser)
    and at == loser.first_use
    and at != nothing
    and @is_leader(winner)
  proved require loser.first_node == nothing and @leader_of(loser.class) == winner
  claim @means_the_same(pending, old self, old pending)
  claim @is_valid_with(Loser { ..loser, first_use: result })
  claim @is_leader(winner)
    and @classes.size == old @classes.size
    and has_symbols_of(@nodes, old @nodes)

  use = @uses[at]
  spec rest = Loser { ..loser, first_use: use.next }
  if @nodes[use.node].is_live() {
    @uses[at].next = replace(edit @classes[winner].first_use, at)
    @ranks = proof_only(@ranks.with_use_before(at, @uses[at].next))
    @change_operand(use.node, at, winner)
    prove has_leaders(@classes, @leaders)
    prove lists_uses(@uses, @operands, @classes, @ranks.uses, loser.class, use.next)
    prove @lists_live_uses(rest)
    proof renaming_means_the_same(old self, self, pending)
    @reinsert(use.node, edit pending, proof_only(rest))
  }

  use.next
}

// Takes a node out of the lookup table, and points its operand at position `at` to another class.
fn Pool.change_operand(edit self, node: u32, at: u32, class: u32) {
  proved require @has_layout() and @has_hashes() and @indexes_all_but(nothing)
  proved require @has_node(node) and @nodes[node].owns(at)
  claim @has_layout() and @has_hashes() and @indexes_all_but(node)
  claim at < old @operands.size and @operands == (old @operands).with_item_at(at, class)
  claim every n in 0..@nodes.size {
    before = (old self).operand_list(n)
    @operand_list(n)
      == if n == node { before.with_item_at(at - @nodes[n].first_operand, class) } else { before }
  }

  claim @nodes.size == old @nodes.size
    and every n, changed in @nodes { changed == Node { ..(old @nodes)[n], hash: changed.hash } }

  edit changed = @nodes[node]
  @lookup.remove(changed.hash, node)
  position = at - changed.first_operand
  changed.hash = changed.hash -% hash_term(position, @operands[at]) +% hash_term(position, class)
  @operands[at] = class

  prove @operand_list(node) == (old self).operand_list(node).with_item_at(position, class)
  prove every n, other in old @nodes {
    if n != node { not other.owns(at) }
  }

  prove every n in 0..@nodes.size {
    if n != node { @operand_list(n) == (old self).operand_list(n) }
  }

  proof hash_follows_change(@nodes[node].symbol, (old self).operand_list(node), position, class)
}

// Puts a changed node back in the lookup table. If it now has a twin, their classes are equal, and
// the older of the two stands for both.
fn Pool.reinsert(edit self, node: u32, edit pending: List<(u32, u32)>, loser: ProofOnly<Loser>) {
  proved require @is_linked(loser)
    and @indexes_all_but(node)
    and @has_node(node)
    and loser.first_node == nothing
  claim @is_valid_with(loser) and has_symbols_of(@nodes, old @nodes)
  claim @means_the_same(pending, old self, old pending)
  claim @classes.size == old @classes.size
    and every c, class in @classes { class.parent == (old @classes)[c].parent }

  hash = @nodes[node].hash
  twin = @find_hashed(hash, @nodes[node].symbol, @operands_of(node)) else {
    @lookup.insert(hash, node)
    proof renaming_means_the_same(old self, self, pending)
    prove @has_hashes() and @lists_live_uses(loser)
    prove @indexes_all_but(nothing)
    return
  }

  pending.push((@nodes[node].class, @nodes[twin].class))
  @retire(max(node, twin), loser)
  if node < twin {
    @lookup.remove(hash, twin)
    @lookup.insert(hash, node)
  }

  prove has_owners(@nodes, @uses)
  prove has_leaders(@classes, @leaders)
  prove lists_uses(@uses, @operands, @classes, @ranks.uses, loser.class, loser.first_use)
  prove @lists_live_uses(loser)
  proof twin_means_the_pair(old self, self, node, twin, old pending)
  prove @indexes_all_but(nothing)
}

fn Pool.link(edit self, node: u32, class: u32) {
  next = replace(edit @classes[class].first_node, node)
  if next != nothing { @nodes[next].previous = node }
  @nodes[node] = Node { ..@nodes[node], class, next, previous: nothing }
  @ranks = proof_only(@ranks.with_node_before(node, next))
}

fn Pool.retire(edit self, node: u32, loser: ProofOnly<Loser>) {
  proved require lists_nodes(@nodes, @classes, @ranks.nodes, loser.class, nothing)
    and @has_node(node)
    and @nodes.size <= max_size
    and @classes.size <= max_size
  claim lists_nodes(@nodes, @classes, @ranks.nodes, loser.class, nothing)
  claim @nodes.size == old @nodes.size and every n, after in @nodes {
    before = (old @nodes)[n]
    after == Node {
      ..before,
      class: if n == node { nothing } else { before.class },
      next: after.next,
      previous: after.previous,
    }
  }

  claim @classes.size == old @classes.size and every c, after in @classes {
    before = (old @classes)[c]
    after == Class {
      ..before,
      first_node: if before.first_node == nothing { nothing } else { after.first_node },
    }
  }

  Node { class, next, previous, .. } = @nodes[node]
  if next != nothing { @nodes[next].previous = previous }
  if previous == nothing { @classes[class].first_node = next } else { @nodes[previous].next = next }
  @nodes[node].class = nothing
}

pub data Compacted {
  pool: Pool,

  // For each old class, merged or not, its new number or `nothing`.
  new_classes: List<u32>,

  // For each new symbol, its old number.
  old_symbols: List<u32>,

  // For each new class, the leader that it was.
  old_classes: ProofOnly<List<u32>>,
}

// One of these nodes belongs to the class.
pub spec fn Pool.has_member(self, nodes: [Size], class: Int) -> Bool {
  any node in nodes { @has_node(node) and @nodes[node].class == class }
}

// These are live nodes, oldest first, and each of their operands has a node among them.
pub spec fn Pool.is_closed(self, kept: [Size]) -> Bool {
  opaque
  (every j, node in kept {
    every earlier in kept[..j] { earlier < node }
  })
    and every node in kept {
      @has_node(node) and every operand in @operand_list(node) { @has_member(kept, operand) }
    }
}

// The classes of the kept nodes each have a number of their own, and no other class has one.
pub spec fn Pool.is_renumbered(self, kept: [Size], new_classes: [u32], old_classes: [u32]) -> Bool {
  opaque
  new_classes.size == @classes_made()
    and old_classes.size <= kept.size
    and (every node in kept {
      @has_node(node) and (new_classes.get(@nodes[node].class) else nothing) != nothing
    })
    and (every new, class in old_classes {
      @is_leader(class) and new_classes[class] == new and @has_member(kept, class)
    })
    and every class, new in new_classes {
      new_classes.get(@leader_of(class)) == new
        and (new == nothing or old_classes.get(new) == @leader_of(class))
    }
}

pub spec fn renumbered(classes: [u32], new_classes: [u32]) -> [u32] {
  classes.map(class => new_classes.get(class) else nothing)
}

// The new pool's nodes are the kept ones in order, under their new numbers.
pub spec fn Pool.is_copy_of(
  self,
  source: Pool,
  kept: [Size],
  new_classes: [u32],
  old_symbols: [u32],
) -> Bool {
  opaque
  @nodes.size == kept.size and every new, node in kept {
    source.has_node(node)
      and @has_node(new)
      and new_classes.get(source.nodes[node].class) == @nodes[new].class
      and old_symbols.get(@nodes[new].symbol) == source.nodes[node].symbol
      and @operand_list(new) == renumbered(source.operand_list(node), new_classes)
  }
}

// Copies some live nodes into a pool of just the right size, in which every class is a leader. Each
// of their operands has to keep a node too. The nodes stay in order of age, so that ties between
// formulas are broken as before.
pub fn Pool.compacted(self, kept: [Size], symbol_count: Size) -> Compacted {
  proved require @is_valid() and @is_closed(kept)
  claim result.pool.is_valid() and result.pool.live_count() == kept.size
  claim result.pool.nodes.size <= @nodes.size
  claim @is_renumbered(kept, result.new_classes, result.old_classes)
  claim result.pool.is_copy_of(self, kept, result.new_classes, result.old_symbols)
  claim result.pool.has_only_leaders(result.old_classes.size)
  claim result.old_symbols.all_distinct(symbol => symbol)
  claim every new, symbol in result.old_symbols {
    symbol < symbol_count and any node in result.pool.nodes { node.symbol == new }
  }

  Renumbering { new_classes, class_count, operand_count, old_classes } = @renumbering(kept)
  var pool = Pool.with_room(kept.size, operand_count, class_count)
  proof pigeonhole_in_range(kept, node => node, 0, @nodes.size)
  for made in 0..class_count {
    invariant pool.is_valid_with(no_loser()) and pool.has_only_leaders(made)

    _ = pool.push_class()
  }

  // Different leaders get different numbers, so no two nodes become twins, and nothing is merged.
  var new_symbols = List.filled(symbol_count, nothing), old_symbols = List<u32>()
  var operands = List<u32>()
  for done, node in kept {
    invariant pool.nodes.size == done and pool.lookup.size == done and old_symbols.size <= done
    invariant every j in done..kept.size { pool.operands.size <= @nodes[kept[j]].first_operand }
    invariant new_symbols.size == symbol_count and are_inverses(new_symbols, old_symbols)

    Node { symbol, class, .. } = @nodes[node]
    if new_symbols[symbol] == nothing {
      new_symbols[symbol] = u32(old_symbols.size)
      old_symbols.push(symbol)
    }

    new_symbol = new_symbols[symbol]
    operands.clear()
    for at, operand in @operands_of(u32(node)) {
      invariant operands == renumbered(@operand_list(node)[..at], new_classes)

      operands.push(new_classes[operand])
    }

    proof copy_is_new(self, pool, kept, done, new_classes, old_classes, old_symbols, new_symbol)
    pool.push_node(new_classes[class], hash_of(new_symbol, operands), new_symbol, operands)
    proof operands_come_in_order(self, kept, done)
  }

  Compacted { pool, new_classes, old_symbols, old_classes }
}

pub spec fn Pool.has_only_leaders(self, count: Int) -> Bool {
  @classes.size == count
    and @leader_count == count
    and every class in 0..count { @is_leader(class) }
}

type Renumbering {
  new_classes: List<u32>,
  old_classes: ProofOnly<List<u32>>,
  class_count: Size,
  operand_count: Size,
}

// Numbers the classes of the kept nodes, and counts what a pool of them needs room for.
fn Pool.renumbering(self, kept: [Size]) -> Renumbering {
  proved require @is_valid() and @is_closed(kept)
  claim @is_renumbered(kept, result.new_classes, result.old_classes)
  claim result.class_count == result.old_classes.size

  var new_classes = List.filled(@classes.size, nothing), class_count = 0, operand_count = 0
  spec var old_classes: List<u32> = []
  proof pigeonhole_in_range(kept, node => node, 0, @nodes.size)
  for done, node in kept {
    invariant new_classes.size == @classes.size
      and class_count == old_classes.size
      and class_count <= done
    invariant are_inverses(new_classes, old_classes)
    invariant every class in old_classes { @is_leader(class) and @has_member(kept, class) }
    invariant every earlier in kept[..done] { new_classes[@nodes[earlier].class] != nothing }

    operand_count += @nodes[node].arity
    class = @nodes[node].class
    if new_classes[class] == nothing {
      new_classes[class] = u32(class_count)
      class_count += 1
      spec old_classes = old_classes + [class]
    }
  }

  for class in 0..@classes.size { new_classes[class] = new_classes[@leader(u32(class))] }

  Renumbering { new_classes, old_classes: proof_only(old_classes), class_count, operand_count }
}

fn Pool.with_room(nodes: Size, operands: Size, classes: Size) -> Pool {
  claim result.is_valid_with(no_loser()) and result.has_only_leaders(0)
  claim result.nodes.size == 0 and result.operands.size == 0 and result.lookup.size == 0

  var pool = Pool { lookup: Lookup.new(nodes) }
  pool.nodes.reserve(nodes)
  pool.operands.reserve(operands)
  pool.uses.reserve(operands)
  pool.classes.reserve(classes)
  pool
}

// A hash is a sum with a term for each operand, so a merge updates it in constant time, however
// many operands the node has.
fn hash_of(symbol: u32, operands: [u32]) -> u32 {
  claim result == plain_hash(symbol, operands)

  var hash = hash_term(nothing, symbol)
  for position, class in operands { hash = hash +% hash_term(u32(position), class) }
  hash
}

fn hash_term(position: u32, value: u32) -> u32 {
  u32.wrap(splitmix.mix(((u64(position) << 32) | u64(value)) +% splitmix.increment))
}
