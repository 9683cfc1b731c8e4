import random
import sim
import ./samples { live_nodes, random_contents, random_pool, symbol_count }

// Checks the lists and the lookup table against the nodes themselves.
fn Pool.expect_consistent(self) {
  live = live_nodes(self)
  expect @live_count() == live.size
  for node in live {
    expect @find(@nodes[node].symbol, @operands_of(node)) == node
    expect @leader(@nodes[node].class) == @nodes[node].class
    expect @operands_of(node).all(class => @leader(class) == class)
  }

  var leader_count = 0
  for number in 0..@classes.size {
    class = u32(number)
    if @leader(class) == class { leader_count += 1 }

    var members = List<u32>(), member = @first_node(class)
    while member != nothing {
      expect @nodes[member].previous == (members.last() else nothing)
      members.push(member)
      member = @nodes[member].next
    }

    expect members.sorted() == live.filter(node => @nodes[node].class == class)

    var users = List<u32>(), at = @classes[class].first_use
    while at != nothing {
      if @nodes[@uses[at].node].is_live() { users.push(@uses[at].node) }
      at = @uses[at].next
    }

    expect users.sorted() == live.flat_map(node => {
      List.filled(@operands_of(node).count(operand => operand == class), node)
    })
  }

  expect @leader_count == leader_count
}

// The plain version keeps every formula that was added, with a label that equal ones share.
data Formula { symbol: u32, operands: List<Int>, label: Int }

fn relabel(edit formulas: List<Formula>, first: Int, second: Int) {
  (kept, lost) = (formulas[first].label, formulas[second].label)
  for edit formula in formulas {
    if formula.label == lost { formula.label = kept }
  }
}

fn congruent_pair(formulas: [Formula]) -> (Int, Int)? {
  labels = formulas.map(formula => formula.operands.map(operand => formulas[operand].label))
  for i, a in formulas {
    for j, b in formulas[..i] {
      if a.label != b.label and a.symbol == b.symbol and labels[i] == labels[j] { return (i, j) }
    }
  }

  none
}

test "classes are equal exactly when the merges imply it" (seed: u32) {
  var rng = random.new(seed), pool = Pool.new(), formulas = List<Formula>(), classes = List<u32>()
  for _ in 0..30 {
    if formulas.size > 0 and rng.chance(0.25) {
      (a, b) = (rng.below(formulas.size), rng.below(formulas.size))
      expect pool.merge(classes[a], classes[b]) == (formulas[a].label != formulas[b].label)
      relabel(edit formulas, a, b)
    } else {
      (symbol, operands) = random_contents(pool, edit rng)
      positions = operands.map(class => classes.find(class) else panic("add returned each class"))
      formulas.push(Formula { symbol: symbol % 3, operands: positions, label: formulas.size })
      classes.push(try pool.add(symbol % 3, operands))
    }

    while congruent_pair(formulas) is some((a, b)) { relabel(edit formulas, a, b) }
    for i, a in formulas {
      for j, b in formulas[..i] {
        expect (pool.leader(classes[i]) == pool.leader(classes[j])) == (a.label == b.label)
      }
    }
  }

  pool.expect_consistent()
}

test "a merge spreads up two long chains" {
  var pool = Pool.new()
  (x, y) = (try pool.add(0, []), try pool.add(1, []))
  var left = x, right = y
  for _ in 0..200 {
    (left, right) = (try pool.add(2, [left]), try pool.add(2, [right]))
  }

  expect pool.merge(x, y)
  expect pool.leader(left) == pool.leader(right)
  expect pool.live_count() == 202 and pool.leader_count == 201
  pool.expect_consistent()
}

test "the older of two twins lives, whichever one the merge rewrites" {
  var pool = Pool.new()
  (x, y) = (try pool.add(0, []), try pool.add(1, []))
  _ = pool.add(2, [x, x])
  _ = pool.add(2, [y, y])
  (first, second) = each((x, y), (y, x))
  _ = pool.merge(first, second)
  expect pool.nodes[2].is_live() and not pool.nodes[3].is_live()
}

test "a full pool refuses a new node, and still finds an old one" {
  var pool = Pool.new()
  x = try pool.add(0, [], capacity: 1)
  expect pool.add(1, [x], capacity: 1) is none
  expect pool.add(0, [], capacity: 1) == x
  pool.expect_consistent()
}

test "a compacted pool has just the chosen nodes, under their new numbers" (seed: u32) {
  var rng = random.new(seed)
  before = random_pool(edit rng, 40)
  kept = live_nodes(before).filter(node => {
    node == before.first_node(before.nodes[node].class) or rng.chance(0.5)
  })

  Compacted { pool, new_classes, old_symbols, .. } =
    before.compacted(kept.map(node => Size(node)), symbol_count)

  pool.expect_consistent()
  expect pool.nodes.size == kept.size and pool.classes_made() == before.leader_count
  for new_node, old_node in kept {
    expect old_symbols[pool.nodes[new_node].symbol] == before.nodes[old_node].symbol
    expect pool.nodes[new_node].class == new_classes[before.nodes[old_node].class]
    expect pool.operands_of(u32(new_node)) == before.operands_of(old_node).map(o => new_classes[o])
  }

  for a in 0..before.classes_made() {
    for b in 0..a {
      expect (new_classes[a] == new_classes[b]) == (before.leader(u32(a)) == before.leader(u32(b)))
    }
  }
}

// Random tests are too small to meet a collision, so this one supplies the hash.
test "nodes aren't confused when their hashes collide" {
  var pool = Pool.new()
  (x, y) = (try pool.add(0, []), try pool.add(1, []))
  _ = pool.add(2, [x, y])

  hash = pool.nodes[2].hash
  expect pool.find_hashed(hash, 2, [x, y]) == 2
  expect pool.find_hashed(hash, 3, [x, y]) is none
  expect pool.find_hashed(hash, 2, [y, x]) is none and pool.find_hashed(hash, 2, [x]) is none
}

// The next three guard speed and memory, which a wrong answer would never show.

test "a merge rewrites the class that has had fewer nodes and uses" {
  var pool = Pool.new()
  (light, heavy) = (try pool.add(0, []), try pool.add(1, []))
  if each(true, false) {
    _ = pool.add(2, [heavy])
  } else {
    _ = pool.merge(heavy, try pool.add(2, []))
  }

  leader = pool.leader(heavy)
  (first, second) = each((light, heavy), (heavy, light))
  _ = pool.merge(first, second)
  expect pool.leader(light) == leader
}

test "nodes that differ only in the order of their operands have different hashes" {
  hashes = List.filled_by(100, i => hash_of(0, [u32(i / 10), u32(i % 10)]))
  expect Set.of(hashes).size == 100
}

test "a compacted pool has no room for the nodes that were left behind" {
  var pool = Pool.new(), class = try pool.add(0, [])
  for _ in 1..5000 { class = try pool.add(1, [class]) }

  // Only the table of new class numbers is as long as the old pool. A kept node takes 72 bytes,
  // with its operand, its class and two slots of the lookup table.
  kept = List.filled_by(each(16, 1024), node => Size(node))
  bytes = sim.bytes_allocated(() => { _ = pool.compacted(kept, 2) })
  expect bytes < 4 * 5000 + 72 * kept.size + 800
}
