import random { Rng }
import ./matching { Index }
import ./pool { Compacted }
import ./samples { all_matches, live_nodes, random_leader, random_parts }

// Adds a few nodes, each to an old class or a new one, and may merge two classes. There's one
// symbol.
fn grow(edit pool: Pool, edit rng: Rng) {
  for _ in 0..rng.below(4) {
    operands = List.filled_by(rng.between(1, 2), _ => random_leader(pool, edit rng))
    if pool.find(0, operands) is not none { continue }

    class = pool.add(0, operands) else panic("there's room")
    owner = random_leader(pool, edit rng)
    if rng.chance(0.6) { _ = pool.merge(owner, class) }
  }

  if rng.chance(0.1) {
    (a, b) = (random_leader(pool, edit rng), random_leader(pool, edit rng))
    _ = pool.merge(a, b)
  }
}

// Picks most of the old nodes and few of the new, with a node for each of their operands.
fn random_survivors(pool: Pool, edit rng: Rng) -> List<Size> {
  var kept = List<u32>(), classes = Set<u32>()
  for at, node in live_nodes(pool) {
    if at == 0 or rng.chance(if at < 10 { 0.99 } else { 0.2 }) { kept.push(node) }
  }

  for node in kept { classes.add(pool.nodes[node].class) }

  var traced = 0
  while traced < kept.size {
    for class in pool.operands_of(kept[traced]) {
      if classes.add(class) { kept.push(pool.first_node(class)) }
    }

    traced += 1
  }

  kept.sorted().map(node => Int(node))
}

test "a rule takes each match that stays, even if none is ever done" (seed: u32) {
  var rng = random.new(seed), pool = Pool.new(), turns = Turns.new(1)
  _ = pool.add(0, [])
  for _ in 0..6 { grow(edit pool, edit rng) }

  parts = random_parts(edit rng, 2, 1)
  if parts[0] is :variable(_) { return }

  symbols = List.filled(parts.count(part => part is :operator(_)), u32(0))
  var waiting = all_matches(pool, parts, symbols)
  cap = rng.between(1, 3)
  for _ in 0..1000 {
    index = Index.of(pool)
    var taken = List<List<u32>>()
    turns.offer(0, Query { index, parts, symbols }, classes => {
      if taken.size == cap { return :no_room }
      taken.push(classes)
      :taken
    })

    matches = all_matches(pool, parts, symbols)
    expect Set.of(taken).size == min(cap, matches.size) and taken.all(one => matches.has(one))
    waiting.retain(one => not taken.has(one))
    if waiting.is_empty() { break }

    grow(edit pool, edit rng)
    var names = List.filled_by(pool.classes_made(), class => pool.leader(u32(class)))
    if pool.nodes.size > 20 {
      kept = random_survivors(pool, edit rng)
      Compacted { pool: thinned, new_classes, .. } = pool.compacted(kept, 1)
      turns.follow(new_classes, kept)
      (pool, names) = (thinned, new_classes)
    }

    staying = all_matches(pool, parts, symbols)
    waiting = waiting.map(one => one.map(class => names[class])).filter(one => staying.has(one))
  }

  expect waiting.is_empty()
}

test "a collection leaves a sweep the same matches to go through, if they survive" (seed: u32) {
  var rng = random.new(seed)
  var kept = List<Size>()
  for node in 0..8 {
    if rng.chance(0.6) { kept.push(node) }
  }

  first_nodes = List.filled_by(rng.between(1, 2), _ => u32(rng.below(8)))
  before = Sweep { first_nodes, horizon: u32(rng.between(0, 8)) }
  var after = copy before
  after.follow(kept)
  for new_a, a in kept {
    for new_b, b in kept {
      expect after.covers([u32(new_a), u32(new_b)]) == before.covers([u32(a), u32(b)])
    }
  }
}
