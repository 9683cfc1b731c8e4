import random { Rng }
import ./samples { live_nodes, random_leader, random_pool, symbol_count }

// Returns a pattern whose variables are often repeated.
fn random_parts(edit rng: Rng, max_operators: Int = 3, min_arity: Int = 0) -> List<Part> {
  var parts = List<Part>(), variables = List<Size>(), size = 1, operators = 0
  while parts.size < size {
    if operators < max_operators and rng.chance(0.6) {
      arity = rng.between(min_arity, 2)
      parts.push(:operator(Application { operator: operators, first_operand: size, arity }))
      size += arity
      operators += 1
    } else if rng.chance(0.5) and rng.choice(variables) is some(first) {
      parts.push(:variable(first))
    } else {
      variables.push(parts.size)
      parts.push(:variable(parts.size))
    }
  }

  parts
}

// The plain version extends every partial match by one part at a time, and reads the whole pool for
// each. So it lists a class's matches in order of their nodes.
fn plain_matches(pool: Pool, parts: [Part], symbols: [u32]) -> List<List<u32>> {
  roots = Set.of(live_nodes(pool).map(node => pool.nodes[node].class)).keys()
  var found: List<List<u32>> = roots.map(root => copy [root][..])
  for at, part in parts {
    found = match part {
      :variable(first) => found.filter(classes => classes[at] == classes[first])
      :operator(application) => found.flat_map(classes => {
        fitting = live_nodes(pool).filter(node => {
          pool.nodes[node].class == classes[at]
            and pool.nodes[node].symbol == symbols[application.operator]
            and pool.nodes[node].arity == application.arity
        })

        fitting.map(node => classes + pool.operands_of(node))
      })
    }
  }

  found
}

test "a search finds just the matches that the plain version does, once each" (seed: u32) {
  var rng = random.new(seed)
  pool = random_pool(edit rng, 80)
  index = Index.of(pool)
  for _ in 0..20 {
    parts = random_parts(edit rng)
    symbols = List.filled_by(3, _ => u32(rng.below(symbol_count)))
    var found = List<List<u32>>()
    Query { index, parts, symbols }.each_match(classes => found.push(classes))
    expect found.sorted() == plain_matches(pool, parts, symbols).sorted()
    expect Set.of(found).size == found.size
  }
}

fn random_symbol(edit rng: Rng) -> u32 {
  if rng.chance(0.85) { 0 } else { 1 }
}

// Returns a pool of two symbols and a few classes, each with many nodes.
fn crowded_pool(edit rng: Rng) -> Pool {
  var pool = Pool.new()
  class_count = rng.between(1, 8)
  for leaf in 0..class_count { _ = pool.add(u32(2 + leaf), []) }
  for _ in 0..rng.below(80) {
    operands = List.filled_by(rng.between(1, 2), _ => random_leader(pool, edit rng))
    symbol = random_symbol(edit rng)
    if pool.find(symbol, operands) is not none { continue }

    owner = u32(rng.below(rng.between(1, class_count)))
    class = pool.add(symbol, operands) else panic("there's room")
    if rng.chance(0.9) { _ = pool.merge(owner, class) }
  }

  pool
}

test "the matches and their order don't depend on when a search takes up its sieve" (seed: u32) {
  var rng = random.new(seed)
  pool = crowded_pool(edit rng)
  index = Index.of(pool)
  for _ in 0..10 {
    min_arity = rng.below(3)
    parts = random_parts(edit rng, 4, min_arity)
    symbols = List.filled_by(4, _ => random_symbol(edit rng))
    plain = plain_matches(pool, parts, symbols)
    var search = Search.new(Query { index, parts, symbols })
    for root in Set.of(live_nodes(pool).map(node => pool.nodes[node].class)) {
      if rng.chance(0.5) { search.sieve = none }
      search.start(root)
      var found = List<List<u32>>()
      while search.advance() {
        found.push(search.classes)
        if rng.chance(0.1) { search.steps_left = -1000 }
      }

      expect found == plain.filter(classes => classes[0] == root)
      if rng.chance(0.3) { search.steps_left = -1000 }
    }
  }
}

test "two parts that look far into one class each find a node of their own" {
  // Class 0 has symbol 0 over each of 40 leaves, and the root has that class twice.
  var pool = Pool.new()
  for symbol in 0..40 { _ = pool.add(u32(2 + symbol), []) }
  for leaf in 0..40 { _ = pool.merge(0, try pool.add(0, [u32(leaf)])) }
  root = try pool.add(1, [pool.leader(0), pool.leader(0)])

  var parts = List<Part>(), first_operand = 1
  for operator, arity in [2, 1, 1, 0, 0] {
    parts.push(:operator(Application { operator, first_operand, arity }))
    first_operand += arity
  }

  (index, symbols) = (Index.of(pool), [u32(1), 0, 0, 2 + 30, 2 + 20])
  var search = Search.new(Query { index, parts, symbols })
  search.steps_left = -1000
  search.start(root)
  expect search.advance() and search.classes[3..] == [30, 20]
  expect not search.advance()
}
