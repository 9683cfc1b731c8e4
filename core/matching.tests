import random
import ./samples {
  all_matches, crowded_pool, live_nodes, random_parts, random_pool, random_symbol, symbol_count,
}

// The plain version extends every partial match by one part at a time, and reads the whole pool for
// each. So it lists a class's matches in order of their nodes.
fn plain_matches(pool: Pool, parts: [Part], symbols: [u32]) -> List<List<u32>> {
  roots = Set.of(live_nodes(pool).map(node => pool.nodes[node].class)).keys()
  var found: List<List<u32>> = roots.map(root => copy [root][..])
  for at, part in parts {
    found = match part {
      :variable(first) => found.filter(classes => classes[at] == classes[first])
      :operator(application) => found.flat_map(classes => {
        fitting = live_nodes(pool).filter(node => {
          pool.nodes[node].class == classes[at]
            and pool.nodes[node].symbol == symbols[application.operator_number]
            and pool.nodes[node].arity == application.arity
        })

        fitting.map(node => classes + pool.operands_of(node))
      })
    }
  }

  found
}

// Returns a search that takes up its sieve after this many steps, whatever it finds.
fn sieving_after(query: Query, steps: Int) -> Search {
  Search.with_allowance(query, Allowance { left: steps, most: steps, reward: 0 })
}

test "a search finds just the matches that the plain version does, once each" (seed: u32) {
  var rng = random.new(seed)
  pool = random_pool(edit rng, 80)
  for _ in 0..20 {
    parts = random_parts(edit rng)
    symbols = List.filled_by(3, _ => u32(rng.below(symbol_count)))
    found = all_matches(pool, parts, symbols)
    expect found.sorted() == plain_matches(pool, parts, symbols).sorted()
    expect Set.of(found).size == found.size
  }
}

test "the matches and their order don't depend on when a search takes up its sieve" (seed: u32) {
  var rng = random.new(seed)
  pool = crowded_pool(edit rng)
  index = Index.of(pool)
  for _ in 0..10 {
    min_arity = rng.below(3)
    parts = random_parts(edit rng, 4, min_arity)
    symbols = List.filled_by(4, _ => random_symbol(edit rng))
    plain = plain_matches(pool, parts, symbols)
    query = Query { index, parts, symbols }
    var search = Search.new(query)
    for root in Set.of(live_nodes(pool).map(node => pool.nodes[node].class)) {
      // A search may be new or have been through other classes, and may have its usual allowance.
      match rng.below(6) {
        0..=2 => search = sieving_after(query, rng.below(1 << rng.below(10)))
        3 => search = Search.new(query)
        else => {}
      }

      search.start(root)
      var found = List<List<u32>>()
      while search.advance() { found.push(search.classes) }
      expect found == plain.filter(classes => classes[0] == root)
    }
  }
}

test "two parts that look far into one class each find a node of their own" {
  // Class 0 has symbol 0 over each of 40 leaves, and the root has that class twice.
  var pool = Pool.new()
  for symbol in 0..40 { _ = pool.add(u32(2 + symbol), []) }
  for leaf in 0..40 { _ = pool.merge(0, try pool.add(0, [u32(leaf)])) }
  root = try pool.add(1, [pool.leader(0), pool.leader(0)])

  var parts = List<Part>(), first_operand = 1
  for operator_number, arity in [2, 1, 1, 0, 0] {
    parts.push(:operator(Application { operator_number, first_operand, arity }))
    first_operand += arity
  }

  (index, symbols) = (Index.of(pool), [u32(1), 0, 0, 2 + 30, 2 + 20])
  var search = sieving_after(Query { index, parts, symbols }, 0)
  search.start(root)
  expect search.advance() and search.classes[3..] == [30, 20]
  expect not search.advance()
}

test "a search lists just the matches between its first nodes and its horizon" (seed: u32) {
  var rng = random.new(seed)
  pool = crowded_pool(edit rng)
  index = Index.of(pool)
  for _ in 0..10 {
    parts = random_parts(edit rng, 3, 1)
    symbols =
      List.filled_by(parts.count(part => part is :operator(_)), _ => random_symbol(edit rng))
    (root, horizon) = (pool.leader(0), u32(rng.between(pool.nodes.size / 2, pool.nodes.size)))
    var whole = Search.new(Query { index, parts, symbols })
    whole.start(root)
    all = whole.rest_of_nodes()

    // It starts at a match, or beside one.
    var first = copy (rng.choice(all) else continue)[..rng.between(0, symbols.size)]
    for edit node in first {
      if rng.chance(0.2) { node = u32(rng.below(pool.nodes.size)) }
    }

    query = Query { index, parts, symbols, horizon }
    var search = if rng.chance(0.2) {
      Search.new(query)
    } else {
      sieving_after(query, rng.below(1 << rng.below(8)))
    }

    search.start(root, first)
    expect search.rest_of_nodes()
      == all.filter(nodes => nodes >= first and nodes.all(node => node < horizon))
  }
}

fn Search.rest_of_nodes(edit self) -> List<List<u32>> {
  var found = List<List<u32>>()
  while @advance() { found.push(@nodes) }
  found
}
