import random { Rng }
import ./samples { live_nodes, random_pool, symbol_count }

// Returns a pattern with up to three operators, whose variables are often repeated.
fn random_parts(edit rng: Rng) -> List<Part> {
  var parts = List<Part>(), variables = List<Size>(), size = 1, operators = 0
  while parts.size < size {
    if operators < 3 and rng.chance(0.6) {
      arity = rng.below(3)
      parts.push(:operator(Application { operator: operators, first_operand: size, arity }))
      size += arity
      operators += 1
    } else if rng.chance(0.5) and rng.choice(variables) is some(first) {
      parts.push(:variable(first))
    } else {
      variables.push(parts.size)
      parts.push(:variable(parts.size))
    }
  }

  parts
}

// The plain version extends every partial match by one part at a time, and reads the whole pool for
// each.
fn plain_matches(pool: Pool, parts: [Part], symbols: [u32]) -> List<List<u32>> {
  roots = Set.of(live_nodes(pool).map(node => pool.nodes[node].class)).keys()
  var found: List<List<u32>> = roots.map(root => copy [root][..])
  for at, part in parts {
    found = match part {
      :variable(first) => found.filter(classes => classes[at] == classes[first])
      :operator(application) => found.flat_map(classes => {
        fitting = live_nodes(pool).filter(node => {
          pool.nodes[node].class == classes[at]
            and pool.nodes[node].symbol == symbols[application.operator]
            and pool.nodes[node].arity == application.arity
        })

        fitting.map(node => classes + pool.operands_of(node))
      })
    }
  }

  found
}

test "a search finds just the matches that the plain version does, once each" (seed: u32) {
  var rng = random.new(seed)
  pool = random_pool(edit rng, 80)
  index = Index.of(pool)
  for _ in 0..20 {
    parts = random_parts(edit rng)
    symbols = List.filled_by(3, _ => u32(rng.below(symbol_count)))
    var found = List<List<u32>>()
    order: Order = if rng.chance(0.5) { :upward } else { :down_from(rng.below(100)) }
    index.each_match(parts, symbols, order, classes => found.push(classes))
    expect found.sorted() == plain_matches(pool, parts, symbols).sorted()
    expect Set.of(found).size == found.size
  }
}
