// Random pools and patterns for the tests of the core.
import big { Nat }
import random { Rng }
import ./matching { Application, Index, Part, Query }
import ./pool { Pool }

pub const symbol_count = 6

pub fn random_leader(pool: Pool, edit rng: Rng) -> u32 {
  pool.leader(u32(rng.below(pool.classes_made())))
}

// Returns a symbol and up to three operands.
pub fn random_contents(pool: Pool, edit rng: Rng) -> (u32, List<u32>) {
  arity = if pool.classes_made() == 0 { 0 } else { rng.below(4) }
  (u32(rng.below(symbol_count)), List.filled_by(arity, _ => random_leader(pool, edit rng)))
}

// Returns a pool with loops, shared operands and dead nodes.
pub fn random_pool(edit rng: Rng, max_steps: Int) -> Pool {
  var pool = Pool.new()
  merge_chance = rng.float() * 0.4
  for _ in 0..rng.between(1, max_steps) {
    if pool.classes_made() > 0 and rng.chance(merge_chance) {
      _ = pool.merge(random_leader(pool, edit rng), random_leader(pool, edit rng))
    } else {
      (symbol, operands) = random_contents(pool, edit rng)
      _ = pool.add(symbol, operands)
    }
  }

  pool
}

// Returns a pool whose formulas all rest on a leaf that has been doubled this many times. Its
// merges leave that tower alone, so its costs stay huge, and often differ by very little.
pub fn costly_pool(edit rng: Rng, doublings: Int, max_steps: Int) -> Pool {
  var pool = Pool.new(), top = pool.add(0, []) else panic("there's room")
  for _ in 0..doublings { top = pool.add(0, [top, top]) else panic("there's room") }

  var classes: List<u32> = [top]
  merge_chance = rng.float() * 0.4
  for _ in 0..rng.between(1, max_steps) {
    picks = List.filled_by(3, _ => pool.leader(classes[rng.below(classes.size)]))
    if rng.chance(merge_chance) {
      _ = pool.merge(picks[0], picks[1])
    } else {
      arity = if rng.chance(0.7) { 1 } else { rng.between(2, 3) }
      class = pool.add(u32(rng.below(symbol_count)), picks[..arity]) else panic("there's room")
      classes.push(class)
    }
  }

  pool
}

pub fn random_symbol(edit rng: Rng) -> u32 {
  if rng.chance(0.85) { 0 } else { 1 }
}

// Returns a pool of two symbols and a few classes, each with many nodes.
pub fn crowded_pool(edit rng: Rng) -> Pool {
  var pool = Pool.new()
  class_count = rng.between(1, 8)
  for leaf in 0..class_count { _ = pool.add(u32(2 + leaf), []) }
  for _ in 0..rng.below(80) {
    operands = List.filled_by(rng.between(1, 2), _ => random_leader(pool, edit rng))
    symbol = random_symbol(edit rng)
    if pool.find(symbol, operands) is not none { continue }

    owner = u32(rng.below(rng.between(1, class_count)))
    class = pool.add(symbol, operands) else panic("there's room")
    if rng.chance(0.9) { _ = pool.merge(owner, class) }
  }

  pool
}

// Returns a pattern whose variables are often repeated.
pub fn random_parts(edit rng: Rng, max_operators: Int = 3, min_arity: Int = 0) -> List<Part> {
  var parts = List<Part>(), variables = List<Size>(), size = 1, operators = 0
  while parts.size < size {
    if operators < max_operators and rng.chance(0.6) {
      arity = rng.between(min_arity, 2)
      parts.push(:operator(Application { operator_number: operators, first_operand: size, arity }))
      size += arity
      operators += 1
    } else if rng.chance(0.5) and rng.choice(variables) is some(first) {
      parts.push(:variable(first))
    } else {
      variables.push(parts.size)
      parts.push(:variable(parts.size))
    }
  }

  parts
}

// A match is known by the class that each part fits.
pub fn all_matches(pool: Pool, parts: [Part], symbols: [u32]) -> List<List<u32>> {
  index = Index.of(pool)
  var matches = Query { index, parts, symbols }.matches(), found = List<List<u32>>()
  while matches.advance() { found.push(matches.classes()) }
  found
}

// The costs are small and often zero, so that ties and free loops are common.
pub fn random_costs(edit rng: Rng) -> List<u64> {
  limit = rng.between(1, 6)
  List.filled_by(symbol_count, _ => u64(rng.below(limit)))
}

pub fn power_of_two(bits: Size) -> Nat { Nat.from_u64(1).shl(bits) }

pub fn live_nodes(pool: Pool) -> List<u32> {
  List.filled_by(pool.nodes.size, i => u32(i)).filter(node => pool.nodes[node].is_live())
}
