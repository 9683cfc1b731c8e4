// Random pools for the tests of the core.
import random { Rng }
import ./pool { Pool }

pub const symbol_count = 6

pub fn random_leader(pool: Pool, edit rng: Rng) -> u32 {
  pool.leader(u32(rng.below(pool.class_count())))
}

// Returns a symbol and up to three operands.
pub fn random_contents(pool: Pool, edit rng: Rng) -> (u32, List<u32>) {
  arity = if pool.class_count() == 0 { 0 } else { rng.below(4) }
  (u32(rng.below(symbol_count)), List.filled_by(arity, _ => random_leader(pool, edit rng)))
}

// Returns a pool with loops, shared operands and dead nodes.
pub fn random_pool(edit rng: Rng, max_steps: Int) -> Pool {
  var pool = Pool.new()
  merge_chance = rng.float() * 0.4
  for _ in 0..rng.between(1, max_steps) {
    if pool.class_count() > 0 and rng.chance(merge_chance) {
      _ = pool.merge(random_leader(pool, edit rng), random_leader(pool, edit rng))
    } else {
      (symbol, operands) = random_contents(pool, edit rng)
      _ = pool.add(symbol, operands)
    }
  }

  pool
}

// The costs are small and often zero, so that ties and free loops are common.
pub fn random_costs(edit rng: Rng) -> List<u64> {
  limit = rng.between(1, 6)
  List.filled_by(symbol_count, _ => u64(rng.below(limit)))
}

pub fn live_nodes(pool: Pool) -> List<u32> {
  List.filled_by(pool.nodes.size, i => u32(i)).filter(node => pool.nodes[node].is_live())
}
