// Random pools for the tests of the core.
import random { Rng }
import ./pool { Pool }

pub const symbol_count = 6

pub fn random_leader(pool: Pool, edit rng: Rng) -> u32 {
  pool.leader(u32(rng.below(pool.class_count())))
}

// Returns a symbol and up to three operands.
pub fn random_contents(pool: Pool, edit rng: Rng) -> (u32, List<u32>) {
  arity = if pool.class_count() == 0 { 0 } else { rng.below(4) }
  (u32(rng.below(symbol_count)), List.filled_by(arity, _ => random_leader(pool, edit rng)))
}
