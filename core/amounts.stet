// Sharing lets a small graph hold astronomically costly formulas, though most graphs have none. So
// a cost is kept as an amount, which is a u64. A small amount is the cost itself, and takes no
// other memory. A large one says where the cost is in a ledger.
import big { Nat, power }

// Amounts below this are small. So if either of two amounts is, they compare as their costs do.
pub const first_large: u64 = 0xffff_ffff_0000_0000

// A cost is too large if it takes more bits than this.
const max_bits = 1024

// Costs stop at a ceiling, which means "this much or more", so that a sum takes constant time. It's
// twice the limit, which keeps a cost exact if it's a held result's plus what a runner-up adds.
const ceiling_bits = max_bits + 1

// The amount that stands for the ceiling in every ledger.
pub const at_ceiling: u64 = first_large

// The limit that README.md promises. It leaves out `max_bits`, so that a slip there can't change
// it.
pub spec fn cost_limit() -> Int {
  opaque

  claim result > u64.max_value()

  power(2, 1024)
}

pub spec fn ceiling() -> Int {
  opaque

  claim result == 2 * cost_limit()

  power(2, ceiling_bits)
}

pub fn is_too_large(cost: Nat) -> Bool {
  claim result == (cost.value() >= cost_limit())

  has_more_bits(cost, max_bits)
}

fn has_more_bits(cost: Nat, bits: Size) -> Bool {
  claim result == (cost.value() >= power(2, bits))

  length = cost.bit_length()

  // The cost's top bit alone is worth 2^(length - 1).
  prove if length > bits { power(2, bits) <= power(2, length - 1) }
  length > bits
}

// The amounts above `at_ceiling` stand for these costs, in order.
pub type Ledger { costs: List<Nat> = [] }
  claim every cost in @costs { first_large <= cost.value() < ceiling() }

pub spec fn Ledger.has(self, amount: u64) -> Bool { amount <= at_ceiling + @costs.size }

pub spec fn Ledger.value(self, amount: u64) -> Int {
  opaque

  claim if amount < first_large { result == amount } else { first_large <= result <= ceiling() }
  claim if amount == at_ceiling { result == ceiling() }

  if amount < first_large { return amount }
  cost = @costs.get(amount - at_ceiling - 1) else return ceiling()
  cost.value()
}

// Each amount of the earlier ledger still stands for the same cost.
pub spec fn Ledger.extends(self, earlier: Ledger) -> Bool {
  every amount: u64 {
    if earlier.has(amount) { @has(amount) and @value(amount) == earlier.value(amount) }
  }
}

pub fn Ledger.new() -> Ledger { Ledger {} }

// Returns an amount that stands for this cost, or for the ceiling if that's lower.
pub fn Ledger.record(edit self, take cost: Nat) -> u64 {
  claim @extends(old self) and @has(result) and @value(result) == min((old cost).value(), ceiling())

  if cost.to_u64() is some(small) and small < first_large { return small }
  if has_more_bits(cost, ceiling_bits) { return at_ceiling }
  @costs.push(cost)
  at_ceiling + u64(@costs.size)
}

pub fn Ledger.cost(self, amount: u64) -> Nat {
  claim result.value() == @value(amount)

  if amount < first_large { return Nat.from_u64(amount) }
  cost = @entry(amount) else return Nat.from_u64(1).shl(ceiling_bits)
  cost
}

// Returns -1, 0 or 1, as the first amount's cost is less than, equal to or more than the second's.
pub fn Ledger.compare(self, a: u64, b: u64) -> Int {
  claim result == (@value(a) - @value(b)).sign()

  if a < first_large or b < first_large { return Int(a > b) - Int(a < b) }
  match (@entry(a), @entry(b)) {
    (some(first), some(second)) => first.compare(second)
    (some(_), none) => -1
    (none, some(_)) => 1
    (none, none) => 0
  }
}

// Returns a large amount's cost, or none at the ceiling.
fn Ledger.entry(self, amount: u64) -> read Nat? { @costs.get(Int(amount - at_ceiling) - 1) }
