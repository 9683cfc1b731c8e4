import ./samples { power_of_two }

// Zero, and the costs on either side of each boundary.
fn edges() -> List<Nat> {
  one = Nat.from_u64(1)
  powers = [63, 64, 128, 1024, 1025, 1026].map(bits => power_of_two(bits))
  (powers + [one, Nat.from_u64(first_large)]).flat_map(edge => {
    [edge.checked_sub(one) else panic("it's positive"), edge, edge.add(one)]
  })
}

fn capped(cost: Nat) -> Nat {
  if cost.bit_length() > 1025 { power_of_two(1025) } else { cost }
}

test "amounts read back and compare as their costs do, up to the ceiling" {
  var ledger = Ledger.new()
  costs = edges() + edges()
  amounts = costs.map(cost => ledger.record(cost))
  for i, a in amounts {
    expect ledger.cost(a) == capped(costs[i])
    for j, b in amounts {
      expect ledger.compare(a, b) == capped(costs[i]).compare(capped(costs[j]))
    }
  }
}

test "a cost is too large from 2^1024 up" {
  for cost in edges() {
    expect is_too_large(cost) == (cost.compare(power_of_two(1024)) >= 0)
  }
}

test "a cost that fits in an Int is its own amount, and takes no memory" {
  var ledger = Ledger.new()
  cost = each(u64(0), u64(Int.max_value()))
  expect ledger.record(Nat.from_u64(cost)) == cost and ledger.costs.is_empty()
}
