// Remembers what some classes cost, to tell later whether any of them has become cheaper.
import ./amounts { Ledger, at_ceiling, first_large }
import ./costs { Costs }

// Costs that are too large are all put at the ceiling, so that they count as equal.
pub type Snapshot { amounts: List<u64>, ledger: Ledger }

// The classes have to be leaders.
pub fn Snapshot.of(costs: Costs, classes: [u32]) -> Snapshot {
  var amounts = List<u64>(), ledger = Ledger.new()
  for class in classes { amounts.push(amount_of(costs, class, edit ledger)) }
  Snapshot { amounts, ledger }
}

fn amount_of(costs: Costs, class: u32, edit ledger: Ledger) -> u64 {
  if costs.as_int(class) is some(cost) { return u64(cost) }
  if costs.overflows(class) { at_ceiling } else { ledger.record(costs.of_class(class)) }
}

// Says whether any cost is below the one at the same position in the earlier snapshot.
pub fn Snapshot.improves_on(self, earlier: Snapshot) -> Bool {
  require @amounts.size == earlier.amounts.size

  for at, now in @amounts {
    was = earlier.amounts[at]
    if now < first_large or was < first_large {
      if now < was { return true }
    } else if @ledger.cost(now).compare(earlier.ledger.cost(was)) < 0 {
      return true
    }
  }

  false
}
