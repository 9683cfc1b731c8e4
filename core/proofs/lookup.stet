// What keeps the lookup table in order.
part of lookup

spec fn is_power_of_two(n: Int) -> Bool { n >= min_slots and n & (n - 1) == 0 and n % 2 == 0 }

spec fn home_of(hash: u32, slot_count: Int) -> Int {
  opaque

  claim if slot_count > 0 { 0 <= result < slot_count }

  Int(hash) & (slot_count - 1)
}

// A probe that begins at `start` passes `at` before it gets to `end`.
spec fn is_between(start: Int, at: Int, end: Int) -> Bool {
  if start <= end { start <= at < end } else { start <= at or at < end }
}

spec fn used_count(slots: [Slot]) -> Int { slots.count(slot => slot.node != vacant) }

spec fn is_table(slots: [Slot]) -> Bool {
  is_power_of_two(slots.size) and has_paths(slots) and has_no_repeats(slots)
}

// No vacant slot lies between an entry and its home.
spec fn has_paths(slots: [Slot]) -> Bool {
  every i, slot in slots {
    every j, passed in slots {
      if slot.node != vacant and is_between(home_of(slot.hash, slots.size), j, i) {
        passed.node != vacant
      }
    }
  }
}

spec fn has_no_repeats(slots: [Slot]) -> Bool {
  every i, a in slots {
    every j, b in slots {
      if a.node != vacant and i != j { a.node != b.node }
    }
  }
}
