// The table that finds a node by its contents. It stores only hashes and node numbers, with linear
// probing, and leaves it to the caller to compare contents.
part proofs/lookup

const vacant: u32 = 0xffff_ffff
const min_slots = 8

// Keeping the hash here means that a miss, a removal or a resize never has to read a node.
type Slot { hash: u32 = 0, node: u32 = vacant }

pub type Lookup { slots: List<Slot>, pub readonly size: Size }

// The node was inserted with this hash, and hasn't been removed.
pub spec fn Lookup.has(self, hash: u32, node: u32) -> Bool {
  opaque
  node != vacant and @slots.has(Slot { hash, node })
}

// At most half of the slots are in use, so every probe ends at a vacant one.
pub spec fn Lookup.is_valid(self) -> Bool {
  opaque
  is_table(@slots) and @size == used_count(@slots) and 2 * @size <= @slots.size
}

// Makes a table that won't have to grow until it has `room` nodes.
pub fn Lookup.new(room: Size) -> Lookup {
  claim result.is_valid() and result.size == 0
  claim every hash: u32 {
    every node: u32 { not result.has(hash, node) }
  }

  var slot_count = min_slots
  while slot_count < 2 * room { slot_count *= 2 }

  Lookup { slots: List.filled(slot_count, Slot {}), size: 0 }
}

pub fn Lookup.find(self, hash: u32, matches: fn(u32) -> Bool) -> u32? {
  proved require @is_valid()
  claim if result is some(node) { @has(hash, node) and matches(node) }
  claim if result is none {
    every node: u32 {
      if @has(hash, node) { not matches(node) }
    }
  }

  var at = @home(hash)
  while @slots[at].node != vacant {
    invariant 0 <= at < @slots.size
    invariant every i, slot in @slots {
      if slot.node != vacant
          and slot.hash == hash
          and is_between(home_of(hash, @slots.size), i, at) {
        not matches(slot.node)
      }
    }

    slot = @slots[at]
    if slot.hash == hash and matches(slot.node) { return slot.node }
    at = @after(at)
  }

  none
}

// Adds a node that isn't in the table.
pub fn Lookup.insert(edit self, hash: u32, node: u32) {
  require node != vacant
  proved require @is_valid() and every other: u32 { not @has(other, node) }
  claim @is_valid() and @size == old @size + 1
  claim every h: u32 {
    every n: u32 {
      @has(h, n) == ((old self).has(h, n) or (h == hash and n == node))
    }
  }

  if 2 * @size == @slots.size { @grow() }
  prove every slot in @slots { slot.node != node } by { prove not (old self).has(slot.hash, node) }
  @place(Slot { hash, node })
  @size += 1
}

// Removes a node that was inserted with this hash.
pub fn Lookup.remove(edit self, hash: u32, node: u32) {
  proved require @is_valid() and @has(hash, node)
  claim @is_valid() and @size == old @size - 1
  claim every h: u32 {
    every n: u32 { @has(h, n) == ((old self).has(h, n) and n != node) }
  }

  var gap = @home(hash)
  while @slots[gap].node != node {
    if @slots[gap].node == vacant {
      panic("a node is removed by the hash that it was added with")
    }

    gap = @after(gap)
  }

  // Some slot is vacant, and that stops `at` from coming round to the gap.
  spec end = @slots.find_where(slot => slot.node == vacant) else -1

  // Later entries move back into the gap, so that merges don't fill the table with tombstones.
  var at = @after(gap)
  while @slots[at].node != vacant {
    invariant 0 <= gap < @slots.size and 0 <= at < @slots.size and at != gap
    invariant @slots[end].node == vacant
      and @slots[gap].node != vacant
      and not is_between(gap, end, at)
    invariant used_count(@slots) == @size
    invariant has_paths(@slots)
    invariant every i, slot in @slots {
      if i != gap and is_between(gap, i, at) {
        not is_between(home_of(slot.hash, @slots.size), gap, i)
      }
    }

    // The gap still holds a stale copy. Without it, the table has all the old entries but one.
    invariant has_no_repeats(@slots.with_item_at(gap, Slot {}))
    invariant every slot: Slot {
      if slot.node != vacant {
        @slots.with_item_at(gap, Slot {}).has(slot)
          == ((old @slots).has(slot) and slot.node != node)
      }
    }

    if @distance(@home(@slots[at].hash), at) >= @distance(gap, at) {
      @slots[gap] = @slots[at]
      gap = at
    }

    at = @after(at)
  }

  @slots[gap] = Slot {}
  @size -= 1
}

fn Lookup.grow(edit self) {
  proved require is_table(@slots)
  claim is_table(@slots) and @slots.size == 2 * old @slots.size and @size == old @size
  claim used_count(@slots) == used_count(old @slots)
  claim every slot: Slot {
    if slot.node != vacant { @slots.has(slot) == (old @slots).has(slot) }
  }

  larger = List.filled(2 * @slots.size, Slot {})
  for at, slot in replace(edit @slots, larger) {
    invariant every s: Slot {
      if s.node != vacant { @slots.has(s) == (old @slots)[..at].has(s) }
    }

    if slot.node != vacant { @place(slot) }
  }
}

fn Lookup.place(edit self, slot: Slot) {
  proved require is_table(@slots) and slot.node != vacant
  proved require every other in @slots { other.node != slot.node }
  claim is_table(@slots) and @slots.size == old @slots.size and @size == old @size
  claim used_count(@slots) == used_count(old @slots) + 1
  claim every s: Slot {
    if s.node != vacant { @slots.has(s) == ((old @slots).has(s) or s == slot) }
  }

  var at = @home(slot.hash)
  while @slots[at].node != vacant { at = @after(at) }

  @slots[at] = slot
}

// The number of slots is a power of two, so these masks wrap a position around the table.
fn Lookup.home(self, hash: u32) -> Int {
  claim result == home_of(hash, @slots.size)

  Int(hash) & (@slots.size - 1)
}

fn Lookup.after(self, at: Int) -> Int {
  proved require is_power_of_two(@slots.size) and 0 <= at < @slots.size
  claim result == if at + 1 == @slots.size { 0 } else { at + 1 }

  (at + 1) & (@slots.size - 1)
}

fn Lookup.distance(self, start: Int, end: Int) -> Int {
  proved require is_power_of_two(@slots.size)
    and 0 <= start < @slots.size
    and 0 <= end < @slots.size
  claim result == if start <= end { end - start } else { end - start + @slots.size }

  (end - start) & (@slots.size - 1)
}
