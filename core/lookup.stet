// The table that finds a node by its contents. It stores only hashes and node numbers, with linear
// probing, and leaves it to the caller to compare contents.

const vacant: u32 = 0xffff_ffff
const min_slots = 8

// Keeping the hash here means that a miss, a removal or a resize never has to read a node.
type Slot { hash: u32 = 0, node: u32 = vacant }

// At most half of the slots are in use, so every probe ends at a vacant one.
pub type Lookup { slots: List<Slot>, pub readonly size: Size }

// Makes a table that won't have to grow until it has `room` nodes.
pub fn Lookup.new(room: Size) -> Lookup {
  var slot_count = min_slots
  while slot_count < 2 * room { slot_count *= 2 }
  Lookup { slots: List.filled(slot_count, Slot {}), size: 0 }
}

pub fn Lookup.find(self, hash: u32, matches: fn(u32) -> Bool) -> u32? {
  var at = @home(hash)
  while @slots[at].node != vacant {
    slot = @slots[at]
    if slot.hash == hash and matches(slot.node) { return slot.node }
    at = @after(at)
  }

  none
}

// Adds a node that isn't in the table.
pub fn Lookup.insert(edit self, hash: u32, node: u32) {
  require node != vacant

  if 2 * @size == @slots.size { @grow() }
  @place(Slot { hash, node })
  @size += 1
}

// Removes a node that was inserted with this hash.
pub fn Lookup.remove(edit self, hash: u32, node: u32) {
  var gap = @home(hash)
  while @slots[gap].node != node {
    if @slots[gap].node == vacant {
      panic("a node is removed by the hash that it was added with")
    }

    gap = @after(gap)
  }

  // Later entries move back into the gap, so that merges don't fill the table with tombstones.
  var at = @after(gap)
  while @slots[at].node != vacant {
    if @distance(@home(@slots[at].hash), at) >= @distance(gap, at) {
      @slots[gap] = @slots[at]
      gap = at
    }

    at = @after(at)
  }

  @slots[gap] = Slot {}
  @size -= 1
}

fn Lookup.grow(edit self) {
  larger = List.filled(2 * @slots.size, Slot {})
  for slot in replace(edit @slots, larger) {
    if slot.node != vacant { @place(slot) }
  }
}

fn Lookup.place(edit self, slot: Slot) {
  var at = @home(slot.hash)
  while @slots[at].node != vacant { at = @after(at) }
  @slots[at] = slot
}

// The number of slots is a power of two, so these masks wrap a position around the table.
fn Lookup.home(self, hash: u32) -> Int { Int(hash) & (@slots.size - 1) }
fn Lookup.after(self, at: Int) -> Int { (at + 1) & (@slots.size - 1) }
fn Lookup.distance(self, start: Int, end: Int) -> Int { (end - start) & (@slots.size - 1) }
