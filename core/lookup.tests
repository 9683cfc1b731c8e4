type Node = u32 where it < 24

// There are few hashes, and they lie on both sides of the table's end, so probes collide and wrap.
fn crowded_hash(node: u32) -> u32 { node % 5 -% 3 }

test "it agrees with a Set when hashes collide" (toggled: List<Node>) {
  var lookup = Lookup.new(0), model = Set<u32>()
  for node in toggled {
    if model.swap_remove(node) {
      lookup.remove(crowded_hash(node), node)
    } else {
      model.add(node)
      lookup.insert(crowded_hash(node), node)
    }

    expect lookup.size == model.size
    for number in 0..24 {
      wanted = u32(number)
      found = lookup.find(crowded_hash(wanted), other => other == wanted)
      expect found == if model.has(wanted) { some(wanted) } else { none }
    }
  }
}

test "a table grows only when it has used the room that was asked for" {
  var lookup = Lookup.new(64)
  for node in 0..64 { lookup.insert(u32(node), u32(node)) }
  expect lookup.slots.size == 128
  lookup.insert(64, 64)
  expect lookup.slots.size == 256
}
