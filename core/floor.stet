// Lets a search go on from the middle of a class. Matches come in order of their lists of nodes, so
// one such list says where to resume. It's needed in two places:
// - A rule's turn goes on from the match where its last one stopped (turns.stet).
// - A search that takes up its sieve starts the class over, and mustn't list any match again.
part of matching

// Lists of nodes that come before this one are left out. It may cover just the first few operators.
type Floor { nodes: List<u32> = [] }

fn Floor.set(edit self, nodes: [u32]) {
  @nodes.clear()
  @nodes.extend(nodes)
}

// Leaves out all that comes before the nodes that a search has chosen so far. They agree with the
// floor as far as both go, or `note_choice` would have emptied it, so the longer list is the later.
fn Floor.raise_to(edit self, chosen: [u32]) {
  if @nodes.size < chosen.size { @set(chosen) }
}

// Returns the part of a new choice that isn't below the floor.
fn Floor.trimmed(self, index: Index, choice: Choice) -> Choice {
  lowest = @nodes.get(choice.application.operator_number) else return choice
  Choice { ..choice, next: index.seek(choice, lowest) }
}

// Once a search chooses any other node than the floor's, it's past the floor for good.
fn Floor.note_choice(edit self, operator_number: Size, node: u32) {
  if @nodes.get(operator_number) is some(lowest) and lowest != node { @nodes.clear() }
}
