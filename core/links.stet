// Narrows a choice among many nodes by the variables that its operator shares with others.
//
// Take X * Y + X * Z. Once X is known, the second product is looked up by that operand. And if the
// second class is the smaller, the first product is looked up by each operand that it offers for X.
// So a sum takes about as long as the smaller of its two classes does to read.
part of matching

// An operator's operand has to be the same class as something else.
type Link { operand: Size, to: Source }

type Source =
  | variable(Size)  // This part has its class by the time that the operator's node is chosen.
  | operand_of(Size, Size)  // This later operator has its class by then, but not yet its node.

type Links {
  // These two have an item for each operator. A shortlist has the places in the index that are
  // worth trying for the operator's latest choice, if that was narrowed.
  of_operator: List<List<Link>>,
  shortlists: List<List<u32>?>,

  // Ranges of the index in order of an operand, by their start, the arity and the operand.
  sorted_ranges: Map<(Size, Size, Size), List<Entry>> = Map(),
}

// A place in the index, and the class that its node has for some operand.
type Entry { class: u32, position: u32 }

fn Links.of(query: Query) -> Links {
  // A part's parent is the operator's part that has it as an operand.
  var parents = List.filled(query.parts.size, 0)
  for at, part in query.parts {
    :operator(application) = part else continue
    for i in 0..application.arity { parents[application.first_operand + i] = at }
  }

  var of_operator = List.filled(query.symbols.size, List<Link>())
  for repeat, part in query.parts {
    :variable(first) = part else continue
    (earlier_part, later_part) = (parents[first], parents[repeat])
    if earlier_part == later_part { continue }  // The sieve compares the operands of one node.

    (earlier, later) = (query.application(earlier_part), query.application(later_part))
    operand = repeat - later.first_operand
    of_operator[later.operator_number].push(Link { operand, to: :variable(first) })

    // The earlier operator can only be narrowed by the later one's class if that's known in time.
    // Nodes are chosen in the order of the parts, and a part gets its class from its parent's node.
    is_known_in_time = parents[later_part] < earlier_part
    if is_known_in_time {
      to = Source.operand_of(later_part, operand)
      of_operator[earlier.operator_number].push(Link { operand: first - earlier.first_operand, to })
    }
  }

  Links { of_operator, shortlists: List.filled(query.symbols.size, none) }
}

// Makes a shortlist for a new choice, by the link that looks to leave the least to read.
fn Links.narrow(edit self, query: Query, choice: Choice, classes: [u32]) {
  operator_number = choice.application.operator_number
  @shortlists[operator_number] = none
  var best: Link? = none, least = choice.size()
  if least <= few_nodes { return }

  for i in 0..@of_operator[operator_number].size {
    link = @of_operator[operator_number][i]
    size = match link.to {
      :variable(part) => @entries_with(query, choice, link.operand, classes[part]).size
      :operand_of(part, _) => query.choice(part, classes[part]).size()
    }

    if size < least { (best, least) = (link, size) }
  }

  link = best else return
  var positions = List<u32>()
  for class in link.to.offers(query, classes) {
    for entry in @entries_with(query, choice, link.operand, class) {
      positions.push(entry.position)
    }
  }

  positions.sort()
  @shortlists[operator_number] = positions
}

// Returns the first place on an operator's shortlist, from this one on.
fn Links.next_listed(self, operator_number: Size, next: Size) -> Size? {
  positions = try @shortlists[operator_number]
  Int(try positions.get(positions.partition_point(position => position < next)))
}

// Lists each class that a linked operand could be.
fn Source.offers(self, query: Query, classes: [u32]) -> List<u32> {
  match self {
    :variable(part) => [classes[part]]
    :operand_of(part, operand) => {
      choice = query.choice(part, classes[part])
      var offered = query.sorted_by_operand(choice, operand).map(entry => entry.class)
      offered.dedup()
      offered
    }
  }
}

// Returns the nodes of a new choice that have this class as an operand.
fn Links.entries_with(
  edit self,
  query: Query,
  choice: Choice,
  operand: Size,
  class: u32,
) -> edit [Entry] {
  key = (choice.next, choice.application.arity, operand)
  edit sorted = @sorted_ranges.get_or_insert_by(key, () => query.sorted_by_operand(choice, operand))
  start = sorted.partition_point(entry => entry.class < class)
  end = sorted.partition_point(entry => entry.class <= class)
  sorted[start..end]
}

// Lists a choice's nodes in order of an operand.
fn Query.sorted_by_operand(self, choice: Choice, operand: Size) -> List<Entry> {
  var entries = List<Entry>()
  for at in choice.next..choice.end {
    operands = @index.operands_at(at)
    if operands.size != choice.application.arity { continue }
    entries.push(Entry { class: operands[operand], position: u32(at) })
  }

  entries.sort_by_int(entry => entry.class)
  entries
}
