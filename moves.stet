// Keeps track of where classes go when collections renumber them.
part of egraph

// Where each class that the graph had at some earlier time is now. A collection, a run and a round
// each have one, for the classes that they began with.
type Moves {
  // The graph's `first_class`, then and now.
  old_first_class: Size,
  new_first_class: Size,

  // Each old class's number in the present pool, or `nothing` if it was removed.
  new_classes: List<u32>,
}

// Starts with every class where it is.
fn Graph.no_moves(self) -> Moves {
  Moves {
    old_first_class: @first_class,
    new_first_class: @first_class,
    new_classes: List.filled_by(@pool.classes_made(), class => u32(class)),
  }
}

// The class was named at the earlier time.
spec fn Moves.knows(self, class: Class) -> Bool {
  @old_first_class <= class.number < @old_first_class + @new_classes.size
}

// Returns the present name of an old one, or none if its class was removed.
fn Moves.moved(self, class: Class) -> Class? {
  claim succeeds == @knows(class)

  was = class.number - @old_first_class
  if not 0 <= was < @new_classes.size { fail StaleClass {} }
  @present_name(was)
}

// Does the same for a class's number in the old pool.
fn Moves.present_name(self, was: Size) -> Class? {
  now = @new_classes[was]
  if now == nothing { none } else { Class { number: @new_first_class + now } }
}

// Takes in the moves of the next collection.
fn Moves.follow(edit self, later: Moves) {
  claim @old_first_class == old @old_first_class and @new_first_class == later.new_first_class
  claim @new_classes.size == old @new_classes.size and every at, was in old @new_classes {
    @new_classes[at]
      == if was == nothing { nothing } else { later.new_classes.get(was) else nothing }
  }

  @new_first_class = later.new_first_class
  for edit class in @new_classes {
    if class != nothing { class = later.new_classes[class] }
  }
}
