// Shows that what each add, merge and collection keeps is kept by a whole run.
part of egraph

// It has the same handles as the earlier graph, and none of them costs more.
spec fn Graph.is_no_worse_than(self, earlier: Graph<Op>) -> Bool {
  @capacity == earlier.capacity
    and @next_handle == earlier.next_handle
    and @held.keys() == earlier.held.keys()
    and every i, was in earlier.held_classes() { @costs_no_more(@held_classes()[i], earlier, was) }
}

// No formula of the earlier graph's class is cheaper than all of this class's.
spec fn Graph.costs_no_more(self, class: Int, earlier: Graph<Op>, was: Int) -> Bool {
  every cost: Total {
    if @costs_at_least(class, cost.value) { earlier.costs_at_least(was, cost.value) }
  }
}

// It has only been added to and merged.
spec fn Graph.has_grown_from(self, earlier: Graph<Op>) -> Bool {
  @is_no_worse_than(earlier)
    and @first_class == earlier.first_class
    and identical(@held, earlier.held)
    and @pool.classes_made() >= earlier.pool.classes_made()
    and every class in 0..earlier.pool.classes_made() {
      @pool.leader_of(class) == @pool.leader_of(earlier.pool.leader_of(class))
    }
}

// The run has led here from the graph that it started with, and has kept track of its classes.
spec fn Graph.is_reached_by(self, run: Run, start: Graph<Op>) -> Bool {
  @is_no_worse_than(start)
    and run.moves.old_first_class == start.first_class
    and run.moves.new_first_class == @first_class
    and run.moves.new_classes.size == start.pool.classes_made()
    and (every class in run.moves.new_classes { class == nothing or class < @pool.classes_made() })
    and (every i, was in start.held_classes() {
      run.moves.new_classes.get(was) is some(class)
        and class != nothing
        and @pool.leader_of(class) == @held_classes()[i]
    })
    and run.collections >= 0
    and if run.collections == 0 {
      @has_grown_from(start) and every was, class in run.moves.new_classes { class == was }
    } else {
      @first_class >= start.first_class + start.pool.classes_made()
    }
}

spec fn Graph.growth_since(self, earlier: Graph<Op>) -> Growth {
  Growth {
    before: earlier.pool,
    old_costs: earlier.symbol_costs(),
    after: @pool,
    new_costs: @symbol_costs(),
  }
}

proof fn adding_is_growth<Op: Key + Copy + Owned>(before: Graph<Op>, after: Graph<Op>) {
  require after.has_settings_of(before) and after.pool.extends(before.pool)
  require every operator, cost in before.operators {
    after.operators.position(operator) == before.operators.position(operator)
      and after.operators.get(operator) == cost
  }

  claim after.has_grown_from(before)

  nodes_are_sound(before.pool)
  nodes_are_sound(after.pool)

  adding_raises_no_cost(after.growth_since(before))
}

proof fn merging_is_growth<Op: Key + Copy + Owned>(before: Graph<Op>, after: Graph<Op>) {
  require after.has_settings_of(before) and identical(after.operators, before.operators)
  require after.pool.is_coarser_than(before.pool) and after.pool.has_merged_nodes_of(before.pool)
  claim after.has_grown_from(before)

  nodes_are_sound(before.pool)
  merging_raises_no_cost(after.growth_since(before))
}

spec fn Graph.has_settings_of(self, other: Graph<Op>) -> Bool {
  @capacity == other.capacity
    and @first_class == other.first_class
    and identical(@held, other.held)
    and @next_handle == other.next_handle
}

proof fn growth_adds_up<Op: Key + Copy + Owned>(
  start: Graph<Op>,
  before: Graph<Op>,
  after: Graph<Op>,
) {
  require before.has_grown_from(start) and after.has_grown_from(before)
  claim after.has_grown_from(start)
}

proof fn run_survives_growth<Op: Key + Copy + Owned>(
  run: Run,
  start: Graph<Op>,
  before: Graph<Op>,
  after: Graph<Op>,
) {
  require before.is_reached_by(run, start) and after.has_grown_from(before)
  claim after.is_reached_by(run, start)
}

proof fn equal_costs_are_no_more<Op: Key + Copy + Owned>(
  before: Graph<Op>,
  was: Int,
  after: Graph<Op>,
  class: Int,
) {
  require any cost: Total {
    before.is_cheapest(was, cost.value) and after.is_cheapest(class, cost.value)
  }

  claim after.costs_no_more(class, before, was)
}
