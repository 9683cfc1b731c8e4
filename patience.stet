// Watches the held results through a run, to tell when it has stalled.
part of egraph

// How many rounds in a row may pass with no held result getting cheaper.
pub type Patience = Int where it >= 1

// Counts the rounds since a held result got cheaper.
type Watch { patience: Patience, costs: Snapshot, idle_rounds: Int = 0 }

// Takes the costs after a round, and says whether the run has stalled.
fn Watch.runs_out(edit self, take costs: Snapshot) -> Bool {
  @idle_rounds = if costs.improves_on(@costs) { 0 } else { @idle_rounds + 1 }
  @costs = costs
  @idle_rounds >= @patience
}

fn Graph.held_costs(self) -> Snapshot {
  Snapshot.of(@costs(), @held.map((_, class) => @pool.leader(class)))
}
