// The crossings that have been made so far, by the player or by the solver.
import ./commute { Commute }
import ./load { Load }

pub data Crossing { load: Load, after: Commute }

pub type Route { pub readonly start: Commute, pub readonly crossings: List<Crossing> }

// A lower score is better: the fewest crossings, and among those the least drift.
pub data Score { crossings: Int, drift: Int }

Score is Ordered

pub fn Route.new(take start: Commute) -> Route { Route { start, crossings: [] } }

pub fn Route.now(self) -> read Commute {
  if @crossings.last() is some(crossing) { crossing.after } else { @start }
}

pub fn Route.score(self) -> Score {
  Score { crossings: @crossings.size, drift: @now().raft.block }
}

// Makes a crossing, or fails with a Refusal.
pub fn Route.cross(edit self, take load: Load) {
  // A refused crossing moves nothing.
  claim if fails { identical(self, old self) }

  // Any other is added to the route, just as the rules made it.
  claim if succeeds {
    @crossings.size == (old @crossings).size + 1 and @now() == (old self).now().after(old load)
  }

  after = @now().after(load)
  @crossings.push(Crossing { load, after })
}

// Takes back the last crossing, if there is one, and returns it.
pub fn Route.undo(edit self) -> Crossing? { @crossings.pop() }

// Undoing a crossing puts everything back as it was.
pub fn undo_reverses_cross(route: Route, load: Load) -> ProofOnly<Bool> {
  claim result

  var changed = route
  changed.cross(load) catch _ { return proof_only(true) }
  _ = changed.undo()
  proof_only(identical(changed, route))
}
