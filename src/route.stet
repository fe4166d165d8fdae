// The crossings that have been made so far, by the player or by the solver.
import ./commute { Commute, Refusal }
import ./load { Load }

pub data Crossing { load: Load, after: Commute }

pub type Route { pub readonly start: Commute, pub readonly crossings: List<Crossing> }
  // Each crossing is what the rules make of its load, from where the one before it ended.
  claim every i, crossing in @crossings {
    before = if i == 0 { @start } else { @crossings[i - 1].after }
    before.after(crossing.load) returns after and identical(after, crossing.after)
  }

// A lower score is better: the fewest crossings, and among those the least drift.
pub data Score { crossings: Int, drift: Int }

Score is Ordered

pub fn Route.new(take start: Commute) -> Route {
  claim identical(result.start, old start) and result.crossings.is_empty()

  Route { start, crossings: [] }
}

pub fn Route.now(self) -> read Commute {
  claim result == if @crossings.is_empty() { @start } else { @crossings[@crossings.size - 1].after }

  if @crossings.last() is some(crossing) { crossing.after } else { @start }
}

pub fn Route.score(self) -> Score {
  Score { crossings: @crossings.size, drift: @now().raft.block }
}

// Makes a crossing, or fails with a Refusal.
pub fn Route.cross(edit self, take load: Load) {
  // A refused crossing moves nothing.
  claim if fails { identical(self, old self) }

  // It's refused only if the rules refuse it, and then for their reasons.
  claim if fails Refusal(refusal) {
    (old self).now().after(old load) fails Refusal(given) and given == refusal
  }

  // Any other is added to the route, just as the rules made it.
  claim if succeeds {
    @crossings.size == (old @crossings).size + 1 and @now() == (old self).now().after(old load)
  }

  // The route keeps the load that was chosen, and all that came before it.
  claim if succeeds {
    identical(@start, old @start)
      and identical(@crossings, old @crossings + [Crossing { load: old load, after: @now() }])
  }

  after = @now().after(load)
  @crossings.push(Crossing { load, after })
}

// Takes back the last crossing, if there is one, and returns it.
pub fn Route.undo(edit self) -> Crossing? {
  claim identical(@start, old @start)
  claim match result {
    some(undone) => identical(@crossings + [undone], old @crossings)
    none => (old @crossings).is_empty() and @crossings.is_empty()
  }

  @crossings.pop()
}

// Undoing a crossing puts everything back as it was.
pub fn undo_reverses_cross(route: Route, load: Load) -> ProofOnly<Bool> {
  claim result

  var changed = route
  changed.cross(load) catch _ { return proof_only(true) }
  _ = changed.undo()
  proof_only(identical(changed, route))
}
