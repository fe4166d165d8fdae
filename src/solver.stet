// Finds the best way to finish a commute, by a breadth-first search.
import ./commute { Commute }
import ./load { Load }
import ./route { Route }

// A position that the search has reached, and the loads that led to it.
type Lead { commute: Commute, loads: List<Load> }

// Continues the route to the finish with the best score, or returns none if it can't be finished.
// The search always ends, since every crossing drifts toward the last landing.
pub fn best_finish(route: Route) -> Route? {
  var finished = route
  for load in try best_loads(route.now()) {
    finished.cross(load) catch _ { panic("the search has already made this crossing") }
  }

  finished
}

fn best_loads(from: Commute) -> List<Load>? {
  loads = loads_that_fit(from)
  var seen = Set.of([from])
  var leads: List<Lead> = [Lead { commute: from, loads: [] }]

  // All of the leads have made the same number of crossings.
  while not leads.is_empty() {
    finished = leads.filter(lead => lead.commute.is_finished())
    if finished.min_by(lead => lead.commute.raft.block) is some(best) { return best.loads }

    var next = List<Lead>()
    for lead in leads {
      for load in loads {
        after = lead.commute.after(load) catch _ { continue }
        if seen.has(after) { continue }
        seen.add(after)
        next.push(Lead { commute: after, loads: lead.loads + [load] })
      }
    }

    leads = next
  }

  none
}

// Returns whether any crossing at all can be made.
pub fn can_move(from: Commute) -> Bool {
  for load in loads_that_fit(from) {
    _ = from.after(load) catch _ { continue }
    return true
  }

  false
}

// Lists each group of the party that fits on the raft and has a paddler.
fn loads_that_fit(commute: Commute) -> List<Load> {
  var loads: List<Load> = [Load([])]
  for traveler in commute.travelers {
    larger = loads.map(load => Load(load.list() + [traveler.piece]))
    loads.append(larger.filter(load => load.room() <= commute.room))
  }

  loads.filter(load => load.paddler() is not none)
}
