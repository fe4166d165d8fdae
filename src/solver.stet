// Finds the best way to finish a commute, by always going on from the most promising position (A*).
import ./commute { Commute }
import ./load { Load }
import ./outlook { Outlook }
import ./route { Route, Score }

// A position that the search has reached, the indexes of the loads that led to it, and a score that
// no finish by way of it can beat.
type Lead { commute: Commute, picks: List<Int>, at_best: Score }

// Continues the route to the finish with the best score, or returns none if it can't be finished.
// The search always ends, since every crossing drifts toward the last landing.
pub fn best_finish(route: Route) -> Route? {
  claim if result is some(best) {
    best.now().is_finished() and identical(best.start, route.start)
  }

  var finished = route
  for load in try best_loads(route.now()) {
    finished.cross(load) catch _ { panic("the search has already made this crossing") }
  }

  if not finished.now().is_finished() { panic("the search has already finished this way") }
  finished
}

fn best_loads(from: Commute) -> List<Load>? {
  loads = loads_that_fit(from)
  var outlook = Outlook(from.travelers, loads), seen = Set<Commute>(), leads = Heap<Lead>()
  leads.push(
    Lead { commute: from, picks: [], at_best: Score { crossings: 0, drift: 0 } },
    comes_first,
  )

  // No lead can do better than its outlook, so the first to be finished is the best.
  while leads.pop(comes_first) is some(lead) {
    if lead.commute.is_finished() { return lead.picks.map(pick => loads[pick]) }
    if not seen.add(lead.commute) { continue }

    for prospect in outlook.prospects(lead.commute) {
      after = lead.commute.after(loads[prospect.pick]) catch _ { continue }
      picks = lead.picks + [prospect.pick]
      at_best = Score {
        ..prospect.at_best,
        crossings: lead.picks.size + prospect.at_best.crossings,
      }

      leads.push(Lead { commute: after, picks, at_best }, comes_first)
    }
  }

  none
}

// Ties go by the order of the loads. That settles which of several best routes the player is shown,
// and makes the search follow one of them to its end before it starts on another.
fn comes_first(lead: Lead, other: Lead) -> Bool {
  if lead.at_best == other.at_best {
    lead.picks < other.picks
  } else {
    lead.at_best < other.at_best
  }
}

// Returns whether any crossing at all can be made.
pub fn can_move(from: Commute) -> Bool {
  for load in loads_that_fit(from) {
    _ = from.after(load) catch _ { continue }
    return true
  }

  false
}

// Lists each group of the party that fits on the raft and has a paddler.
pub fn loads_that_fit(commute: Commute) -> List<Load> {
  var loads: List<Load> = [Load([])]
  for traveler in commute.travelers {
    larger = loads.map(load => Load(load.list() + [traveler.piece]))
    loads.append(larger.filter(load => load.room() <= commute.room))
  }

  loads.filter(load => load.paddler() is not none)
}
