// Prints src/deals.txt, by drawing plans at random until one suits each number. Players know the
// puzzles by their numbers, so only replace that file if the rules have changed.
import random
import /src/cast { Piece }
import /src/deals
import /src/plan { Plan }
import /src/route { Route }
import /src/solver
import /src/week { Day }

fn main() {
  var rng = random.new(6), parties = List<List<Piece>>()

  // Puzzles with the same best route would feel alike, even if their landings differed.
  var answers = Set.of(Day.all.filter_map(day => answer(Route(day.start()))))
  while parties.size < deals.count {
    number = parties.size + 1
    party = draw_party(edit rng)
    if parties.last() == party or (number == deals.count and parties[0] == party) { continue }

    candidate = draw_plan(party, edit rng)
    start = Route(candidate.start())
    best = answer(start) else continue
    if not suits(number, best.size) or answers.has(best) or not is_tricky(start) { continue }

    Console.print(candidate.line())
    answers.add(best)
    parties.push(party)
  }
}

table suits(number: Int, crossings: Int) -> Bool {
  1..=100           | 5      => true
  101..=200         | 7      => true
  201..=deals.count | 9..=99 => true
  _                 | _      => false
}

fn draw_party(edit rng: random.Rng) -> List<Piece> {
  loop {
    party = Piece.all.filter(_ => rng.chance(0.6))
    commuters = party.count(piece => piece.is_commuter())
    has_owners = party.all(piece => party.has(piece.owner()))
    if has_owners and commuters >= 3 and party.size - commuters >= 2 { return party }
  }
}

fn draw_plan(party: [Piece], edit rng: random.Rng) -> Plan {
  var line = "{rng.between(plan.min_spaces, plan.max_spaces)}"
  for piece in party {
    line.add(" {piece.name}")
    if piece.is_commuter() {
      line.add(" {rng.between(plan.min_landing, plan.max_landing)}")
    }
  }

  plan.read(line.words().list()) catch _ { panic("a drawn plan is well formed") }
}

// Lists the riders of each crossing of the best route.
fn answer(start: Route) -> List<List<Piece>>? {
  best = try solver.best_finish(start)
  best.crossings.map(crossing => crossing.load.list())
}

// Returns whether at least half of the allowed first crossings leave no way to finish.
fn is_tricky(start: Route) -> Bool {
  var allowed = 0, lost = 0
  for load in solver.loads_that_fit(start.now()) {
    var route = start
    route.cross(load) catch _ { continue }
    allowed += 1
    if solver.best_finish(route) is none { lost += 1 }
  }

  2 * lost >= allowed
}
