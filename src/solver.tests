import ./commute { Ticket }
import ./helpers { plan_from }
import ./model { Draw, Model, Spaces }
import ./route { Score }
import ./week { Day }

table best_score(day: Day) -> Score {
  :monday    => Score { crossings: 5, drift: 8 }
  :tuesday   => Score { crossings: 5, drift: 10 }
  :wednesday => Score { crossings: 5, drift: 10 }
  :thursday  => Score { crossings: 7, drift: 11 }
  :friday    => Score { crossings: 7, drift: 12 }
}

test "every day can be finished" {
  day = each(Day.all)
  best = best_finish(Route(day.start())) else panic("{day.title} can't be finished")
  expect best.now().is_finished() and best.score() == best_score(day)
}

test "a finished route needs nothing more" {
  best = best_finish(Route(Day.monday.start())) else panic("Monday can't be finished")
  expect best_finish(best) == best
}

test "a route can be lost before it runs out of moves" {
  var route = Route(Day.monday.start())
  for _ in 0..6 { route.cross(Load([:ada])) }
  expect best_finish(route) is none and can_move(route.now())

  route.cross(Load([:ada]))
  expect not can_move(route.now())
}

test "no commute beats the solver's, from any position of the week" {
  set_time_limit(300s)
  for position in model.positions(each(Day.all)) {
    found = best_finish(position.route)
    expect found?.score() == position.best

    // Its route goes on from the player's, all the way to the finish.
    best = found else continue
    made = position.route.crossings
    expect best.start == position.route.start and best.crossings.first_items(made.size) == made
    expect best.now().is_finished()
  }
}

test "of the routes that tie for best, the player is shown the same one" {
  (day, crossings) = each<(Day, Str)>(
    (:monday, "ac a ap a ao"),
    (:tuesday, "pd p op o ol"),
    (:wednesday, "azg a ab a aod"),
    (:thursday, "apz a ob p as a apc"),
    (:friday, "azsg a apb a ac p opld"),
  )
  best = best_finish(Route(day.start())) else panic("{day.title} can't be finished")
  initials = best.crossings.map(made => made.load.list().map(piece => piece.name[..1]).join(""))
  expect initials.join(" ") == crossings
}

// The walk picks among the crossings that are allowed, so it goes through lost positions too.
test "for any party, the solver agrees with trying every route" (
  room: Spaces,
  draw: Draw,
  walk: [u8; 5],
) {
  set_time_limit(300s)
  start = commute.start(room, draw.tickets()) else panic("every owner has come")
  var route = Route(start), now = Model.of(room, draw.tickets()), known = Map<Model, Score?>()
  var visited: List<(Route, Model)> = [(route, now)]
  for pick in walk {
    if now.is_finished() { break }
    riders = now.pick(pick) else break
    route.cross(Load(riders))
    now = now.after(riders) else panic("an allowed crossing is refused")
    visited.push((route, now))
  }

  // Later positions have fewer routes, so they're compared before the model can reach its limit.
  while visited.pop() is some((so_far, position)) {
    left = position.best(edit known, model.search_limit) catch model.TooManyPositions(_) { break }
    best = left.map(rest => Score { ..rest, crossings: so_far.crossings.size + rest.crossings })
    expect best_finish(so_far)?.score() == best
  }
}

// These are beyond the model's limit. Their scores came from a breadth-first search that was
// written apart from the solver, and tried up to 14 million positions.
test "the largest parties get the scores that trying every route gives" {
  set_time_limit(120s)
  (line, crossings_and_drift) = each<(Str, (Int, Int)?)>(
    ("5 a 15 c b o 15 g d p 15 l z 15 s", (5, 10)),
    ("4 a 15 c b o 15 g d p 15 l z 15 s", (7, 12)),
    ("3 a 15 c b o 15 g d p 15 l z 15 s", (9, 15)),
    ("2 a 15 c b o 15 g d p 15 l z 15 s", none),
    ("5 a 14 c o 14 g d p 14 l z 14", (3, 7)),
    ("3 a 15 c b o 14 g p 15 l z 14 s", (9, 14)),
    ("3 a 13 c b o 10 g d p 10 l z 13 s", none),
    ("3 a 11 c b o 9 g d p 15 l z 13 s", none),
    ("3 a 14 c b o 11 g d p 9 l z 13 s", none),
    ("2 a 15 c o 15 g d p 15 l z 15 s", none),
  )
  score = best_finish(Route(plan_from(line).start()))?.score()
  expect score.map(best => (best.crossings, best.drift)) == crossings_and_drift
}

// The outlook lets any thing be taken back from the office bank, but the rules don't.
test "a party whose things may have to go back is solved from every position" {
  set_time_limit(300s)
  tickets: List<Ticket> = [
    Ticket { commuter: :omar, landing: each(8, 15), things: [:dog] },
    Ticket { commuter: :priya, landing: 15, things: [:lunch] },
    Ticket { commuter: :zeke, landing: each(4, 15) },
  ]
  for position in model.positions_of(each(2, 3), tickets) {
    expect best_finish(position.route)?.score() == position.best
  }
}
