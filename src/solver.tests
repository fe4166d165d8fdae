import ./commute { Ticket }
import ./model { Draw, Model, Spaces }
import ./route { Score }
import ./week { Day }

table best_score(day: Day) -> Score {
  :monday    => Score { crossings: 5, drift: 8 }
  :tuesday   => Score { crossings: 5, drift: 10 }
  :wednesday => Score { crossings: 5, drift: 10 }
  :thursday  => Score { crossings: 7, drift: 11 }
  :friday    => Score { crossings: 7, drift: 12 }
}

test "every day can be finished" {
  day = each(Day.all)
  best = best_finish(Route(day.start())) else panic("{day.title} can't be finished")
  expect best.now().is_finished() and best.score() == best_score(day)
}

test "a finished route needs nothing more" {
  best = best_finish(Route(Day.monday.start())) else panic("Monday can't be finished")
  expect best_finish(best) == best
}

test "a route can be lost before it runs out of moves" {
  var route = Route(Day.monday.start())
  for _ in 0..6 { route.cross(Load([:ada])) }
  expect best_finish(route) is none and can_move(route.now())

  route.cross(Load([:ada]))
  expect not can_move(route.now())
}

test "no commute beats the solver's, from any position of the week" {
  set_time_limit(300s)
  for position in model.positions(each(Day.all)) {
    found = best_finish(position.route)
    expect found?.score() == position.best

    // Its route goes on from the player's, all the way to the finish.
    best = found else continue
    made = position.route.crossings
    expect best.start == position.route.start and best.crossings.first_items(made.size) == made
    expect best.now().is_finished()
  }
}

test "of the routes that tie for best, the player is shown the same one" {
  (day, crossings) = each<(Day, Str)>(
    (:monday, "ac a ap a ao"),
    (:tuesday, "pd p op o ol"),
    (:wednesday, "azg a ab a aod"),
    (:thursday, "apz a ob p as a apc"),
    (:friday, "azsg a apb a ac p opld"),
  )
  best = best_finish(Route(day.start())) else panic("{day.title} can't be finished")
  initials = best.crossings.map(made => made.load.list().map(piece => piece.name[..1]).join(""))
  expect initials.join(" ") == crossings
}

// The walk picks among the crossings that are allowed, so it goes through lost positions too.
test "for any party, the solver agrees with trying every route" (
  room: Spaces,
  draw: Draw,
  walk: [u8; 6],
) {
  set_time_limit(300s)
  start = commute.start(room, draw.tickets()) else panic("every owner has come")
  var route = Route(start), now = Model.of(room, draw.tickets()), known = Map<Model, Score?>()
  for made, pick in walk {
    best = now.best(edit known).map(rest => Score { ..rest, crossings: made + rest.crossings })
    expect best_finish(route)?.score() == best

    allowed = now.groups().filter(group => now.after(group) is not none)
    if now.is_finished() or allowed.is_empty() { break }
    riders = allowed[Int(pick) % allowed.size]
    route.cross(Load(riders))
    now = now.after(riders) else panic("an allowed crossing is refused")
  }
}

// The outlook lets any thing be taken back from the office bank, but the rules don't.
test "a party whose things may have to go back is solved from every position" {
  set_time_limit(300s)
  tickets: List<Ticket> = [
    Ticket { commuter: :omar, landing: each(8, 15), things: [:dog] },
    Ticket { commuter: :priya, landing: 15, things: [:lunch] },
    Ticket { commuter: :zeke, landing: each(4, 15) },
  ]
  for position in model.positions_of(each(2, 3), tickets) {
    expect best_finish(position.route)?.score() == position.best
  }
}
