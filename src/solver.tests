import ./model
import ./route { Score }
import ./week { Day }

table best_score(day: Day) -> Score {
  :monday    => Score { crossings: 5, drift: 8 }
  :tuesday   => Score { crossings: 5, drift: 10 }
  :wednesday => Score { crossings: 5, drift: 10 }
  :thursday  => Score { crossings: 7, drift: 11 }
  :friday    => Score { crossings: 7, drift: 12 }
}

test "every day can be finished" {
  day = each(Day.all)
  best = best_finish(Route(day.start())) else panic("{day.title} can't be finished")
  expect best.now().is_finished() and best.score() == best_score(day)
}

test "a finished route needs nothing more" {
  best = best_finish(Route(Day.monday.start())) else panic("Monday can't be finished")
  expect best_finish(best) == best
}

test "a route can be lost before it runs out of moves" {
  var route = Route(Day.monday.start())
  for _ in 0..6 { route.cross(Load([:ada])) }
  expect best_finish(route) is none and can_move(route.now())

  route.cross(Load([:ada]))
  expect not can_move(route.now())
}

test "no commute beats the solver's, from any position of the week" {
  set_time_limit(300s)
  for position in model.positions(each(Day.all)) {
    found = best_finish(position.route)
    expect found?.score() == position.best

    // Its route goes on from the player's, all the way to the finish.
    best = found else continue
    made = position.route.crossings
    expect best.start == position.route.start and best.crossings.first_items(made.size) == made
    expect best.now().is_finished()
  }
}
