import ./cast { Piece }
import ./model { Model }
import ./outlook { Outlook }
import ./route { Route }
import ./solver
import ./week { Day }

fn party(number: Number) -> List<Piece> {
  plan_of(number).start().travelers.map(traveler => traveler.piece)
}

expect plans.lines().size == 300
expect plan_of(17).line() == "plan 3 ada 10 case priya 15 lunch zeke 1"
expect (after(1), after(299), after(300)) == (2, 300, 1)

test "no two puzzles are the same, and none is a weekday's" {
  var starts = Set.of(Day.all.map(day => day.start()))
  for number in 1..=300 { expect starts.add(plan_of(number).start()) }
}

test "each has three commuters and two things, and another party than the next" {
  for number in 1..=300 {
    expect party(number).count(piece => piece.is_commuter()) >= 3
    expect party(number).count(piece => not piece.is_commuter()) >= 2
    expect party(number) != party(after(number))
  }
}

// Returns the crossings of the best route, once the model has played it to the finish.
fn best_crossings(number: Number) -> Int {
  dealt = plan_of(number)
  best = solver.best_finish(Route(dealt.start())) else panic("puzzle {number} can't be finished")
  expect Model.of(dealt.room, dealt.tickets).is_finished_by(best.crossings)
  best.crossings.size
}

test "the best takes 5 crossings in puzzles 1 to 100" {
  set_time_limit(300s)
  for number in 1..=100 { expect best_crossings(number) == 5 }
}

test "the best takes 7 crossings in puzzles 101 to 200" {
  set_time_limit(300s)
  for number in 101..=200 { expect best_crossings(number) == 7 }
}

test "the best takes 9 or more crossings in the rest" {
  set_time_limit(300s)
  for number in 201..=300 { expect best_crossings(number) >= 9 }
}

// Solving after each first crossing would take many minutes. So those that the outlook has ruled
// out are counted as lost, and the others are only solved if that's still too few.
test "at least half of a puzzle's allowed first crossings leave no way to finish" {
  set_time_limit(300s)
  first = each(1, 101, 201)
  for number in first..first + 100 {
    dealt = plan_of(number)
    start = dealt.start()
    allowed = Model.of(dealt.room, dealt.tickets).allowed_groups().size

    loads = solver.loads_that_fit(start)
    var hopes = Outlook(start.travelers, loads)
    prospects = hopes.prospects(start)
    if 2 * prospects.size <= allowed { continue }

    var winning = 0
    for prospect in prospects {
      var route = Route(start)
      route.cross(loads[prospect.pick])
      if solver.best_finish(route) is not none { winning += 1 }
    }

    expect 2 * winning <= allowed
  }
}
