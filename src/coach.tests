import ./cast { Piece }
import ./command
import ./helpers { flowed }
import ./model { Model }
import ./week { Day }

fn played(day: Day, lines: Str) -> Route {
  var route = Route(day.start())
  party = route.start.travelers.map(traveler => traveler.piece)
  for line in lines.split(';') {
    :riders(:sure(load)) = command.parse(line, party) else panic("{line} isn't a crossing")
    route.cross(load)
  }

  route
}

test "the verdict compares the commute with the best" {
  expect verdict(played(:monday, "a p; a; a c; a; a o")).join("\n") == """
    Everyone is at work! Ada trudges 1 block back up, Omar trudges 3 blocks back up
    and Priya strolls 2 blocks down.

               crossings  blocks drifted
      Yours            5               8
      My best          5               8

    A perfect commute. It can't be done better.
    """
}

expect judgment(Score { crossings: 7, drift: 9 }, Score { crossings: 5, drift: 10 })
  == "It can be done in 2 fewer crossings."

expect judgment(Score { crossings: 5, drift: 11 }, Score { crossings: 5, drift: 10 })
  == "That's the fewest crossings, but it can be done with 1 block less drift."

test "the two routes are listed side by side" {
  expect side_by_side(played(:tuesday, "p l; p")).join("\n") == """
           My best     block  Yours        block
      1 >  Priya dog       2  Priya lunch      2
      2 <  Priya           3  Priya            3
      3 >  Omar Priya      6
      4 <  Omar            8
      5 >  Omar lunch     10
    """
}

test "a route that's longer than the best is listed in full" {
  lines = side_by_side(played(:monday, "a; a; a; a; a; a; a"))
  expect lines[5..].map(line => line.words().list().join(" "))
    == ["5 > Ada Omar 8 Ada 5", "6 < Ada 6", "7 > Ada 7"]
}

expect hint(played(:tuesday, "p d; p"))
  == "Send Omar and Priya. From here you can finish at block 10, in 5 crossings in all."

expect hint(played(:monday, "a; a; a")) == "There's no way to finish from here. Type undo 3 times."
expect hint(played(:monday, "a p; a; a")) == "There's no way to finish from here. Type undo once."

test "wherever the day can still be finished, the hint is a step toward the best finish" {
  set_time_limit(120s)
  var known = Map<Model, Score?>()
  for position in model.positions(each(Day.all)) {
    best = position.best else continue
    if position.model.is_finished() { continue }

    (advice, promise) = hint(position.route).cut('.')
    expect promise
      == " From here you can finish at block {best.drift}, in {best.crossings} crossings in all."

    :riders(:sure(load)) =
      command.parse(advice.trim_prefix("Send "), Piece.all) else panic("no riders")
    next = position.model.after(load.list()) else panic("the hinted crossing is refused")
    left = best.crossings - position.route.crossings.size - 1
    expect next.best(edit known) == Score { crossings: left, drift: best.drift }
  }
}

// Each of these hints searches from near the start, which is slow. So a day tries one route of each
// length for each number of undos.
test "once the day is lost, the hint counts the undos back to where it could last be finished" {
  set_time_limit(300s)
  var tried = Set<(Int, Int)>()
  for position in model.positions(each(Day.all)) {
    undos = position.lost_crossings
    if undos == 0 or not tried.add((position.route.crossings.size, undos)) { continue }

    times = if undos == 1 { "once" } else { "{undos} times" }
    expect hint(position.route) == "There's no way to finish from here. Type undo {times}."
  }
}

test "every finish gets its own score and the day's best, and is called perfect only if they tie" {
  set_time_limit(120s)
  positions = model.positions(each(Day.all))
  best = positions[0].best else panic("the day can't be finished")
  for position in positions.filter(position => position.model.is_finished()) {
    crossings = position.route.crossings.size
    drift = position.model.block
    words = flowed(verdict(position.route))
    expect words.contains("Yours {crossings} {drift} My best {best.crossings} {best.drift} ")
    expect words.contains("perfect") == (crossings == best.crossings and drift == best.drift)

    for spot in position.model.spots.filter(spot => spot.piece.is_commuter()) {
      leg = match (spot.block - spot.landing).sign() {
        1 => "trudges {spot.block - spot.landing} block"
        0 => "steps straight onto the landing"
        else => "strolls {spot.landing - spot.block} block"
      }

      expect words.contains("{spot.piece.label} {leg}")
    }
  }
}
