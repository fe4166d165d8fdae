import ./command
import ./week { Day }

fn played(day: Day, lines: Str) -> Route {
  var route = Route(day.start())
  party = route.start.travelers.map(traveler => traveler.piece)
  for line in lines.split(';') {
    :cross(load) = command.parse(line, party) else panic("{line} isn't a crossing")
    route.cross(load)
  }

  route
}

test "the verdict compares the commute with the best" {
  expect verdict(played(:monday, "a p; a; a c; a; a o")).join("\n") == """
    Everyone is at work! Ada trudges 1 block back up, Omar trudges 3 blocks back up
    and Priya strolls 2 blocks down.

               crossings  blocks drifted
      Yours            5               8
      My best          5               8

    A perfect commute. It can't be done better.
    """
}

expect judgment(Score { crossings: 7, drift: 9 }, Score { crossings: 5, drift: 10 })
  == "It can be done in 2 fewer crossings."

expect judgment(Score { crossings: 5, drift: 11 }, Score { crossings: 5, drift: 10 })
  == "That's the fewest crossings, but it can be done with 1 block less drift."

test "the two routes are listed side by side" {
  expect side_by_side(played(:tuesday, "p l; p")).join("\n") == """
           My best     block  Yours        block
      1 >  Priya dog       2  Priya lunch      2
      2 <  Priya           3  Priya            3
      3 >  Omar Priya      6
      4 <  Omar            8
      5 >  Omar lunch     10
    """
}

expect hint(played(:tuesday, "p d; p"))
  == "Send Omar and Priya. From here you can finish at block 10, in 5 crossings in all."

expect hint(played(:monday, "a; a; a")) == "There's no way to finish from here. Type undo 3 times."
expect hint(played(:monday, "a p; a; a")) == "There's no way to finish from here. Type undo once."
