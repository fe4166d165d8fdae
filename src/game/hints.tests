// What the solver tells the player: hints, the verdict and the best commute.
import ../game { Picks, Sitting, play }
import ../model { Model }
import ../solver
import ../week { Day }

test "hint and best cost nothing" {
  expect play(:monday, "a p; hint; best; map") == play(:monday, "a p; map")
  expect play(:monday, "a; a; hint; best; map") == play(:monday, "a; a; map")
}

test "following the hints makes a perfect commute" {
  var game = Sitting(each(Day.all)), answer = ""
  while not game.route().now().is_finished() {
    hint = game.play("hint")
    answer = game.play(hint.trim_prefix("Send ").cut('.').0)
    expect not answer.contains("stays where it is")
  }

  expect answer.contains("A perfect commute")
  expect game.play("hint").starts_with("Everyone is across already.")
  expect game.play("best").lines().all(line => line.size < 80)
}

test "any hint can be typed as it's written, and leads to where the day can be finished" (
  day: Day,
  picks: Picks,
) {
  set_time_limit(120s)
  var game = Sitting(day)
  if game.wander(Model(day), picks).is_finished() { return }

  before = copy game.route()
  hint = game.play("hint").trim_prefix("There's no way to finish from here. ")
  advice = hint.strip_prefix("Send ") else hint.strip_prefix("Type ") else panic("{hint}")
  _ = game.play(advice.cut('.').0)
  expect game.route() != before and solver.best_finish(game.route()) is not none
}

test "a finish with too much drift is told how much" {
  var game = Sitting(:tuesday)
  prompt = "Type best to see my route, restart to try again, or next for Wednesday."
  expect game.play("pl; p; best; op; o; od").ends_with("""

    Everyone is at work! Omar trudges 4 blocks back up and Priya strolls 5 blocks
    down.

               crossings  blocks drifted
      Yours            5              11
      My best          5              10

    That's the fewest crossings, but it can be done with 1 block less drift.
    {prompt}
    """)
  expect game.play("hint") == "Everyone is across already.\n{prompt}"
}

test "a finish with too many crossings is told how many, and best lists them all" {
  var game = Sitting(:monday)
  prompt = "Type best to see my route, restart to try again, or deal for a new puzzle."
  expect game.play("plan 2 ada 7 case omar 5; a; a; ac; a; ao").ends_with("""

    Everyone is at work! Ada steps straight onto the landing and Omar trudges 2
    blocks back up.

               crossings  blocks drifted
      Yours            5               7
      My best          3               5

    It can be done in 2 fewer crossings.
    {prompt}
    """)
  expect game.play("best") == """
           My best   block  Yours     block
      1 >  Ada case      1  Ada           1
      2 <  Ada           2  Ada           2
      3 >  Ada Omar      5  Ada case      3
      4 <                   Ada           4
      5 >                   Ada Omar      7

    {prompt}
    """
}
