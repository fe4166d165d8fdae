// Asking for a hint or for the best commute.
import ../game { Picks, Sitting, play }
import ../model { Model }
import ../solver
import ../week { Day }

test "hint and best cost nothing" {
  expect play(:monday, "a p; hint; best; map") == play(:monday, "a p; map")
  expect play(:monday, "a; a; hint; best; map") == play(:monday, "a; a; map")
}

test "following the hints makes a perfect commute" {
  var game = Sitting(each(Day.all)), answer = ""
  while not game.route().now().is_finished() {
    hint = game.play("hint")
    answer = game.play(hint.trim_prefix("Send ").cut('.').0)
    expect not answer.contains("stays where it is")
  }

  expect answer.contains("A perfect commute")
  expect game.play("hint").starts_with("Everyone is across already.")
  expect game.play("best").lines().all(line => line.size < 80)
}

test "any hint can be typed as it's written, and leads to where the day can be finished" (
  day: Day,
  picks: Picks,
) {
  set_time_limit(120s)
  var game = Sitting(day)
  if game.wander(Model(day), picks).is_finished() { return }

  before = copy game.route()
  hint = game.play("hint").trim_prefix("There's no way to finish from here. ")
  advice = hint.strip_prefix("Send ") else hint.strip_prefix("Type ") else panic("{hint}")
  _ = game.play(advice.cut('.').0)
  expect game.route() != before and solver.best_finish(game.route()) is not none
}
