// The answers to help and who.
import ../briefing
import ../game { play }
import ../helpers { flowed }

test "help explains drift, runs and kept commutes" {
  expect play(:monday, "help").contains("rounded up")
  expect flowed(briefing.help())
    .contains(`run together in any order, each once, so "ap" is Ada and`)
  expect play(:monday, "help").contains("Each day keeps its commute")
}

test "help lists undo's number, and Saturday's commands" {
  command = each("undo, undo 2, restart ", "plan", "deal", "saturday")
  expect play(:monday, "help").contains("\n  {command}")
}

test "help and who answer without moving anything" {
  expect play(:monday, "a p; who").contains("Ada's briefcase")
  expect play(:monday, "a p; help; who; map") == play(:monday, "a p; map")
}
