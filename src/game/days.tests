// Going from one day to another, and the commutes that are kept meanwhile.
import ../briefing
import ../game { Sitting, play }
import ../week { Day }

test "the player can move on a day, or jump to one" {
  expect play(:monday, "a p; next") == play(:monday, "a p; tuesday")
  expect play(:monday, "next") == play(:friday, "tuesday")
  expect play(:monday, "a p; next; map") == play(:tuesday, "map")
  expect play(:friday, "a p z s; next") == """
    There's no next day. Type deal for a new puzzle, or a day's name.
    Crossing 2, from block 3 on the office bank, with 4 spaces. Who rides?
    """
}

expect play(:friday, "a p z s; p; o l b; a; a p c g; p; p d; next") == """
  There's no next day. Type deal for a new puzzle, or a day's name.
  Type best to see my route, restart to try again, or deal for a new puzzle.
  """

test "a day comes back as it was left, whether under way, stuck or finished" {
  (day, crossings, ending) = each<(Day, Str, Str)>(
    (:monday, "a p; a", "Crossing 3, from block 3 on the home bank, with 2 spaces. Who rides?"),
    (
      :monday,
      "omar; omar; omar",
      "Stuck! No crossing can be made from here. Type undo or restart.",
    ),
    (:tuesday, "p d; p; o p; o; o l", "restart to try again, or next for Wednesday."),
  )
  away = each("", "n", "friday; next", "thursday; a p z; hint; best; undo; undo; a; restart")
  map = play(day, "{crossings}; map")
  expect map.ends_with(ending)

  var game = Sitting(day)
  expect game.play("{crossings}; {away}; {day.title}")
    == "{briefing.today(:weekday(day)).join("\n")}\n{map}"
  expect game.play("hint") == play(day, "{crossings}; hint")
  expect game.play("best") == play(day, "{crossings}; best")
  expect game.play("undo") == play(day, "{crossings}; undo")
}

test "leaving an unfinished commute says that it's kept" {
  monday = "Monday's commute is kept. Type monday to go back to it.\n\n"
  expect play(:monday, "a p; a; n") == monday + play(:monday, "n")
  expect play(:monday, "omar; omar; omar; friday") == monday + play(:monday, "friday")
  expect play(:monday, "a p; n; monday; n") == monday + play(:monday, "n")
  expect play(:wednesday, "a z g; monday")
    .starts_with("Wednesday's commute is kept. Type wednesday to go back to it.\n\nMONDAY.")
}

test "there's no reminder without a crossing, after the finish, or on staying put" {
  expect play(:monday, "a p; undo; next").starts_with("TUESDAY.")
  expect play(:monday, "a p; restart; next").starts_with("TUESDAY.")
  expect play(:monday, "a p; next; monday").starts_with("MONDAY.")
  expect play(:tuesday, "p d; p; o p; o; o l; next").starts_with("WEDNESDAY.")
  expect play(:monday, "a p; monday").starts_with("MONDAY.")
}
