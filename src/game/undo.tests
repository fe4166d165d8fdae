// Taking crossings back, by undo and restart.
import ../game { Sitting, play }

test "undo and restart go back" {
  expect play(:monday, "a p; a; undo; map") == play(:monday, "a p; map")
  expect play(:monday, "a p; a; restart") == play(:monday, "map")
  expect play(:monday, "undo").starts_with("There's no crossing to undo.")
}

test "a finished commute can be undone, and finished again" {
  expect play(:monday, "a p; a; a c; a; a o; undo; a o") == play(:monday, "a p; a; a c; a; a o")
}

test "undo 2 times takes back two crossings, as the hint advises" {
  var game = Sitting(:monday)
  expect game.play("omar; omar; hint").contains("Type undo 2 times.")
  expect game.play("undo 2 times")
    == "Took back the crossing of Omar.\nTook back the crossing of Omar.\n{play(:monday, "map")}"
}

test "undo with a number tells of each crossing, the latest first, and then shows the map" {
  expect play(:monday, "ap; a; a; undo once; ac; U 02") == """
    Took back the crossing of Ada and the case.
    Took back the crossing of Ada.
    {play(:monday, "ap; map")}
    """
  expect play(:monday, "ap; a; tuesday; undo 2; monday; undo 99999999999999999999999") == """
    Took back the crossing of Ada.
    Took back the crossing of Ada and Priya.
    {play(:monday, "map")}
    """
  expect play(:monday, "undo 3") == play(:monday, "undo")
}

test "undo with a number leaves every commute as that many single undos would" {
  count = each(1..=7)
  var game = Sitting(:tuesday)
  _ = game.play("p d; monday; {each("", "ap", "o; o; o", "ap; a; ac; a; ao", "deal 17; a z")}")
  var twin = copy game
  _ = game.play("undo {count}")
  _ = twin.play("undo;".repeat(count))
  expect game == twin
}

test "other words after undo get its usage and the prompt, and change nothing" {
  var game = Sitting(:monday)
  prompt = game.play(each("", "ap;"))
  before = game
  expect game.play(each("undo 0", "undo two", "u 1 2", "undo -1"))
    == "Type undo alone or with a number, as in \"undo 2\".\n{prompt}"
  expect game.play("ada undo").starts_with("No rider is called \"undo\".")
  expect game == before
}

test "undo and restart leave the other days alone" {
  expect play(:monday, "a p; next; undo").starts_with("There's no crossing to undo.")
  expect play(:monday, "a p; tuesday; p d; restart; monday; monday") == play(:monday, "a p; monday")
  expect play(:tuesday, "p d; monday; a p; restart; next") == play(:tuesday, "p d; tuesday")
  expect play(:monday, "a p; next; monday; restart; next; monday") == play(:monday, "monday")
}
