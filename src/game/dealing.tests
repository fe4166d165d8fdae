// Being dealt a numbered puzzle.
import ../game { Sitting, play }

test "a deal prints its number, and then just what typing its plan would" {
  typed = "plan 3 ada 10 case priya 15 lunch zeke 1"
  before = each<Text>("", "a p", "plan 2 ada 7 case omar 5; a c", "{typed}; a z", "deal 17; a z")
  expect play(:monday, "{before}; deal 17") == "Puzzle 17.\n\n{play(:monday, "{before}; {typed}")}"
}

test "a number always deals the same puzzle" {
  (lines, number, shared) = each<(Str, Int, Str)>(
    ("deal", 1, "plan 3 ada 2 omar 14 gymbag priya 7 lunch zeke 9 satchel"),
    ("deal 17; az; deal", 18, "plan 5 ada 6 bike omar 9 gymbag dog priya 2 lunch zeke 6 satchel"),
    ("DEAL, the 0300", 300, "plan 3 ada 6 case bike omar 7 gymbag dog priya 13 zeke 14"),
    ("deal 300; deal", 1, "plan 3 ada 2 omar 14 gymbag priya 7 lunch zeke 9 satchel"),
  )
  answer = play(:friday, lines)
  expect answer.starts_with("Puzzle {number}.\n\n")
  expect answer.contains("To share this puzzle:\n  {shared}\n")
}

test "deal alone takes the number after the last one dealt" {
  (before, number) = each<(Str, Int)>(
    ("", 1),
    ("deal", 2),
    ("deal 200; deal 17", 18),
    ("deal 299", 300),
    ("deal 300", 1),
    ("deal 17; deal 301; plan 2 a 1; friday", 18),
    ("plan 3 ada 10 case priya 15 lunch zeke 1", 1),
  )
  expect play(:monday, "{before}; deal") == play(:monday, "deal {number}")
}

test "a dealt puzzle keeps its commute, however it's come back to" {
  under_way = play(:monday, "deal 17; a z; saturday")
  expect under_way.contains("Crossing 2, from block 2")
  expect play(:monday, "deal 17; a z; monday; saturday") == under_way
  expect play(:monday, "deal 17; a z; deal; plan 3 z 1 l c p 15 a 10") == under_way
  expect play(:monday, "deal 17; a z; deal 16; deal") == "Puzzle 17.\n\n{under_way}"
  expect play(:monday, "deal 17; a z; deal").starts_with("""
    Puzzle 18.

    That commute is kept. To go back to it:
      plan 3 ada 10 case priya 15 lunch zeke 1

    SATURDAY.
    """)
}

test "a refused deal gets the prompt, and changes nothing" {
  var game = Sitting(:friday)
  prompt = game.play(each("", "deal 17; a z;"))
  before = game
  expect game.play(each("deal 0", "deal 301", "deal dog", "deal 1 2"))
    == "Type deal and a number from 1 to 300.\n{prompt}"
  expect game == before
}
