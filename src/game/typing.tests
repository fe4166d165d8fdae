// The answers to the ways of naming riders, and to words that mean nothing.
import ../game { Sitting, play }
import ../week { Day }

expect play(:monday, "ada dog")
  .starts_with("No rider is called \"dog\". Today there's Ada, Omar, Priya and case.")

expect not play(:monday, "\u{1b}[2j").contains("\u{1b}")

test "a line with nothing to read gets just the prompt" {
  expect play(:tuesday, "pd;{each("", ", and the")}")
    == "Crossing 2, from block 2 on the office bank, with 2 spaces. Who rides?"
}

test "a short form gets its command's answer" {
  (short, full) = each<(Str, Str)>(("m", "map"), ("w", "who"), ("h", "hint"), ("u", "undo"))
  expect play(:tuesday, "pd; p; {short}") == play(:tuesday, "pd; p; {full}")
}

test "any line gets an answer, unless it quits" (line: Text) {
  var game = Sitting(:monday)
  expect game.respond(line).is_empty() == game.has_quit()
}

test "briefcase is Ada's case on Monday, and unknown on Tuesday" {
  expect play(:monday, "a brief").starts_with("No rider is called \"brief\".")
  expect play(:monday, "a brief; Ada and the BRIEFCASE") == play(:monday, "ada case")
  expect play(:tuesday, "omar briefcase")
    .starts_with("No rider is called \"briefcase\". Today there's Omar, Priya, lunch and dog.")
}

test "with two briefcases, the word moves nothing, whichever banks they're on" {
  (day, crossings) = each<(Day, Str)>(
    (:thursday, ""),
    (:thursday, "ada case"),
    (:thursday, "a p z; a; o b; p; a s; a; a p c"),
    (:friday, "a p z s; p"),
  )
  var game = Sitting(day)
  prompt = game.play("{crossings};")
  before = copy game.route()
  expect game.play(each("ada briefcase", "briefcase zzz"))
    == "There are two briefcases today. Type case for Ada's or satchel for Zeke's.\n{prompt}"
  expect game.play("zzz briefcase").starts_with("No rider is called \"zzz\".")
  expect game.route() == before
}

test "runs get the answers that their letters would, when made, refused or after the finish" {
  (day, runs, spaced, ending) = each<(Day, Str, Str, Str)>(
    (:monday, "ac; a; ap; a; oa; po", "a c; a; a p; a; o a; p o", "Everyone is across already."),
    (
      :friday,
      "AZSG; a; bPa; a; ac; p; Omar, pl and d",
      "a z s g; a; b p a; a; a c; p; o p l d",
      "A perfect commute",
    ),
    (
      :monday,
      "ap ax; ap pa ada; undo",
      "ax; a p; undo",
      "Took back the crossing of Ada and Priya.",
    ),
    (:tuesday, "dl; opd; op; dp; po", "d l; o p d; o p; d p; p o", "Omar isn't on the office bank"),
    (
      :monday,
      "tuesday; pd; monday; ao briefcase; thursday; ap briefcase; zpa",
      "tuesday; p d; monday; a o c; thursday; briefcase; z p a",
      "Ada paddles Priya and Zeke across",
    ),
    (
      :monday,
      "plan 5 a 9 c b z 4 s; zsba; undo; ac zb",
      "plan 5 a 9 c b z 4 s; z s b a; undo; a c z b",
      "Ada paddles Zeke, the case and the bike across",
    ),
  )
  var game = Sitting(day), twin = Sitting(day), answer = ""
  for index, line in runs.split(';').list() {
    answer = game.play(line)
    expect answer == twin.play(spaced.split(';').list()[index]) and game == twin
  }

  expect answer.contains(ending)
}

test "a run takes its letters from today's party" {
  expect play(:monday, "pd").starts_with("No rider is called \"pd\". Today there's Ada, Omar,")
  expect play(:monday, "plan 5 a 9 c b z 4 s; ap")
    .starts_with("No rider is called \"ap\". Today there's Ada, Zeke,")
}

expect play(:friday, "pla 2 a 1").starts_with("No rider is called \"2\".")

test "dog is just the dog, even on a day with Omar and the gymbag" {
  expect play(:wednesday, "omar dog") == play(:wednesday, "o d")
  expect play(:wednesday, "god") == play(:wednesday, "o g d")
}

test "bag and bags are unknown words, even where their letters could cross" {
  (before, line, word) = each<(Str, Str, Str)>(
    ("plan 5 ada 15 bike omar 15 gymbag", "omar bag", "bag"),
    ("friday", "ada bag", "bag"),
    ("friday", "priya BAGS", "bags"),
  )
  var game = Sitting(:monday)
  _ = game.play(before)
  unmoved = game
  expect game.play(line).starts_with("No rider is called \"{word}\". Today there's Ada, Omar,")
  expect game == unmoved
}
