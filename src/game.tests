// Plays lines that are separated by semicolons, and returns the answer to the last.
fn Game.play(edit self, lines: Str) -> Text {
  var answer = List<Text>()
  for line in lines.split(';') { answer = @respond(line) }
  answer.join("\n")
}

fn play(day: Day, lines: Str) -> Text {
  var game = Game(day)
  game.play(lines)
}

test "a refusal gives every reason, and leaves the picture as it was" {
  var game = Game(:wednesday)
  before = game.play("map")
  expect game.play("zeke dog bike") == """
    The raft stays where it is.
    - Zeke, the bike and the dog can't paddle.
    - Zeke, the bike and the dog would need 4 spaces (the bike takes 2), and the
      raft has 3.
    - On the raft without Omar, the dog would chase Zeke into the river.
    Crossing 1, from block 0 on the home bank, with 3 spaces. Who rides?
    """
  expect game.play("map") == before
}

test "a refusal names the bank that the raft is at" {
  expect play(:monday, "ada priya; omar").contains("Omar isn't on the office bank, where the raft")
  expect play(:monday, "a p; a; priya").contains("Priya isn't on the home bank, where the raft")
}

test "undo and restart go back" {
  expect play(:monday, "a p; a; undo; map") == play(:monday, "a p; map")
  expect play(:monday, "a p; a; restart") == play(:monday, "map")
  expect play(:monday, "undo").starts_with("There's no crossing to undo.")
}

expect play(:monday, "a; a; a; a; a; a; a").contains("Stuck!")
expect play(:monday, "a p; a; a c; a; a o").contains("Everyone is at work")
expect play(:monday, "a p; a; a c; a; a o; a").starts_with("Everyone is across already.")

expect play(:monday, "ada dog")
  .starts_with("No rider is called \"dog\". Today there's Ada, Omar, Priya and case.")

expect not play(:monday, "\u{1b}[2j").contains("\u{1b}")

test "any line gets an answer, unless it quits" (line: Text) {
  var game = Game(:monday)
  expect game.respond(line).is_empty() == game.has_quit
}

test "help and who answer without moving anything" {
  expect play(:monday, "help").contains("rounded up")
  expect play(:monday, "a p; who").contains("Ada's briefcase")
  expect play(:monday, "a p; help; who; map") == play(:monday, "a p; map")
}

test "following the hints makes a perfect commute" {
  var game = Game(each(Day.all)), answer = ""
  while not game.route.now().is_finished() {
    hint = game.play("hint")
    answer = game.play(hint.trim_prefix("Send ").cut('.').0)
    expect not answer.contains("stays where it is")
  }

  expect answer.contains("A perfect commute")
  expect game.play("hint").starts_with("Everyone is across already.")
  expect game.play("best").lines().all(line => line.size < 80)
}

test "the player can move on a day, or jump to one" {
  expect play(:monday, "a p; next") == play(:friday, "tuesday")
  expect play(:monday, "a p; next; map") == play(:tuesday, "map")
  expect play(:friday, "next").starts_with("Friday is the last day.")
}
