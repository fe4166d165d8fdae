// Keeping the answers within the terminal's width.
import ../cast { Piece }
import ../game { Picks, Sitting, play }
import ../load { Load }
import ../model { Model }
import ../riders

test "best gives riders by their first letters if their names would be too wide" {
  expect play(:monday, "plan 5 a 14 o 7 p 9 z 15 c b g l s; p s z o g; best") == """
           My best    block  Yours      block
      1 >  a c            1  o p z s g      5
      2 <  a              2
      3 >  a o g b        5
      4 <  a              6
      5 >  a p z s l      9

    Crossing 2, from block 5 on the office bank, with 5 spaces. Who rides?
    """
}

test "best keeps the names in a table of 79 columns, but not in one of 80" {
  var game = Sitting(:monday)
  expect game.play("plan 5 a 14 o 7 p 9 z 15 c b g l s; apzsl; best").lines()[1]
    == "  1 >  Ada case                          1  Ada Priya Zeke satchel lunch      3"
  expect game.play("undo; apzsg; best").lines()[1] == "  1 >  a c            1  a p z s g      4"
}

// Lines are longest when most of the cast comes, and has the room and the time for big loads.
type Roomy = Int where 4 <= it <= 5
type Late = Int where 7 <= it <= 15

test "the answers fit in 79 columns, even with big loads" (
  room: Roomy,
  landings: [Late; 4],
  left_out: [Piece; 2],
  picks: Picks,
) {
  set_time_limit(300s)
  var line = "plan {room}", game = Sitting(:monday)
  for index, piece in Piece.all {
    if piece.is_commuter() {
      line.add(" {piece.name} {landings[index]}")
    } else if not left_out.has(piece) {
      line.add(" {piece.name}")
    }
  }

  var printed = game.respond(line)
  :saturday(planned) = game.puzzle() else return

  // After a few crossings at random, send the riders whose names are longest.
  now = game.wander(Model.of(planned.room, planned.tickets), picks)
  lines = now.allowed_groups().map(group => riders.line_for(Load(group)))
  if lines.max_by(names => names.size) is some(names) { printed.append(game.respond(names)) }

  for typed in ["best", "hint", "undo 9"] { printed.append(game.respond(typed)) }
  for text in printed { expect text.size <= 79 }
}
