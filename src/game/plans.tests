// Planning a Saturday puzzle, playing it and coming back to it.
import ../game { Sitting, play }
import ../model { Draw, Model, Spaces }
import ../route { Score }
import ../solver

test "an accepted plan goes to Saturday, whose briefing ends with the plan" {
  expect play(:monday, "plan 2 omar 5, ADA 7 and the case") == """
    SATURDAY. The office needs everyone in. The raft has 2 spaces.

              kg  landing  ashore by
      Ada     60        7          9  paddles 70 kg a block, walks back 2
        case  10        7          9  Ada's briefcase
      Omar    90        5         10  paddles 60 kg a block, walks back 5

    To share this puzzle:
      plan 2 ada 7 case omar 5

               HOME BANK        RIVER         OFFICE BANK
           Ada Omar case |[##]   ~          |  0
                         |   ~          ~   |  1
                         |          ~       |  2
                         |      ~          ~|  3
                         |  ~          ~    |  4
                         |         ~        |  5    [O]
                         |     ~          ~ |  6     ^
                         | ~          ~     |  7 [A] ^
                         |        ~         |  8  ^  ^
                         |    ~          ~  |  9  ^  ^
                         |~          ~      | 10     ^

    Crossing 1, from block 0 on the home bank, with 2 spaces. Who rides?
    """
}

test "Saturday has a weekday's commands, and no next day" {
  var game = Sitting(:monday)
  expect game.play("plan 2 ada 7 case omar 5; hint").starts_with(
    "Send Ada and the case. From here you can finish at block 5, in 3 crossings in\nall."
  )

  prompt = "Type best to see my route, restart to try again, or deal for a new puzzle."
  expect game.play("a c; a; a o").ends_with("A perfect commute. It can't be done better.\n{prompt}")
  expect game.play("next")
    == "There's no next day. Type deal for a new puzzle, or a day's name.\n{prompt}"
  expect game.play("restart") == play(:monday, "plan 2 ada 7 case omar 5; map")
}

test "a puzzle may take one crossing" {
  var game = Sitting(:tuesday)
  expect game.play("PLAN 5 satchel z 4 bicycle a 9; hint").contains("in 1 crossing in all.")
  expect game.play("a z b briefcase").contains("A perfect commute")
  expect game.play("who")
    .contains("\n\nTo share this puzzle:\n  plan 5 ada 9 bike zeke 4 satchel\n\n")
}

test "the whole cast can be planned" {
  var game = Sitting(:monday)
  expect game.play("plan 3 a 15 o 15 p 15 z 15 c b g d l s").contains("""
    - Without Ada, Zeke would read the papers in Ada's case.

    To share this puzzle:
      plan 3 ada 15 case bike omar 15 gymbag dog priya 15 lunch zeke 15 satchel
    """)
  expect game.play("p b; p; a p z; a; o s l; p; a p g; p; p c d").contains("A perfect commute")
}

test "a refused plan gets its reason and the prompt, and changes nothing" {
  malformed = """
    A plan is 2 to 5 spaces, commuters with landings from 1 to 15, and any things,
    as in "plan 2 ada 7 case omar 5".
    """
  (line, reason) = each<(Str, Str)>(
    ("plan", malformed),
    ("plan 2 ada 7 briefcase", malformed),
    ("plan 2 ada 7 dog dog a 8", "The dog is listed twice."),
    ("plan 2 ada 7 a 7", "Ada is listed twice."),
    ("plan 2 ada 7 dog lunch", "The dog can't come without Omar."),
    ("plan 2 zeke 15 satchel", "That commute can't be finished."),
    ("plan 2 ada 3 omar 1 priya 1", "That commute can't be finished."),
    ("plan 2 a 15 o 15 p 15 z 15 c b g d l s", "That commute can't be finished."),
    ("plan 4 a 15 o 5 p 7 z 8 c b g d l s", "That commute can't be finished."),
  )
  var game = Sitting(:monday)
  prompt = game.play(each("a p;", "plan 2 ada 4 omar 1 priya 1; a;"))
  before = game
  expect game.play(line) == "{reason}\n{prompt}"
  expect game == before
}

test "a refused plan leaves a lost commute to be undone and finished" {
  var game = Sitting(:monday)
  expect game.play("plan 2 ada 4 omar 1 priya 1; a; hint")
    .starts_with("There's no way to finish from here. Type undo once.")
  expect game.play("plan 2 ada 3 omar 1 priya 1; undo")
    .starts_with("Took back the crossing of Ada.")
  expect game.play("a p; a; a o").contains("A perfect commute")
  expect game.play("restart") == play(:monday, "plan 2 ada 4 omar 1 priya 1; map")
}

// Types the plan, and checks that the model can finish it by the best route if it's accepted, and
// by no route if it's refused. Returns whether it was accepted.
fn checked_plan(room: Spaces, draw: Draw) -> Bool {
  var line = "plan {room}", game = Sitting(:monday), known = Map<Model, Score?>()
  for ticket in draw.tickets() {
    for thing in ticket.things { line.add(" {thing.name}") }
    line.add(" {ticket.commuter.name} {ticket.landing}")
  }

  start = Model.of(room, draw.tickets())
  answer = game.play(line)
  if answer.starts_with("SATURDAY.") {
    best = solver.best_finish(game.route()) else panic("an accepted plan has no best route")
    expect model.is_same(game.route().now(), start) and start.is_finished_by(best.crossings)
    return true
  }

  expect answer.starts_with("That commute can't be finished.")
  best = start.best(edit known, model.search_limit) catch model.TooManyPositions(_) { return false }
  expect best is none
  false
}

test "a plan is accepted exactly when the model can finish it" (room: Spaces, draw: Draw) {
  set_time_limit(300s)
  _ = checked_plan(room, draw)
}

test "a plan with too many routes for the model to try is accepted" {
  draw = Draw { pieces: [:dog, :gymbag, :lunch, :case, :zeke], landings: [14, 14, 14, 14] }
  expect checked_plan(5, draw)
}

test "saturday goes to the latest plan that was accepted" {
  expect play(:monday, "plan 2 zeke 3; saturday") == """
    Saturday has no puzzle yet. Type deal, or plan your own.
    Crossing 1, from block 0 on the home bank, with 2 spaces. Who rides?
    """
  expect play(:monday, "plan 2 a 1; plan 2 a 2; plan 2 a 1; plan 2 z 3; friday; saturday")
    == play(:monday, "plan 2 a 1")
}

test "each Saturday puzzle keeps its commute, however its plan is typed" {
  var game = Sitting(:monday)
  under_way = game.play("plan 2 ada 7 case omar 5; a c; saturday")
  expect game.play("plan 2 ada 7 case omar 6")
    == "That commute is kept. To go back to it:\n  plan 2 ada 7 case omar 5\n\n"
      + play(:monday, "plan 2 ada 7 case omar 6")
  expect game.play("a o; plan 2 c o 5 a 7")
    == "That commute is kept. To go back to it:\n  plan 2 ada 7 case omar 6\n\n{under_way}"
  expect game.play("plan 2 ada 7 case omar 5") == under_way
  expect game.play("undo; plan 2 o 6 c a 7") == play(:monday, "plan 2 o 6 c a 7; a o; saturday")
}

test "a plan that copies a weekday has a commute of its own" {
  copied = "plan 2 ada 7 case omar 5 priya 4"
  monday = "Monday's commute is kept. Type monday to go back to it.\n\n"
  saturday = "Saturday's commute is kept. Type saturday to go back to it.\n\n"
  var game = Sitting(:monday)
  expect game.play("a p; {copied}") == monday + play(:monday, copied)
  expect game.play("a c; monday") == saturday + play(:monday, "a p; monday")
  expect game.play("saturday") == monday + play(:monday, "{copied}; a c; saturday")
}
