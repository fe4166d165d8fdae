import ./commute { Bank }
import ./helpers { flowed }
import ./model { Draw, Model, Spaces }
import ./route { Score }

// A game as a test plays it. Tests in other files can't see into a Game, or share methods on one.
pub type Sitting { game: Game }

pub fn Sitting.new(day: Day) -> Sitting { Sitting { game: Game(day) } }

// Begins partway through a day's commute.
pub fn Sitting.at(day: Day, route: Route) -> Sitting {
  Sitting { game: Game { puzzle: :weekday(day), route } }
}

pub fn Sitting.puzzle(self) -> Puzzle { @game.puzzle }

pub fn Sitting.route(self) -> read Route { @game.route }

pub fn Sitting.party(self) -> List<Piece> { @game.party() }

pub fn Sitting.has_quit(self) -> Bool { @game.has_quit }

pub fn Sitting.respond(edit self, line: Str) -> List<Text> { @game.respond(line) }

// Plays lines that are separated by semicolons, and returns the answer to the last.
pub fn Sitting.play(edit self, lines: Str) -> Text {
  var answer = List<Text>()
  for line in lines.split(';') { answer = @respond(line) }
  answer.join("\n")
}

pub fn play(day: Day, lines: Str) -> Text {
  var game = Sitting(day)
  game.play(lines)
}

pub fn expected_prompt(puzzle: Puzzle, now: Model, made: Int) -> Text {
  if now.is_finished() {
    onward = ["next for Tuesday", "next for Wednesday", "next for Thursday", "next for Friday"]
    next = if puzzle is :weekday(day) { onward.get(Int(day)) } else { none }
    return "restart to try again, or {next else "deal for a new puzzle"}."
  }

  if now.groups().all(group => now.after(group) is none) {
    return "Stuck! No crossing can be made from here. Type undo or restart."
  }

  bank = if now.is_across { "office" } else { "home" }
  "Crossing {made + 1}, from block {now.block} on the {bank} bank, with {now.room} spaces. Who rides?"
}

// Types the riders' names, checks the answer against the model, and returns where they got to.
pub fn Sitting.send(edit self, now: Model, riders: [Piece]) -> Model? {
  before = copy @route()
  answer = flowed(@respond(riders.map(piece => piece.label).join(" ")))
  if now.is_finished() {
    expect answer.starts_with("Everyone is across already.") and @route() == before
    return none
  }

  made = before.crossings.size
  match now.outcome(riders) {
    :refused(faults) => {
      [opening, reasons] =
        answer.split_text("The raft stays where it is.").list() else panic("{answer}")
      prompt = " {expected_prompt(@puzzle(), now, made)}"
      expect opening == "" and reasons.ends_with(prompt) and @route() == before

      bullets = reasons.trim_suffix(prompt).split_text(" - ").list()
      expected = faults.map(fault => wording.obstacle(fault))
      expect bullets[1..].map(bullet => copy bullet).sorted() == expected.sorted()
      none
    }
    :crossed(next) => {
      toward = if next.is_across { Bank.office } else { :home }
      story = wording.crossing(Load(riders), toward)
      expect story.ends_with("drifts {wording.blocks(next.block - now.block)}.")
      expect answer.starts_with("{story} {flowed(picture.draw(@route()))}")
      expect answer.ends_with(expected_prompt(@puzzle(), next, made + 1))
      expect answer.contains("Everyone is at work") == next.is_finished()
      expect model.is_same(@route().now(), next)
      next
    }
  }
}

pub type Picks = List<u8> where it.size <= 6

// Makes an allowed crossing for each pick, until none is left, and returns where they led.
pub fn Sitting.wander(edit self, start: Model, picks: [u8]) -> Model {
  var now = start
  for pick in picks {
    allowed = now.groups().filter(group => now.after(group) is not none)
    if allowed.is_empty() or now.is_finished() { break }
    now = @send(now, allowed[Int(pick) % allowed.size]) else panic("an allowed crossing is refused")
  }

  now
}

test "the player can move on a day, or jump to one" {
  expect play(:monday, "a p; next") == play(:monday, "a p; tuesday")
  expect play(:monday, "next") == play(:friday, "tuesday")
  expect play(:monday, "a p; next; map") == play(:tuesday, "map")
  expect play(:friday, "a p z s; next") == """
    There's no next day. Type deal for a new puzzle, or a day's name.
    Crossing 2, from block 3 on the office bank, with 4 spaces. Who rides?
    """
}

test "a day comes back as it was left, whether under way, stuck or finished" {
  (day, crossings, ending) = each<(Day, Str, Str)>(
    (:monday, "a p; a", "Crossing 3, from block 3 on the home bank, with 2 spaces. Who rides?"),
    (
      :monday,
      "omar; omar; omar",
      "Stuck! No crossing can be made from here. Type undo or restart.",
    ),
    (:tuesday, "p d; p; o p; o; o l", "restart to try again, or next for Wednesday."),
  )
  away = each("", "n", "friday; next", "thursday; a p z; hint; best; undo; undo; a; restart")
  map = play(day, "{crossings}; map")
  expect map.ends_with(ending)

  var game = Sitting(day)
  expect game.play("{crossings}; {away}; {day.title}")
    == "{briefing.today(:weekday(day)).join("\n")}\n{map}"
  expect game.play("hint") == play(day, "{crossings}; hint")
  expect game.play("best") == play(day, "{crossings}; best")
  expect game.play("undo") == play(day, "{crossings}; undo")
}

test "leaving an unfinished commute says that it's kept" {
  monday = "Monday's commute is kept. Type monday to go back to it.\n\n"
  expect play(:monday, "a p; a; n") == monday + play(:monday, "n")
  expect play(:monday, "omar; omar; omar; friday") == monday + play(:monday, "friday")
  expect play(:monday, "a p; n; monday; n") == monday + play(:monday, "n")
  expect play(:wednesday, "a z g; monday")
    .starts_with("Wednesday's commute is kept. Type wednesday to go back to it.\n\nMONDAY.")
}

test "there's no reminder without a crossing, after the finish, or on staying put" {
  expect play(:monday, "a p; undo; next").starts_with("TUESDAY.")
  expect play(:monday, "a p; restart; next").starts_with("TUESDAY.")
  expect play(:monday, "a p; next; monday").starts_with("MONDAY.")
  expect play(:tuesday, "p d; p; o p; o; o l; next").starts_with("WEDNESDAY.")
  expect play(:monday, "a p; monday").starts_with("MONDAY.")
}

test "an accepted plan goes to Saturday, whose briefing ends with the plan" {
  expect play(:monday, "plan 2 omar 5, ADA 7 and the case") == """
    SATURDAY. The office needs everyone in. The raft has 2 spaces.

              kg  landing  ashore by
      Ada     60        7          9  paddles 70 kg a block, walks back 2
        case  10        7          9  Ada's briefcase
      Omar    90        5         10  paddles 60 kg a block, walks back 5

    To share this puzzle:
      plan 2 ada 7 case omar 5

               HOME BANK        RIVER         OFFICE BANK
           Ada Omar case |[##]   ~          |  0
                         |   ~          ~   |  1
                         |          ~       |  2
                         |      ~          ~|  3
                         |  ~          ~    |  4
                         |         ~        |  5    [O]
                         |     ~          ~ |  6     ^
                         | ~          ~     |  7 [A] ^
                         |        ~         |  8  ^  ^
                         |    ~          ~  |  9  ^  ^
                         |~          ~      | 10     ^

    Crossing 1, from block 0 on the home bank, with 2 spaces. Who rides?
    """
}

test "Saturday has a weekday's commands, and no next day" {
  var game = Sitting(:monday)
  expect game.play("plan 2 ada 7 case omar 5; hint").starts_with(
    "Send Ada and the case. From here you can finish at block 5, in 3 crossings in\nall."
  )

  prompt = "Type best to see my route, restart to try again, or deal for a new puzzle."
  expect game.play("a c; a; a o").ends_with("A perfect commute. It can't be done better.\n{prompt}")
  expect game.play("next")
    == "There's no next day. Type deal for a new puzzle, or a day's name.\n{prompt}"
  expect game.play("restart") == play(:monday, "plan 2 ada 7 case omar 5; map")
}

test "a puzzle may take one crossing" {
  var game = Sitting(:tuesday)
  expect game.play("PLAN 5 satchel z 4 bicycle a 9; hint").contains("in 1 crossing in all.")
  expect game.play("a z b briefcase").contains("A perfect commute")
  expect game.play("who")
    .contains("\n\nTo share this puzzle:\n  plan 5 ada 9 bike zeke 4 satchel\n\n")
}

test "a refused plan leaves a lost commute to be undone and finished" {
  var game = Sitting(:monday)
  expect game.play("plan 2 ada 4 omar 1 priya 1; a; hint")
    .starts_with("There's no way to finish from here. Type undo once.")
  expect game.play("plan 2 ada 3 omar 1 priya 1; undo")
    .starts_with("Took back the crossing of Ada.")
  expect game.play("a p; a; a o").contains("A perfect commute")
  expect game.play("restart") == play(:monday, "plan 2 ada 4 omar 1 priya 1; map")
}

test "the whole cast can be planned" {
  var game = Sitting(:monday)
  expect game.play("plan 3 a 15 o 15 p 15 z 15 c b g d l s").contains("""
    - Without Ada, Zeke would read the papers in Ada's case.

    To share this puzzle:
      plan 3 ada 15 case bike omar 15 gymbag dog priya 15 lunch zeke 15 satchel
    """)
  expect game.play("p b; p; a p z; a; o s l; p; a p g; p; p c d").contains("A perfect commute")
}

test "a refused plan gets its reason and the prompt, and changes nothing" {
  malformed = """
    A plan is 2 to 5 spaces, commuters with landings from 1 to 15, and any things,
    as in "plan 2 ada 7 case omar 5".
    """
  (line, reason) = each<(Str, Str)>(
    ("plan", malformed),
    ("plan 2 ada 7 briefcase", malformed),
    ("plan 2 ada 7 dog dog a 8", "The dog is listed twice."),
    ("plan 2 ada 7 a 7", "Ada is listed twice."),
    ("plan 2 ada 7 dog lunch", "The dog can't come without Omar."),
    ("plan 2 zeke 15 satchel", "That commute can't be finished."),
    ("plan 2 ada 3 omar 1 priya 1", "That commute can't be finished."),
    ("plan 2 a 15 o 15 p 15 z 15 c b g d l s", "That commute can't be finished."),
    ("plan 4 a 15 o 5 p 7 z 8 c b g d l s", "That commute can't be finished."),
  )
  var game = Sitting(:monday)
  prompt = game.play(each("a p;", "plan 2 ada 4 omar 1 priya 1; a;"))
  before = game
  expect game.play(line) == "{reason}\n{prompt}"
  expect game == before
}

// Types the plan, and checks that the model can finish it by the best route if it's accepted, and
// by no route if it's refused. Returns whether it was accepted.
fn checked_plan(room: Spaces, draw: Draw) -> Bool {
  var line = "plan {room}", game = Sitting(:monday), known = Map<Model, Score?>()
  for ticket in draw.tickets() {
    for thing in ticket.things { line.add(" {thing.name}") }
    line.add(" {ticket.commuter.name} {ticket.landing}")
  }

  start = Model.of(room, draw.tickets())
  answer = game.play(line)
  if answer.starts_with("SATURDAY.") {
    best = solver.best_finish(game.route()) else panic("an accepted plan has no best route")
    expect model.is_same(game.route().now(), start) and start.is_finished_by(best.crossings)
    return true
  }

  expect answer.starts_with("That commute can't be finished.")
  best = start.best(edit known, model.search_limit) catch model.TooManyPositions(_) { return false }
  expect best is none
  false
}

test "a plan is accepted exactly when the model can finish it" (room: Spaces, draw: Draw) {
  set_time_limit(300s)
  _ = checked_plan(room, draw)
}

test "a plan with too many routes for the model to try is accepted" {
  draw = Draw { pieces: [:dog, :gymbag, :lunch, :case, :zeke], landings: [14, 14, 14, 14] }
  expect checked_plan(5, draw)
}

test "saturday goes to the latest plan that was accepted" {
  expect play(:monday, "plan 2 zeke 3; saturday") == """
    Saturday has no puzzle yet. Type deal, or plan your own.
    Crossing 1, from block 0 on the home bank, with 2 spaces. Who rides?
    """
  expect play(:monday, "plan 2 a 1; plan 2 a 2; plan 2 a 1; plan 2 z 3; friday; saturday")
    == play(:monday, "plan 2 a 1")
}

test "each Saturday puzzle keeps its commute, however its plan is typed" {
  var game = Sitting(:monday)
  under_way = game.play("plan 2 ada 7 case omar 5; a c; saturday")
  expect game.play("plan 2 ada 7 case omar 6")
    == "That commute is kept. To go back to it:\n  plan 2 ada 7 case omar 5\n\n"
      + play(:monday, "plan 2 ada 7 case omar 6")
  expect game.play("a o; plan 2 c o 5 a 7")
    == "That commute is kept. To go back to it:\n  plan 2 ada 7 case omar 6\n\n{under_way}"
  expect game.play("plan 2 ada 7 case omar 5") == under_way
  expect game.play("undo; plan 2 o 6 c a 7") == play(:monday, "plan 2 o 6 c a 7; a o; saturday")
}

test "a plan that copies a weekday has a commute of its own" {
  copied = "plan 2 ada 7 case omar 5 priya 4"
  monday = "Monday's commute is kept. Type monday to go back to it.\n\n"
  saturday = "Saturday's commute is kept. Type saturday to go back to it.\n\n"
  var game = Sitting(:monday)
  expect game.play("a p; {copied}") == monday + play(:monday, copied)
  expect game.play("a c; monday") == saturday + play(:monday, "a p; monday")
  expect game.play("saturday") == monday + play(:monday, "{copied}; a c; saturday")
}

test "a deal prints its number, and then just what typing its plan would" {
  typed = "plan 3 ada 10 case priya 15 lunch zeke 1"
  before = each<Text>("", "a p", "plan 2 ada 7 case omar 5; a c", "{typed}; a z", "deal 17; a z")
  expect play(:monday, "{before}; deal 17") == "Puzzle 17.\n\n{play(:monday, "{before}; {typed}")}"
}

test "deal alone takes the number after the last one dealt" {
  (before, number) = each<(Str, Int)>(
    ("", 1),
    ("deal", 2),
    ("deal 200; deal 17", 18),
    ("deal 299", 300),
    ("deal 300", 1),
    ("deal 17; deal 301; plan 2 a 1; friday", 18),
    ("plan 3 ada 10 case priya 15 lunch zeke 1", 1),
  )
  expect play(:monday, "{before}; deal") == play(:monday, "deal {number}")
}

test "a dealt puzzle keeps its commute, however it's come back to" {
  under_way = play(:monday, "deal 17; a z; saturday")
  expect under_way.contains("Crossing 2, from block 2")
  expect play(:monday, "deal 17; a z; monday; saturday") == under_way
  expect play(:monday, "deal 17; a z; deal; plan 3 z 1 l c p 15 a 10") == under_way
  expect play(:monday, "deal 17; a z; deal 16; deal") == "Puzzle 17.\n\n{under_way}"
  expect play(:monday, "deal 17; a z; deal").starts_with("""
    Puzzle 18.

    That commute is kept. To go back to it:
      plan 3 ada 10 case priya 15 lunch zeke 1

    SATURDAY.
    """)
}

test "a refused deal gets the prompt, and changes nothing" {
  var game = Sitting(:friday)
  prompt = game.play(each("", "deal 17; a z;"))
  before = game
  expect game.play(each("deal 0", "deal 301", "deal dog", "deal 1 2"))
    == "Type deal and a number from 1 to 300.\n{prompt}"
  expect game == before
}

expect play(:friday, "a p z s; p; o l b; a; a p c g; p; p d; next") == """
  There's no next day. Type deal for a new puzzle, or a day's name.
  Type best to see my route, restart to try again, or deal for a new puzzle.
  """

// A pick chooses among the crossings that are allowed, since few random groups are.
type Step =
  | allowed(pick: u8)
  | group(picks: [u8; 3])
  | undo
  | restart
  | next
  | play(Day)
  | saturday
  | plan(Sample)
  | deal
  | idle(Idle)

table Idle | line: Str {
  map      | "map"
  who      | "who"
  help     | "help"
  blank    | ""
  stranger | "ada xavier"
  hopeless | "plan 2 ada 3 omar 1 priya 1"
  repeated | "plan 2 ada 7 a 7"
  misdeal  | "deal 301"
}

// A few Saturday puzzles, so that a sitting often comes back to one. Each has a way to type it, and
// the plan that's printed for it.
table Sample      | typed: Str            | shared: Str {
  like_monday     | "2 p 4 o 5 c a 7"     | "2 ada 7 case omar 5 priya 4"
  one_block_later | "2 c a 7 p 4 o 6"     | "2 ada 7 case omar 6 priya 4"
  seventeenth     | "3 z 1 l c p 15 a 10" | "3 ada 10 case priya 15 lunch zeke 1"
}

fn Sample.puzzle(self) -> Puzzle { :saturday(plan.read(@shared.words().list())) }

type Steps = List<Step> where it.size <= 40

// One puzzle's position, and each earlier one with the riders who left it.
data Stack { now: Model, past: List<(Model, List<Piece>)> = [] }

fn Stack.new(puzzle: Puzzle) -> Stack {
  match puzzle {
    :weekday(day) => Stack { now: Model(day) }
    :saturday(plan) => Stack { now: Model.of(plan.room, plan.tickets) }
  }
}

fn expected_reminder(left: Puzzle, entered: Puzzle) -> Text {
  if left is :weekday(day) {
    return "{day.title}'s commute is kept. Type {day.name} to go back to it."
  }

  if entered is :weekday(_) {
    return "Saturday's commute is kept. Type saturday to go back to it."
  }

  sample = Sample.all.first_where(sample => sample.puzzle() == left) else panic("not a sample")
  "That commute is kept. To go back to it: plan {sample.shared}"
}

test "a sitting agrees with a plain stack of positions for each puzzle" (
  first_day: Day,
  steps: Steps,
) {
  set_time_limit(120s)
  var game = Sitting(first_day), puzzle = Puzzle.weekday(first_day), latest: Puzzle? = none
  var stacks = Map<Puzzle, Stack>()
  for step in steps {
    edit stack = stacks.get_or_insert(puzzle, Stack(puzzle))
    now = stack.now
    var riders = List<Piece>(), line: Text = "map", entered: Puzzle? = none, heading = List<Text>()
    match step {
      :allowed(pick) => {
        allowed = now.groups().filter(group => now.after(group) is not none)
        if not allowed.is_empty() { riders = allowed[Int(pick) % allowed.size] }
      }
      :group(picks) => for pick in picks {
        riders.push_unique(now.spots[Int(pick) % now.spots.size].piece)
      }
      :undo => { line = "undo" }
      :restart => {
        line = "restart"
        stack = Stack(puzzle)
      }
      :next => {
        line = "next"
        if puzzle is :weekday(day) and Day.all.get(Int(day) + 1) is some(tomorrow) {
          entered = :weekday(tomorrow)
        }
      }
      :play(chosen) => {
        line = chosen.title
        entered = :weekday(chosen)
      }
      :saturday => {
        line = "saturday"
        entered = latest
      }
      :plan(sample) => {
        line = "plan {sample.typed}"
        entered = sample.puzzle()
      }
      :deal => {
        line = "deal 17"
        heading.push("Puzzle 17.")
        entered = Sample.seventeenth.puzzle()
      }
      :idle(idle) => line = idle.line
    }

    if not riders.is_empty() and game.send(now, riders) is some(next) {
      stack.past.push((now, riders))
      stack.now = next
    }

    answer = flowed(game.respond(line))
    if step is :undo and stack.past.pop() is some((before, undone)) {
      expect answer.starts_with(
        "Took back the crossing of {wording.names(undone.sorted_by(piece => Int(piece)))}."
      )
      stack.now = before
    }

    if entered is some(chosen) {
      if chosen != puzzle and stack.past.size >= 1 and not stack.now.is_finished() {
        heading.push(expected_reminder(puzzle, chosen))
      }

      puzzle = chosen
      if chosen is :saturday(_) { latest = chosen }
      expect answer == flowed(heading + briefing.today(puzzle) + game.respond("map"))
    }

    today = stacks.get(puzzle) else Stack(puzzle)
    expect game.puzzle() == puzzle
      and model.is_same(game.route().now(), today.now)
      and not game.has_quit()
    expect answer.ends_with(expected_prompt(puzzle, today.now, today.past.size))
  }
}
