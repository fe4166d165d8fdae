import ./commute { Bank }
import ./helpers { flowed }
import ./model { Model }

// A game as a test plays it. Tests in other files can't see into a Game, or share methods on one.
pub type Sitting { game: Game }

pub fn Sitting.new(day: Day) -> Sitting { Sitting { game: Game(day) } }

// Begins partway through a day's commute.
pub fn Sitting.at(day: Day, route: Route) -> Sitting {
  Sitting { game: Game { puzzle: :weekday(day), route } }
}

pub fn Sitting.puzzle(self) -> Puzzle { @game.puzzle }

pub fn Sitting.route(self) -> read Route { @game.route }

pub fn Sitting.party(self) -> List<Piece> { @game.party() }

pub fn Sitting.has_quit(self) -> Bool { @game.has_quit }

pub fn Sitting.respond(edit self, line: Str) -> List<Text> { @game.respond(line) }

// Plays lines that are separated by semicolons, and returns the answer to the last.
pub fn Sitting.play(edit self, lines: Str) -> Text {
  var answer = List<Text>()
  for line in lines.split(';') { answer = @respond(line) }
  answer.join("\n")
}

pub fn play(day: Day, lines: Str) -> Text {
  var game = Sitting(day)
  game.play(lines)
}

pub fn expected_prompt(puzzle: Puzzle, now: Model, made: Int) -> Text {
  if now.is_finished() {
    onward = ["next for Tuesday", "next for Wednesday", "next for Thursday", "next for Friday"]
    next = if puzzle is :weekday(day) { onward.get(Int(day)) } else { none }
    return "restart to try again, or {next else "deal for a new puzzle"}."
  }

  if now.groups().all(group => now.after(group) is none) {
    return "Stuck! No crossing can be made from here. Type undo or restart."
  }

  bank = if now.is_across { "office" } else { "home" }
  "Crossing {made + 1}, from block {now.block} on the {bank} bank, with {now.room} spaces. Who rides?"
}

// Types the riders' names, checks the answer against the model, and returns where they got to.
pub fn Sitting.send(edit self, now: Model, riders: [Piece]) -> Model? {
  before = copy @route()
  answer = flowed(@respond(riders.map(piece => piece.label).join(" ")))
  if now.is_finished() {
    expect answer.starts_with("Everyone is across already.") and @route() == before
    return none
  }

  made = before.crossings.size
  match now.outcome(riders) {
    :refused(faults) => {
      [opening, reasons] =
        answer.split_text("The raft stays where it is.").list() else panic("{answer}")
      prompt = " {expected_prompt(@puzzle(), now, made)}"
      expect opening == "" and reasons.ends_with(prompt) and @route() == before

      bullets = reasons.trim_suffix(prompt).split_text(" - ").list()
      expected = faults.map(fault => wording.obstacle(fault))
      expect bullets[1..].map(bullet => copy bullet).sorted() == expected.sorted()
      none
    }
    :crossed(next) => {
      toward = if next.is_across { Bank.office } else { :home }
      story = wording.crossing(Load(riders), toward)
      expect story.ends_with("drifts {wording.blocks(next.block - now.block)}.")
      expect answer.starts_with("{story} {flowed(picture.draw(@route()))}")
      expect answer.ends_with(expected_prompt(@puzzle(), next, made + 1))
      expect answer.contains("Everyone is at work") == next.is_finished()
      expect model.is_same(@route().now(), next)
      next
    }
  }
}

pub type Picks = List<u8> where it.size <= 6

// Makes an allowed crossing for each pick, until none is left, and returns where they led.
pub fn Sitting.wander(edit self, start: Model, picks: [u8]) -> Model {
  var now = start
  for pick in picks {
    allowed = now.groups().filter(group => now.after(group) is not none)
    if allowed.is_empty() or now.is_finished() { break }
    now = @send(now, allowed[Int(pick) % allowed.size]) else panic("an allowed crossing is refused")
  }

  now
}

// A pick chooses among the crossings that are allowed, since few random groups are.
type Step =
  | allowed(pick: u8)
  | group(picks: [u8; 3])
  | undo
  | restart
  | next
  | play(Day)
  | saturday
  | plan(Sample)
  | deal
  | idle(Idle)

table Idle | line: Str {
  map      | "map"
  who      | "who"
  help     | "help"
  blank    | ""
  stranger | "ada xavier"
  hopeless | "plan 2 ada 3 omar 1 priya 1"
  repeated | "plan 2 ada 7 a 7"
  misdeal  | "deal 301"
}

// A few Saturday puzzles, so that a sitting often comes back to one. Each has a way to type it, and
// the plan that's printed for it.
table Sample      | typed: Str            | shared: Str {
  like_monday     | "2 p 4 o 5 c a 7"     | "2 ada 7 case omar 5 priya 4"
  one_block_later | "2 c a 7 p 4 o 6"     | "2 ada 7 case omar 6 priya 4"
  seventeenth     | "3 z 1 l c p 15 a 10" | "3 ada 10 case priya 15 lunch zeke 1"
}

fn Sample.puzzle(self) -> Puzzle { :saturday(plan.read(@shared.words().list())) }

type Steps = List<Step> where it.size <= 40

// One puzzle's position, and each earlier one with the riders who left it.
data Stack { now: Model, past: List<(Model, List<Piece>)> = [] }

fn Stack.new(puzzle: Puzzle) -> Stack {
  match puzzle {
    :weekday(day) => Stack { now: Model(day) }
    :saturday(plan) => Stack { now: Model.of(plan.room, plan.tickets) }
  }
}

fn expected_reminder(left: Puzzle, entered: Puzzle) -> Text {
  if left is :weekday(day) {
    return "{day.title}'s commute is kept. Type {day.name} to go back to it."
  }

  if entered is :weekday(_) {
    return "Saturday's commute is kept. Type saturday to go back to it."
  }

  sample = Sample.all.first_where(sample => sample.puzzle() == left) else panic("not a sample")
  "That commute is kept. To go back to it: plan {sample.shared}"
}

test "a sitting agrees with a plain stack of positions for each puzzle" (
  first_day: Day,
  steps: Steps,
) {
  set_time_limit(120s)
  var game = Sitting(first_day), puzzle = Puzzle.weekday(first_day), latest: Puzzle? = none
  var stacks = Map<Puzzle, Stack>()
  for step in steps {
    edit stack = stacks.get_or_insert(puzzle, Stack(puzzle))
    now = stack.now
    var riders = List<Piece>(), line: Text = "map", entered: Puzzle? = none, heading = List<Text>()
    match step {
      :allowed(pick) => {
        allowed = now.groups().filter(group => now.after(group) is not none)
        if not allowed.is_empty() { riders = allowed[Int(pick) % allowed.size] }
      }
      :group(picks) => for pick in picks {
        riders.push_unique(now.spots[Int(pick) % now.spots.size].piece)
      }
      :undo => { line = "undo" }
      :restart => {
        line = "restart"
        stack = Stack(puzzle)
      }
      :next => {
        line = "next"
        if puzzle is :weekday(day) and Day.all.get(Int(day) + 1) is some(tomorrow) {
          entered = :weekday(tomorrow)
        }
      }
      :play(chosen) => {
        line = chosen.title
        entered = :weekday(chosen)
      }
      :saturday => {
        line = "saturday"
        entered = latest
      }
      :plan(sample) => {
        line = "plan {sample.typed}"
        entered = sample.puzzle()
      }
      :deal => {
        line = "deal 17"
        heading.push("Puzzle 17.")
        entered = Sample.seventeenth.puzzle()
      }
      :idle(idle) => line = idle.line
    }

    if not riders.is_empty() and game.send(now, riders) is some(next) {
      stack.past.push((now, riders))
      stack.now = next
    }

    answer = flowed(game.respond(line))
    if step is :undo and stack.past.pop() is some((before, undone)) {
      expect answer.starts_with(
        "Took back the crossing of {wording.names(undone.sorted_by(piece => Int(piece)))}."
      )
      stack.now = before
    }

    if entered is some(chosen) {
      if chosen != puzzle and stack.past.size >= 1 and not stack.now.is_finished() {
        heading.push(expected_reminder(puzzle, chosen))
      }

      puzzle = chosen
      if chosen is :saturday(_) { latest = chosen }
      expect answer == flowed(heading + briefing.today(puzzle) + game.respond("map"))
    }

    today = stacks.get(puzzle) else Stack(puzzle)
    expect game.puzzle() == puzzle
      and model.is_same(game.route().now(), today.now)
      and not game.has_quit()
    expect answer.ends_with(expected_prompt(puzzle, today.now, today.past.size))
  }
}
