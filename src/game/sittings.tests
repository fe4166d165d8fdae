// Generated sittings that mix the commands, played beside a plain record of what should happen.
import ../briefing
import ../cast { Piece }
import ../game { Sitting, expected_prompt }
import ../helpers { flowed, plan_from }
import ../model { Model }
import ../puzzle { Puzzle }
import ../week { Day }
import ../wording

type Step =
  | allowed(pick: u8)
  | group(picks: [u8; 3])
  | undo
  | restart
  | next
  | play(Day)
  | saturday
  | plan(Sample)
  | deal
  | idle(Idle)

type Steps = List<Step> where it.size <= 40

table Idle | line: Str {
  map      | "map"
  who      | "who"
  help     | "help"
  blank    | ""
  stranger | "ada xavier"
  hopeless | "plan 2 ada 3 omar 1 priya 1"
  repeated | "plan 2 ada 7 a 7"
  misdeal  | "deal 301"
}

// A few Saturday puzzles, so that a sitting often comes back to one. Each has a way to type it, and
// the plan that's printed for it.
table Sample      | typed: Str            | shared: Str {
  like_monday     | "2 p 4 o 5 c a 7"     | "2 ada 7 case omar 5 priya 4"
  one_block_later | "2 c a 7 p 4 o 6"     | "2 ada 7 case omar 6 priya 4"
  seventeenth     | "3 z 1 l c p 15 a 10" | "3 ada 10 case priya 15 lunch zeke 1"
}

fn Sample.puzzle(self) -> Puzzle { :saturday(plan_from(@shared)) }

// Returns those whom the step tries to send from this position, if it's a crossing.
fn Step.riders(self, now: Model) -> List<Piece> {
  match self {
    :allowed(pick) => now.pick(pick) else []
    :group(picks) => {
      var riders = List<Piece>()
      for pick in picks {
        riders.push_unique(now.spots[Int(pick) % now.spots.size].piece)
      }

      riders
    }
    else => []
  }
}

// Returns the command that the step types. A crossing is followed by a look at the map.
fn Step.line(self) -> Text {
  match self {
    :allowed(_) | :group(_) => "map"
    :undo => "undo"
    :restart => "restart"
    :next => "next"
    :play(day) => day.title
    :saturday => "saturday"
    :plan(sample) => "plan {sample.typed}"
    :deal => "deal 17"
    :idle(idle) => idle.line
  }
}

// One puzzle's position, and each earlier one with the riders who left it.
data Stack { now: Model, past: List<(Model, List<Piece>)> = [] }

fn Stack.new(puzzle: Puzzle) -> Stack {
  match puzzle {
    :weekday(day) => Stack { now: Model(day) }
    :saturday(plan) => Stack { now: Model.of(plan.room, plan.tickets) }
  }
}

// Where a sitting should have got to. `latest` is the Saturday puzzle that was entered last.
data Record {
  puzzle: Puzzle,
  stack: Stack,
  kept: Map<Puzzle, Stack> = Map(),
  latest: Puzzle? = none,
}

// What the answer to a command has to tell of, before its prompt.
type News = nothing | took_back(riders: List<Piece>) | entered(heading: List<Text>)

fn Record.new(day: Day) -> Record {
  Record { puzzle: :weekday(day), stack: Stack(:weekday(day)) }
}

fn Record.cross(edit self, riders: [Piece], next: Model) {
  @stack.past.push((@stack.now, riders))
  @stack.now = next
}

fn Record.follow(edit self, step: Step) -> News {
  match step {
    :allowed(_) | :group(_) | :idle(_) => :nothing
    :undo => {
      (before, riders) = @stack.past.pop() else return :nothing
      @stack.now = before
      :took_back(riders.sorted_by(piece => Int(piece)))
    }
    :restart => {
      @stack = Stack(@puzzle)
      :nothing
    }
    :next => {
      :weekday(day) = @puzzle else return :nothing
      @enter(:weekday(Day.all.get(Int(day) + 1) else return :nothing))
    }
    :play(day) => @enter(:weekday(day))
    :saturday => @enter(@latest else return :nothing)
    :plan(sample) => @enter(sample.puzzle())
    :deal => @enter(Sample.seventeenth.puzzle(), ["Puzzle 17."])
  }
}

fn Record.enter(edit self, chosen: Puzzle, take heading: List<Text> = []) -> News {
  if chosen != @puzzle and @stack.past.size >= 1 and not @stack.now.is_finished() {
    heading.push(expected_reminder(@puzzle, chosen))
  }

  @kept[@puzzle] = @stack
  @puzzle = chosen
  @stack = @kept.get(chosen) else Stack(chosen)
  if chosen is :saturday(_) { @latest = chosen }
  :entered(heading)
}

fn expected_reminder(left: Puzzle, entered: Puzzle) -> Text {
  if left is :weekday(day) {
    return "{day.title}'s commute is kept. Type {day.name} to go back to it."
  }

  if entered is :weekday(_) {
    return "Saturday's commute is kept. Type saturday to go back to it."
  }

  sample = Sample.all.first_where(sample => sample.puzzle() == left) else panic("not a sample")
  "That commute is kept. To go back to it: plan {sample.shared}"
}

// Checks the answer to a command, and where it has left the game.
fn check_answer(edit game: Sitting, answer: Str, news: News, record: Record) {
  match news {
    :nothing => {}
    :took_back(riders) => {
      expect answer.starts_with("Took back the crossing of {wording.names(riders)}.")
    }
    :entered(heading) => {
      expect answer == flowed(heading + briefing.today(record.puzzle) + game.respond("map"))
    }
  }

  now = record.stack.now
  expect game.puzzle() == record.puzzle and model.is_same(game.route().now(), now)
  expect not game.has_quit()
  expect answer.ends_with(expected_prompt(record.puzzle, now, record.stack.past.size))
}

test "a sitting agrees with a plain stack of positions for each puzzle" (
  first_day: Day,
  steps: Steps,
) {
  set_time_limit(120s)
  var game = Sitting(first_day), record = Record(first_day)
  for step in steps {
    riders = step.riders(record.stack.now)
    if not riders.is_empty() and game.send(record.stack.now, riders) is some(next) {
      record.cross(riders, next)
    }

    answer = flowed(game.respond(step.line()))
    news = record.follow(step)
    check_answer(edit game, answer, news, record)
  }
}
