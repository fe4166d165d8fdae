// One sitting at the game. It takes the player's lines and answers with lines to print.
//
// It chooses what to do, and words nothing itself. The rules and each day's briefing are in
// briefing.stet, what the solver has to say is in coach.stet, and the rest is in wording.stet.
import ./briefing
import ./cast { Piece }
import ./coach
import ./command { Command, UndoCount }
import ./deals
import ./load { Load }
import ./page { gap, wrapped }
import ./picture
import ./plan { Plan }
import ./puzzle { Puzzle }
import ./route { Route }
import ./solver
import ./week { Day }
import ./wording

pub type Game {
  puzzle: Puzzle,
  route: Route,
  kept: Map<Puzzle, Route> = Map(),  // These are the routes of the other puzzles that were visited.
  latest_plan: Plan? = none,
  next_deal: deals.Number = 1,
  pub readonly has_quit: Bool = false,
}

pub fn Game.new(day: Day) -> Game { Game { puzzle: :weekday(day), route: Route(day.start()) } }

pub fn Game.opening(self) -> List<Text> {
  briefing.welcome() + gap() + briefing.today(@puzzle) + @scene()
}

// Returns a puzzle's route. A puzzle that hasn't been visited is at its start.
spec fn Game.route_on(self, puzzle: Puzzle) -> Route {
  if puzzle == @puzzle { @route } else { @kept.get(puzzle) else Route(puzzle.start()) }
}

spec fn is_taken_back(before: Route, count: Int, after: Route) -> Bool {
  left = (before.crossings.size - count).clamp(0, before.crossings.size)
  identical(after.start, before.start) and identical(after.crossings, before.crossings[..left])
}

pub fn Game.respond(edit self, line: Str) -> List<Text> {
  spec typed = command.parse(line, old @party())

  // Nothing that's typed in one puzzle changes another's commute.
  claim every puzzle: Puzzle {
    if puzzle != old @puzzle { identical(@route_on(puzzle), (old self).route_on(puzzle)) }
  }

  // Only a crossing, undo or restart changes the commute of the puzzle that it's typed in.
  claim if typed is not :riders(:sure(_)) | :undo(_) | :restart {
    identical(@route_on(old @puzzle), old @route)
  }

  // Undo takes back the latest crossings, as many as it's told to or else all, and no others.
  claim if typed is :undo(count) { is_taken_back(old @route, count, @route) }

  // Only next, a day's name, saturday, a plan or a deal changes the puzzle.
  claim match typed {
    :play(day) => @puzzle == :weekday(day)
    :next => @puzzle
      == if (old @puzzle).next_day() is some(day) { :weekday(day) } else { old @puzzle }
    :saturday => @puzzle
      == if old @latest_plan is some(plan) { :saturday(plan) } else { old @puzzle }
    :plan(plan) => @puzzle == :saturday(plan) or @puzzle == old @puzzle
    :deal(number) => @puzzle == :saturday(deals.plan_of(number else old @next_deal))
    else => @puzzle == old @puzzle
  }

  match command.parse(line, @party()) {
    :riders(:sure(_) | :doubtful(_)) | :hint if @is_finished() => @say(wording.already_across)
    :riders(:sure(load)) => @cross(load)
    :riders(:doubtful(doubt)) => wording.question(doubt) + @prompt()
    :riders(:unknown(word)) => @say(wording.unknown(word, @party()))
    :riders(:two_briefcases) => @say(wording.two_briefcases)
    :undo(count) => @undo(count)
    :flawed_undo => @say(wording.undo_usage)
    :restart => @restart()
    :map => @scene()
    :who => @show(briefing.today(@puzzle))
    :hint => @say(coach.hint(@route))
    :best => @show(coach.side_by_side(@route))
    :help => @show(briefing.help())
    :next => @go_to_next_day()
    :play(day) => @go_to(:weekday(day))
    :saturday => @go_to_saturday()
    :plan(plan) => @try_plan(plan)
    :flawed_plan(flaw) => @say(wording.flaw(flaw))
    :deal(number) => @deal(number else @next_deal)
    :flawed_deal => @say(wording.deal_usage)
    :quit => @quit()
    :blank => @prompt()
  }
}

// Lists today's party in the cast's order, and not by ticket. Passing through a Load sorts it.
fn Game.party(self) -> List<Piece> {
  Load(@route.start.travelers.map(traveler => traveler.piece)).list()
}

fn Game.is_finished(self) -> Bool { @route.now().is_finished() }

fn Game.cross(edit self, load: Load) -> List<Text> {
  @route.cross(load) catch refusal { return wording.refusal(refusal) + @prompt() }
  wrapped(wording.crossing(load, @route.now().raft.bank)) + @scene()
}

fn Game.undo(edit self, count: UndoCount) -> List<Text> {
  claim is_taken_back(old @route, count, @route)

  if @route.crossings.is_empty() { return @say(wording.nothing_to_undo) }

  var lines = List<Text>()
  for done in 0..count {
    invariant is_taken_back(old @route, done, @route)

    undone = @route.undo() else break
    lines.append(wrapped(wording.took_back(undone.load)))
  }

  lines + @scene()
}

fn Game.restart(edit self) -> List<Text> {
  @route = Route(@puzzle.start())
  @scene()
}

fn Game.go_to_next_day(edit self) -> List<Text> {
  day = @puzzle.next_day() else return @say(wording.no_next_day)
  @go_to(:weekday(day))
}

fn Game.go_to_saturday(edit self) -> List<Text> {
  plan = @latest_plan else return @say(wording.no_saturday)
  @go_to(:saturday(plan))
}

fn Game.try_plan(edit self, plan: Plan) -> List<Text> {
  // A plan is accepted just when the solver finishes it, and a refusal changes nothing.
  claim if solver.best_finish(Route(plan.start())) is none {
    identical(self, old self)
  } else {
    @puzzle == :saturday(plan) and @latest_plan == plan
  }

  if solver.best_finish(Route(plan.start())) is none { return @say(wording.hopeless_plan) }

  @go_to_plan(plan)
}

fn Game.deal(edit self, number: deals.Number) -> List<Text> {
  @next_deal = deals.after(number)
  wrapped(wording.dealt(number)) + gap() + @go_to_plan(deals.plan_of(number))
}

fn Game.go_to_plan(edit self, plan: Plan) -> List<Text> {
  @latest_plan = plan
  @go_to(:saturday(plan))
}

fn Game.go_to(edit self, puzzle: Puzzle) -> List<Text> {
  claim @puzzle == puzzle
  claim every other: Puzzle { identical(@route_on(other), (old self).route_on(other)) }

  is_under_way = not @route.crossings.is_empty() and not @is_finished()
  reminder = if puzzle != @puzzle and is_under_way {
    briefing.way_back(@puzzle, puzzle) + gap()
  } else {
    []
  }

  @kept[@puzzle] = @route
  @puzzle = puzzle
  @route = @kept.swap_remove(puzzle) else Route(puzzle.start())
  reminder + briefing.today(puzzle) + @scene()
}

fn Game.quit(edit self) -> List<Text> {
  @has_quit = true
  []
}

// Answers with a sentence or two, and then the prompt.
fn Game.say(self, sentences: Str) -> List<Text> { wrapped(sentences) + @prompt() }

// Answers with lines that are already laid out, and sets the prompt apart from them.
fn Game.show(self, take lines: List<Text>) -> List<Text> { lines + gap() + @prompt() }

fn Game.scene(self) -> List<Text> {
  verdict = if @is_finished() { coach.verdict(@route) } else { [] }
  gap() + picture.draw(@route) + gap() + verdict + @prompt()
}

fn Game.prompt(self) -> List<Text> {
  if @is_finished() { return wrapped(wording.onward(@puzzle.next_day())) }
  if not solver.can_move(@route.now()) { return wrapped(wording.stuck) }
  wrapped(wording.who_rides(@route.crossings.size + 1, @route.now()))
}
