// One sitting at the game. It takes the player's lines and answers with lines to print.
import printf
import ./briefing
import ./cast { Piece }
import ./coach
import ./command { Command, UndoCount }
import ./deals
import ./load { Load }
import ./page { bullet, gap, wrapped }
import ./picture
import ./plan { Plan }
import ./puzzle { Puzzle }
import ./riders { Doubt }
import ./route { Route }
import ./solver
import ./week { Day }
import ./wording

pub type Game {
  puzzle: Puzzle,
  route: Route,
  kept: Map<Puzzle, Route> = Map(),  // These are the routes of the other puzzles that were visited.
  latest_plan: Plan? = none,
  next_deal: deals.Number = 1,
  pub readonly has_quit: Bool = false,
}

pub fn Game.new(day: Day) -> Game { Game { puzzle: :weekday(day), route: Route(day.start()) } }

pub fn Game.opening(self) -> List<Text> {
  briefing.welcome() + gap() + briefing.today(@puzzle) + @scene()
}

// Returns a puzzle's route. A puzzle that hasn't been visited is at its start.
spec fn Game.route_on(self, puzzle: Puzzle) -> Route {
  if puzzle == @puzzle { @route } else { @kept.get(puzzle) else Route(puzzle.start()) }
}

spec fn is_taken_back(before: Route, count: Int, after: Route) -> Bool {
  left = (before.crossings.size - count).clamp(0, before.crossings.size)
  identical(after.start, before.start) and identical(after.crossings, before.crossings[..left])
}

pub fn Game.respond(edit self, line: Str) -> List<Text> {
  spec typed = command.parse(line, old @party())

  // Nothing that's typed in one puzzle changes another's commute.
  claim every puzzle: Puzzle {
    if puzzle != old @puzzle { identical(@route_on(puzzle), (old self).route_on(puzzle)) }
  }

  // Only a crossing, undo or restart changes the commute of the puzzle that it's typed in.
  claim if typed is not :riders(:sure(_)) | :undo(_) | :restart {
    identical(@route_on(old @puzzle), old @route)
  }

  // Undo takes back the latest crossings, as many as it's told to or else all, and no others.
  claim if typed is :undo(count) { is_taken_back(old @route, count, @route) }

  // Only next, a day's name, a plan or a deal changes the puzzle.
  claim match typed {
    :play(day) => @puzzle == :weekday(day)
    :next => @puzzle
      == if (old @puzzle).next_day() is some(day) { :weekday(day) } else { old @puzzle }
    :saturday => @puzzle
      == if old @latest_plan is some(plan) { :saturday(plan) } else { old @puzzle }
    :plan(plan) => @puzzle == :saturday(plan) or @puzzle == old @puzzle
    :deal(number) => @puzzle == :saturday(deals.plan_of(number else old @next_deal))
    else => @puzzle == old @puzzle
  }

  match command.parse(line, @party()) {
    :riders(:sure(load)) => @cross(load)
    :riders(:doubtful(doubt)) => @ask(doubt)
    :undo(count) => @undo(count)
    :flawed_undo => wrapped("Type undo alone or with a number, as in \"undo 2\".") + @prompt()
    :restart => {
      @route = Route(@puzzle.start())
      @scene()
    }
    :map => @scene()
    :who => briefing.today(@puzzle) + gap() + @prompt()
    :hint => @hint()
    :best => coach.side_by_side(@route) + gap() + @prompt()
    :help => briefing.help() + gap() + @prompt()
    :next => if @puzzle.next_day() is some(day) {
      @go_to(:weekday(day))
    } else {
      wrapped("There's no next day. Type deal for a new puzzle, or a day's name.") + @prompt()
    }
    :play(day) => @go_to(:weekday(day))
    :saturday => if @latest_plan is some(plan) {
      @go_to(:saturday(plan))
    } else {
      wrapped("Saturday has no puzzle yet. Type deal, or plan your own.") + @prompt()
    }
    :plan(plan) => @try_plan(plan)
    :flawed_plan(flaw) => wrapped(wording.flaw(flaw)) + @prompt()
    :deal(number) => @deal(number else @next_deal)
    :flawed_deal => wrapped("Type deal and a number from 1 to {deals.count}.") + @prompt()
    :quit => {
      @has_quit = true
      []
    }
    :blank => @prompt()
    :riders(:unknown(word)) => {
      labels = wording.listed(@party().map(piece => piece.label))
      wrapped(
        "No rider is called \"{printf.replace_control_chars(word)}\". Today there's {labels}. For the commands, type help."
      ) + @prompt()
    }
    :riders(:two_briefcases) => {
      wrapped("There are two briefcases today. Type case for Ada's or satchel for Zeke's.")
        + @prompt()
    }
  }
}

fn Game.party(self) -> List<Piece> {
  Load(@route.start.travelers.map(traveler => traveler.piece)).list()
}

fn Game.try_plan(edit self, plan: Plan) -> List<Text> {
  // A plan is accepted just when the solver finishes it, and a refusal changes nothing.
  claim if solver.best_finish(Route(plan.start())) is none {
    identical(self, old self)
  } else {
    @puzzle == :saturday(plan) and @latest_plan == plan
  }

  if solver.best_finish(Route(plan.start())) is none {
    return wrapped("That commute can't be finished.") + @prompt()
  }

  @go_to_plan(plan)
}

fn Game.deal(edit self, number: deals.Number) -> List<Text> {
  @next_deal = deals.after(number)
  wrapped("Puzzle {number}.") + gap() + @go_to_plan(deals.plan_of(number))
}

fn Game.go_to_plan(edit self, plan: Plan) -> List<Text> {
  @latest_plan = plan
  @go_to(:saturday(plan))
}

fn Game.go_to(edit self, puzzle: Puzzle) -> List<Text> {
  claim @puzzle == puzzle
  claim every other: Puzzle { identical(@route_on(other), (old self).route_on(other)) }

  is_under_way = not @route.crossings.is_empty() and not @route.now().is_finished()
  reminder = if puzzle != @puzzle and is_under_way {
    briefing.way_back(@puzzle, puzzle) + gap()
  } else {
    []
  }

  @kept[@puzzle] = @route
  @puzzle = puzzle
  @route = @kept.swap_remove(puzzle) else Route(puzzle.start())
  reminder + briefing.today(puzzle) + @scene()
}

fn Game.cross(edit self, load: Load) -> List<Text> {
  if @route.now().is_finished() { return wrapped("Everyone is across already.") + @prompt() }

  @route.cross(load) catch refusal {
    reasons = refusal.obstacles.flat_map(obstacle => bullet(wording.obstacle(obstacle)))
    return wrapped("The raft stays where it is.") + reasons + @prompt()
  }

  wrapped(wording.crossing(load, @route.now().raft.bank)) + @scene()
}

fn Game.ask(self, doubt: Doubt) -> List<Text> {
  if @route.now().is_finished() { return wrapped("Everyone is across already.") + @prompt() }

  offers = [doubt.as_names, doubt.as_runs].map(load => "  {riders.line_for(load)}")
  wrapped(wording.doubtful(doubt.word)) + offers + @prompt()
}

fn Game.hint(self) -> List<Text> {
  if @route.now().is_finished() { return wrapped("Everyone is across already.") + @prompt() }
  wrapped(coach.hint(@route)) + @prompt()
}

fn Game.undo(edit self, count: UndoCount) -> List<Text> {
  claim is_taken_back(old @route, count, @route)

  if @route.crossings.is_empty() { return wrapped("There's no crossing to undo.") + @prompt() }

  var lines = List<Text>()
  for done in 0..count {
    invariant is_taken_back(old @route, done, @route)

    undone = @route.undo() else break
    lines.append(wrapped("Took back the crossing of {wording.names(undone.load.list())}."))
  }

  lines + @scene()
}

fn Game.scene(self) -> List<Text> {
  verdict = if @route.now().is_finished() { coach.verdict(@route) } else { [] }
  gap() + picture.draw(@route) + gap() + verdict + @prompt()
}

fn Game.prompt(self) -> List<Text> {
  now = @route.now()
  if now.is_finished() {
    onward = if @puzzle.next_day() is some(day) {
      "next for {day.title}"
    } else {
      "deal for a new puzzle"
    }

    return wrapped("Type best to see my route, restart to try again, or {onward}.")
  }

  if not solver.can_move(now) {
    return wrapped("Stuck! No crossing can be made from here. Type undo or restart.")
  }

  number = @route.crossings.size + 1
  wrapped(
    "Crossing {number}, from block {now.raft.block} on {wording.bank_name(now.raft.bank)}, with {now.room} spaces. Who rides?"
  )
}
