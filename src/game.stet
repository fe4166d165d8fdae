// One sitting at the game. It takes the player's lines and answers with lines to print.
import printf
import ./briefing
import ./cast { Piece }
import ./coach
import ./command { Command }
import ./load { Load }
import ./page { bullet, gap, wrapped }
import ./picture
import ./route { Route }
import ./solver
import ./week { Day }
import ./wording

pub type Game {
  day: Day,
  route: Route,
  kept: Map<Day, Route> = Map(),  // These are the routes of the other days that have been visited.
  pub readonly has_quit: Bool = false,
}

pub fn Game.new(day: Day) -> Game { Game { day, route: Route(day.start()) } }

pub fn Game.opening(self) -> List<Text> {
  briefing.welcome() + gap() + briefing.today(@day) + @scene()
}

// Returns a day's route. A day that hasn't been visited is at its start.
spec fn Game.route_on(self, day: Day) -> Route {
  if day == @day { @route } else { @kept.get(day) else Route(day.start()) }
}

pub fn Game.respond(edit self, line: Str) -> List<Text> {
  spec typed = command.parse(line, old @party())

  // Nothing that's typed on one day changes another's commute.
  claim every day: Day {
    if day != old @day { identical(@route_on(day), (old self).route_on(day)) }
  }

  // Only a crossing, undo or restart changes the commute of the day that it's typed on.
  claim if typed is not :cross(_) | :undo | :restart { identical(@route_on(old @day), old @route) }

  // Only next or a day's name changes the day.
  claim @day == match typed {
    :play(day) => day
    :next => (old @day).next() else old @day
    else => old @day
  }

  match command.parse(line, @party()) {
    :cross(load) => @cross(load)
    :undo => @undo()
    :restart => {
      @route = Route(@day.start())
      @scene()
    }
    :map => @scene()
    :who => briefing.today(@day) + gap() + @prompt()
    :hint => @hint()
    :best => coach.side_by_side(@route) + gap() + @prompt()
    :help => briefing.help() + gap() + @prompt()
    :next => if @day.next() is some(day) {
      @go_to(day)
    } else {
      wrapped("Friday is the last day. Type a day's name to go to that day.") + @prompt()
    }
    :play(day) => @go_to(day)
    :quit => {
      @has_quit = true
      []
    }
    :blank => @prompt()
    :unknown(word) => {
      labels = wording.listed(@party().map(piece => piece.label))
      wrapped(
        "No rider is called \"{printf.replace_control_chars(word)}\". Today there's {labels}. For the commands, type help."
      ) + @prompt()
    }
    :unclear => {
      wrapped("There are two briefcases today. Type case for Ada's or satchel for Zeke's.")
        + @prompt()
    }
  }
}

fn Game.party(self) -> List<Piece> {
  Load(@route.start.travelers.map(traveler => traveler.piece)).list()
}

fn Game.go_to(edit self, day: Day) -> List<Text> {
  claim @day == day
  claim every weekday: Day { identical(@route_on(weekday), (old self).route_on(weekday)) }

  is_under_way = not @route.crossings.is_empty() and not @route.now().is_finished()
  reminder = if day != @day and is_under_way {
    wrapped("{@day.title}'s commute is kept. Type {@day.name} to go back to it.") + gap()
  } else {
    []
  }

  @kept[@day] = @route
  @day = day
  @route = @kept.swap_remove(day) else Route(day.start())
  reminder + briefing.today(day) + @scene()
}

fn Game.cross(edit self, load: Load) -> List<Text> {
  if @route.now().is_finished() { return wrapped("Everyone is across already.") + @prompt() }

  @route.cross(load) catch refusal {
    reasons = refusal.obstacles.flat_map(obstacle => bullet(wording.obstacle(obstacle)))
    return wrapped("The raft stays where it is.") + reasons + @prompt()
  }

  wrapped(wording.crossing(load, @route.now().raft.bank)) + @scene()
}

fn Game.hint(self) -> List<Text> {
  if @route.now().is_finished() { return wrapped("Everyone is across already.") + @prompt() }
  wrapped(coach.hint(@route)) + @prompt()
}

fn Game.undo(edit self) -> List<Text> {
  undone = @route.undo() else return wrapped("There's no crossing to undo.") + @prompt()
  wrapped("Took back the crossing of {wording.names(undone.load.list())}.") + @scene()
}

fn Game.scene(self) -> List<Text> {
  verdict = if @route.now().is_finished() { coach.verdict(@route) } else { [] }
  gap() + picture.draw(@route) + gap() + verdict + @prompt()
}

fn Game.prompt(self) -> List<Text> {
  now = @route.now()
  if now.is_finished() {
    onward = if @day.next() is some(day) { "next for {day.title}" } else { "quit for the weekend" }

    return wrapped("Type best to see my route, restart to try again, or {onward}.")
  }

  if not solver.can_move(now) {
    return wrapped("Stuck! No crossing can be made from here. Type undo or restart.")
  }

  number = @route.crossings.size + 1
  wrapped(
    "Crossing {number}, from block {now.raft.block} on {wording.bank_name(now.raft.bank)}, with {now.room} spaces. Who rides?"
  )
}
