// The helpers that play the game for its tests. The tests are in game/, with a file for each
// subject.
import ./commute { Bank }
import ./helpers { flowed }
import ./model { Model }

// A game as a test plays it. Tests in other files can't see into a Game, or share methods on one.
pub type Sitting { game: Game }

pub fn Sitting.new(day: Day) -> Sitting { Sitting { game: Game(day) } }

// Begins partway through a day's commute.
pub fn Sitting.at(day: Day, route: Route) -> Sitting {
  Sitting { game: Game { puzzle: :weekday(day), route } }
}

pub fn Sitting.puzzle(self) -> Puzzle { @game.puzzle }

pub fn Sitting.route(self) -> read Route { @game.route }

pub fn Sitting.party(self) -> List<Piece> { @game.party() }

pub fn Sitting.has_quit(self) -> Bool { @game.has_quit }

pub fn Sitting.respond(edit self, line: Str) -> List<Text> { @game.respond(line) }

// Plays lines that are separated by semicolons, and returns the answer to the last.
pub fn Sitting.play(edit self, lines: Str) -> Text {
  var answer = List<Text>()
  for line in lines.split(';') { answer = @respond(line) }
  answer.join("\n")
}

pub fn play(day: Day, lines: Str) -> Text {
  var game = Sitting(day)
  game.play(lines)
}

pub fn expected_prompt(puzzle: Puzzle, now: Model, made: Int) -> Text {
  if now.is_finished() {
    onward = ["next for Tuesday", "next for Wednesday", "next for Thursday", "next for Friday"]
    next = if puzzle is :weekday(day) { onward.get(Int(day)) } else { none }
    return "restart to try again, or {next else "deal for a new puzzle"}."
  }

  if now.allowed_groups().is_empty() {
    return "Stuck! No crossing can be made from here. Type undo or restart."
  }

  bank = if now.is_across { "office" } else { "home" }
  "Crossing {made + 1}, from block {now.block} on the {bank} bank, with {now.room} spaces. Who rides?"
}

// Types the riders' names, checks the answer against the model, and returns where they got to.
pub fn Sitting.send(edit self, now: Model, riders: [Piece]) -> Model? {
  before = copy @route()
  answer = flowed(@respond(riders.map(piece => piece.label).join(" ")))
  if now.is_finished() {
    expect answer.starts_with("Everyone is across already.") and @route() == before
    return none
  }

  made = before.crossings.size
  match now.outcome(riders) {
    :refused(faults) => {
      [opening, reasons] =
        answer.split_text("The raft stays where it is.").list() else panic("{answer}")
      prompt = " {expected_prompt(@puzzle(), now, made)}"
      expect opening == "" and reasons.ends_with(prompt) and @route() == before

      bullets = reasons.trim_suffix(prompt).split_text(" - ").list()
      expected = faults.map(fault => wording.obstacle(fault))
      expect bullets[1..].map(bullet => copy bullet).sorted() == expected.sorted()
      none
    }
    :crossed(next) => {
      toward = if next.is_across { Bank.office } else { :home }
      story = wording.crossing(Load(riders), toward)
      expect story.ends_with("drifts {wording.blocks(next.block - now.block)}.")
      expect answer.starts_with("{story} {flowed(picture.draw(@route()))}")
      expect answer.ends_with(expected_prompt(@puzzle(), next, made + 1))
      expect answer.contains("Everyone is at work") == next.is_finished()
      expect model.is_same(@route().now(), next)
      next
    }
  }
}

pub type Picks = List<u8> where it.size <= 6

// Makes an allowed crossing for each pick, until none is left, and returns where they led.
pub fn Sitting.wander(edit self, start: Model, picks: [u8]) -> Model {
  var now = start
  for pick in picks {
    if now.is_finished() { break }
    riders = now.pick(pick) else break
    now = @send(now, riders) else panic("an allowed crossing is refused")
  }

  now
}
