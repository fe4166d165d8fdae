// Reads what the player types.
import ./cast { Piece }
import ./deals
import ./load { Load }
import ./plan { Flaw, Plan }
import ./week { Day }

pub type Command =
  | cross(Load)
  | undo(UndoCount)
  | flawed_undo
  | restart
  | map
  | who
  | hint
  | best
  | help
  | next
  | play(Day)
  | saturday
  | plan(Plan)
  | flawed_plan(Flaw)
  | deal(deals.Number?)
  | flawed_deal
  | quit
  | blank
  | unknown(word: Text)
  | unclear  // A word could mean two riders. The only such word is "briefcase".
  | doubtful(Doubt)

pub type UndoCount = Int where it >= 1

// A line whose riders depend on whether some of its words are names cut short or runs. `run` is the
// first of those words that makes a difference.
pub data Doubt { run: List<Piece>, as_names: Load, as_runs: Load }

// No short form here may be the start of a piece's name.
table keyword(word: Str) -> Command? {
  "undo" or "u"            => :undo(1)
  "restart"                => :restart
  "map" or "m"             => :map
  "hint" or "h"            => :hint
  "best"                   => :best
  "who" or "w"             => :who
  "help" or "rules" or "?" => :help
  "next" or "n"            => :next
  "saturday"               => :saturday
  "deal"                   => :deal(none)
  "quit" or "q" or "exit"  => :quit
  else                     => none
}

// A line is a keyword, a day, a plan, a deal or an undo with its number, or the names of some of
// the party, each of which may be cut short. First letters may be run together.
pub fn parse(line: Str, party: [Piece]) -> Command {
  // A word that could mean two riders never makes a crossing.
  claim if result is :cross(_) {
    every word in words_of(tidied(line)), first in party, second in party {
      if first.is_called(word) and second.is_called(word) { first == second }
    }
  }

  // Every crossing or doubt comes from `crossing`, so its claims hold for the line.
  claim if result is :cross(_) | :doubtful(_) {
    identical(result, crossing(words_of(tidied(line)), party))
  }

  tidy = tidied(line)
  words = words_of(tidy)
  if words.is_empty() { return :blank }
  if words is [word] and keyword(word) is some(command) { return command }
  if words is [word] and Day.from_name(word) is some(day) { return :play(day) }
  if words[0] == "plan" {
    return Command.plan(plan.read(words[1..])) catch flaw { :flawed_plan(flaw) }
  }

  if keyword(words[0]) is some(:undo(_)) {
    return :undo(undo_count(words[1..]) else return :flawed_undo)
  }

  if words[0] == "deal" {
    return :deal(deal_number(words[1..]) else return :flawed_deal)
  }

  crossing(words, party)
}

fn crossing(words: [Str], party: [Piece]) -> Command {
  // A crossing takes just those whom its words name, and a run names them by its letters.
  claim if result is :cross(load) {
    every piece: Piece { load.has(piece) == is_named(piece, words, party) }
  }

  // No crossing is made if reading a run as a name would leave one of its riders behind.
  claim if result is :cross(load) {
    every piece: Piece {
      if load.has(piece) { is_surely_named(piece, words, party) }
    }
  }

  // A doubt has both readings of the whole line.
  claim if result is :doubtful(doubt) {
    every piece: Piece {
      doubt.as_names.has(piece) == is_surely_named(piece, words, party)
        and doubt.as_runs.has(piece) == is_named(piece, words, party)
    }
  }

  // They differ by a rider of the run that's asked about.
  claim if result is :doubtful(doubt) {
    any piece in doubt.run { doubt.as_runs.has(piece) and not doubt.as_names.has(piece) }
  }

  // A line whose words each have a meaning is a crossing or a doubt, and any other is neither.
  claim (result is :cross(_) | :doubtful(_)) == every word in words { is_understood(word, party) }

  var riders = List<Piece>(), overlaps = List<List<Piece>>()  // These runs are also names.
  for at, word in words {
    invariant every piece: Piece {
      (riders.has(piece) or overlaps.any(run => run.has(piece)))
        == is_named(piece, words[..at], party)
    }

    invariant every piece: Piece {
      riders.has(piece) == is_surely_named(piece, words[..at], party)
    }

    if party.count(piece => piece.is_called(word)) > 1 { return :unclear }
    if party.first_where(piece => piece.is_called(word)) is some(piece) {
      riders.push(piece)
      if run_of(word, party) is some(run) { overlaps.push(run) }
    } else {
      riders.append(run_of(word, party) else return :unknown(word))
    }
  }

  as_names = Load(riders)
  first = overlaps.first_where(run => run.any(piece => not as_names.has(piece)))
    else return :cross(as_names)
  as_runs =
    Load(Piece.all.filter(piece => riders.has(piece) or overlaps.any(run => run.has(piece))))
  :doubtful(Doubt { run: first, as_names, as_runs })
}

// Returns the riders of a run, which is two or more of the party's first letters with none twice.
// A full name is never a run, or "dog" would bring Omar and the gymbag too. Nor is "bag" or
// "bags", since the briefing speaks of dry bags.
fn run_of(word: Str, party: [Piece]) -> List<Piece>? {
  claim (result is not none) == is_run(word, party)
  claim if result is some(run) {
    every piece: Piece {
      run.has(piece) == (party.has(piece) and word.bytes.has(piece.first_letter()))
    }
  }

  if word.size < 2 or party.any(piece => piece.name == word) { return none }
  if word == "bag" or word == "bags" { return none }

  var riders = List<Piece>()
  for letter in word.bytes {
    rider = try party.first_where(piece => piece.first_letter() == letter)
    if riders.has(rider) { return none }
    riders.push(rider)
  }

  riders
}

spec fn is_run(word: Str, party: [Piece]) -> Bool {
  word.size >= 2
    and word != "bag"
    and word != "bags"
    and (every piece in party { piece.name != word })
    and (every letter in word.bytes {
      any piece in party { piece.first_letter() == letter }
    })
    and every i in 0..word.size, j in 0..i { word[i] != word[j] }
}

spec fn is_understood(word: Str, party: [Piece]) -> Bool {
  called = party.count(piece => piece.is_called(word))
  called == 1 or (called == 0 and is_run(word, party))
}

spec fn is_named(piece: Piece, words: [Str], party: [Piece]) -> Bool {
  party.has(piece) and any word in words {
    if is_run(word, party) { word.bytes.has(piece.first_letter()) } else { piece.is_called(word) }
  }
}

// Here a word is only read as a run if it's nobody's name.
spec fn is_surely_named(piece: Piece, words: [Str], party: [Piece]) -> Bool {
  party.has(piece) and any word in words {
    piece.is_called(word)
      or (word.bytes.has(piece.first_letter())
        and every other in party { not other.is_called(word) })
  }
}

// A letter on its own names just the rider whom it names in a run.
pub proof fn a_letter_alone_names_the_same_rider(word: Str, piece: Piece) {
  require word.size == 1

  claim piece.is_called(word) == word.bytes.has(piece.first_letter())
}

// Returns a line that names just these riders, and leaves no doubt.
pub fn line_for(load: Load) -> Text { load.list().map(piece => piece.name).join(" ") }

// A number that's too large for a Size is read as the largest, which no route's length can pass.
fn undo_count(words: [Str]) -> UndoCount? {
  match words {
    ["once"] => 1
    [digits] | [digits, "times"] => UndoCount.of(try digits.parse_size_clamped())
    else => none
  }
}

fn deal_number(words: [Str]) -> deals.Number? {
  [digits] = words else return none
  deals.Number.of(try digits.parse_digits(10))
}

fn tidied(line: Str) -> Text { line.lower_ascii().replace(",", " ") }

fn words_of(tidy: Str) -> List<Str> { tidy.words().filter(word => word != "and" and word != "the") }
