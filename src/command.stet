// Reads what the player types.
import ./cast { Piece }
import ./deals
import ./load { Load }
import ./plan { Flaw, Plan }
import ./week { Day }

pub type Command =
  | cross(Load)
  | undo
  | restart
  | map
  | who
  | hint
  | best
  | help
  | next
  | play(Day)
  | saturday
  | plan(Plan)
  | flawed_plan(Flaw)
  | deal(deals.Number?)
  | flawed_deal
  | quit
  | blank
  | unknown(word: Text)
  | unclear  // A word could mean two riders. The only such word is "briefcase".
  | doubtful(Load, run: List<Piece>)  // The load would differ if this run were a name cut short.

// No short form here may be the start of a piece's name.
table keyword(word: Str) -> Command? {
  "undo" or "u"            => :undo
  "restart"                => :restart
  "map" or "m"             => :map
  "hint" or "h"            => :hint
  "best"                   => :best
  "who" or "w"             => :who
  "help" or "rules" or "?" => :help
  "next" or "n"            => :next
  "saturday"               => :saturday
  "deal"                   => :deal(none)
  "quit" or "q" or "exit"  => :quit
  else                     => none
}

// A line is a keyword, a day, a plan, a deal, or the names of some of the party, each of which may
// be cut short. First letters may be run together.
pub fn parse(line: Str, party: [Piece]) -> Command {
  // A word that could mean two riders never makes a crossing.
  claim if result is :cross(_) {
    every word in words_of(tidied(line)), first in party, second in party {
      if first.is_called(word) and second.is_called(word) { first == second }
    }
  }

  tidy = tidied(line)
  words = words_of(tidy)
  if words.is_empty() { return :blank }
  if words is [word] and keyword(word) is some(command) { return command }
  if words is [word] and Day.from_name(word) is some(day) { return :play(day) }
  if words[0] == "plan" {
    return Command.plan(plan.read(words[1..])) catch flaw { :flawed_plan(flaw) }
  }

  if words[0] == "deal" {
    return :deal(deal_number(words[1..]) else return :flawed_deal)
  }

  crossing(words, party)
}

fn crossing(words: [Str], party: [Piece]) -> Command {
  var riders = List<Piece>(), overlaps = List<List<Piece>>()  // These runs are also names.
  for word in words {
    if party.count(piece => piece.is_called(word)) > 1 { return :unclear }
    if party.first_where(piece => piece.is_called(word)) is some(piece) {
      riders.push(piece)
      if run_of(word, party) is some(run) { overlaps.push(run) }
    } else {
      riders.append(run_of(word, party) else return :unknown(word))
    }
  }

  sure = Load(riders)
  doubt =
    overlaps.first_where(run => run.any(piece => not sure.has(piece))) else return :cross(sure)
  for run in overlaps { riders.extend(run) }
  :doubtful(Load(riders), doubt)
}

// Returns the riders of a run, which is two or more of the party's first letters with none twice.
// A full name is never a run, or "dog" would bring Omar and the gymbag too.
fn run_of(word: Str, party: [Piece]) -> List<Piece>? {
  if word.size < 2 or party.any(piece => piece.name == word) { return none }

  var riders = List<Piece>()
  for letter in word.bytes {
    rider = try party.first_where(piece => piece.first_letter() == letter)
    if riders.has(rider) { return none }
    riders.push(rider)
  }

  riders
}

fn deal_number(words: [Str]) -> deals.Number? {
  [digits] = words else return none
  deals.Number.of(try digits.parse_digits(10))
}

fn tidied(line: Str) -> Text { line.lower_ascii().replace(",", " ") }

fn words_of(tidy: Str) -> List<Str> { tidy.words().filter(word => word != "and" and word != "the") }
