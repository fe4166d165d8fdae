// Reads what the player types, and tells which command it is.
import ./cast { Piece }
import ./deals
import ./plan { Flaw, Plan }
import ./riders { Riders }
import ./week { Day }

pub type Command =
  | riders(Riders)
  | undo(UndoCount)
  | flawed_undo
  | restart
  | map
  | who
  | hint
  | best
  | help
  | next
  | play(Day)
  | saturday
  | plan(Plan)
  | flawed_plan(Flaw)
  | deal(deals.Number?)
  | flawed_deal
  | quit
  | blank

pub type UndoCount = Int where it >= 1

// No short form here may be the start of a piece's name.
table keyword(word: Str) -> Command? {
  "undo" or "u"            => :undo(1)
  "restart"                => :restart
  "map" or "m"             => :map
  "hint" or "h"            => :hint
  "best"                   => :best
  "who" or "w"             => :who
  "help" or "rules" or "?" => :help
  "next" or "n"            => :next
  "saturday"               => :saturday
  "deal"                   => :deal(none)
  "quit" or "q" or "exit"  => :quit
  else                     => none
}

// A line is a keyword, a day, a plan, a deal or an undo with its number, or else the riders to
// send.
pub fn parse(line: Str, party: [Piece]) -> Command {
  // A word that could mean two riders never makes a crossing.
  claim if result is :riders(:sure(_)) {
    every word in words_of(tidied(line)), first in party, second in party {
      if first.is_called(word) and second.is_called(word) { first == second }
    }
  }

  // Riders always come from `riders.read`, so its claims hold for the line.
  claim if result is :riders(named) { identical(named, riders.read(words_of(tidied(line)), party)) }

  tidy = tidied(line)
  words = words_of(tidy)
  if words.is_empty() { return :blank }
  if words is [word] and keyword(word) is some(command) { return command }
  if words is [word] and Day.from_name(word) is some(day) { return :play(day) }
  if words[0] == "plan" {
    return Command.plan(plan.read(words[1..])) catch flaw { :flawed_plan(flaw) }
  }

  if keyword(words[0]) is some(:undo(_)) {
    return :undo(undo_count(words[1..]) else return :flawed_undo)
  }

  if words[0] == "deal" {
    return :deal(deal_number(words[1..]) else return :flawed_deal)
  }

  :riders(riders.read(words, party))
}

// A number that's too large for a Size is read as the largest, which no route's length can pass.
fn undo_count(words: [Str]) -> UndoCount? {
  match words {
    ["once"] => 1
    [digits] | [digits, "times"] => UndoCount.of(try digits.parse_size_clamped())
    else => none
  }
}

fn deal_number(words: [Str]) -> deals.Number? {
  [digits] = words else return none
  deals.Number.of(try digits.parse_digits(10))
}

fn tidied(line: Str) -> Text { line.lower_ascii().replace(",", " ") }

fn words_of(tidy: Str) -> List<Str> { tidy.words().filter(word => word != "and" and word != "the") }
