// Reads what the player types, and tells which command it is.
import ./cast { Piece }
import ./deals
import ./plan { Flaw, Plan }
import ./riders { Riders }
import ./week { Day }

pub type Command =
  | riders(Riders)
  | undo(UndoCount)
  | flawed_undo
  | restart
  | map
  | who
  | hint
  | best
  | help
  | next
  | play(Day)
  | saturday
  | plan(Plan)
  | flawed_plan(Flaw)
  | deal(deals.Number?)
  | flawed_deal
  | quit
  | blank

pub type UndoCount = Int where it >= 1

// These commands are one word, with nothing after it.
table keyword(word: Str) -> Command? {
  "restart"                => :restart
  "map" or "m"             => :map
  "hint" or "h"            => :hint
  "best"                   => :best
  "who" or "w"             => :who
  "help" or "rules" or "?" => :help
  "next" or "n"            => :next
  "saturday"               => :saturday
  "quit" or "q" or "exit"  => :quit
  else                     => none
}

// A line that's no command names riders. So no command's short form may be the start of a name.
pub fn parse(line: Str, party: [Piece]) -> Command {
  // A word that could mean two riders never makes a crossing.
  claim if result is :riders(:sure(_)) {
    every word in words_of(tidied(line)), first in party, second in party {
      if first.is_called(word) and second.is_called(word) { first == second }
    }
  }

  // Riders always come from `riders.read`, so its claims hold for the line.
  claim if result is :riders(named) { identical(named, riders.read(words_of(tidied(line)), party)) }

  tidy = tidied(line)
  words = words_of(tidy)
  match words {
    [] => :blank
    ["undo" | "u", ..] => :undo(undo_count(words[1..]) else return :flawed_undo)
    ["plan", ..] => Command.plan(plan.read(words[1..])) catch flaw { :flawed_plan(flaw) }
    ["deal"] => :deal(none)
    ["deal", ..] => :deal(deal_number(words[1..]) else return :flawed_deal)
    [word] if keyword(word) is some(command) => command
    [word] if Day.from_name(word) is some(day) => :play(day)
    else => :riders(riders.read(words, party))
  }
}

// A number that's too large for a Size is read as the largest, which no route's length can pass.
fn undo_count(words: [Str]) -> UndoCount? {
  match words {
    [] | ["once"] => 1
    [digits] | [digits, "times"] => UndoCount.of(try digits.parse_size_clamped())
    else => none
  }
}

fn deal_number(words: [Str]) -> deals.Number? {
  [digits] = words else return none
  deals.Number.of(try digits.parse_digits(10))
}

// The words borrow from this text, which saves copying each one of a long line. So the caller has
// to hold it, and `words_of` is a second step.
fn tidied(line: Str) -> Text { line.lower_ascii().replace(",", " ") }

fn words_of(tidy: Str) -> List<Str> { tidy.words().filter(word => word != "and" and word != "the") }
