// Puts the game's prompts and its answers to each command into the player's words.
import printf
import ./cast { Clash, Piece }
import ./commute { Bank, Commute, Obstacle, Refusal }
import ./deals
import ./load { Load }
import ./page { bullet, wrapped }
import ./plan { Flaw }
import ./riders { Doubt }
import ./week { Day }

pub fn name(piece: Piece) -> Text {
  if piece.is_commuter() { piece.label } else { "the {piece.label}" }
}

// Lists pieces as in "Ada, Omar and the dog".
pub fn names(pieces: [Piece]) -> Text { listed(pieces.map(piece => name(piece))) }

pub fn listed(items: [Text]) -> Text {
  last = items.last() else return "nobody"
  if items.size == 1 { last } else { "{items[..items.size - 1].join(", ")} and {last}" }
}

pub fn blocks(count: Int) -> Text { count.with_noun("block", "blocks") }

fn bank_name(bank: Bank) -> Text { "the {bank.name} bank" }

fn capitalized(sentence: Str) -> Text { "{sentence[..1].upper_ascii()}{sentence[1..]}" }

// Prompts

pub fn who_rides(number: Int, now: Commute) -> Text {
  "Crossing {number}, from block {now.raft.block} on {bank_name(now.raft.bank)}, with {now.room} spaces. Who rides?"
}

pub const stuck = "Stuck! No crossing can be made from here. Type undo or restart."

pub fn onward(next_day: Day?) -> Text {
  next = if next_day is some(day) { "next for {day.title}" } else { "deal for a new puzzle" }
  "Type best to see my route, restart to try again, or {next}."
}

// Naming the riders

pub fn unknown(word: Str, party: [Piece]) -> Text {
  labels = listed(party.map(piece => piece.label))
  "No rider is called \"{printf.replace_control_chars(word)}\". Today there's {labels}. For the commands, type help."
}

pub const two_briefcases =
  "There are two briefcases today. Type case for Ada's or satchel for Zeke's."

pub fn question(doubt: Doubt) -> List<Text> {
  word = doubt.word
  meanings = "\"{word.text}\" could mean {name(word.run[0])}, or {names(word.run)}."
  offers = [doubt.as_names, doubt.as_runs].map(load => "  {riders.line_for(load)}")
  wrapped("{meanings} Type one of these:") + offers
}

// Crossings

pub const already_across = "Everyone is across already."

pub table trouble(clash: Clash) -> Str {
  :dog_eats_lunch  => "the dog would eat Priya's lunch"
  :dog_scares_zeke => "the dog would chase Zeke into the river"
  :zeke_snoops     => "Zeke would read the papers in Ada's case"
}

// Tells of a crossing that has been made, with the sum behind its drift.
pub fn crossing(load: Load, toward: Bank) -> Text {
  paddler = load.paddler() else panic("a load has crossed without a paddler")
  others = load.list().filter(piece => piece != paddler)
  way = if toward is :office { "across" } else { "back" }
  trip = if others.is_empty() { "{way} alone" } else { "{names(others)} {way}" }
  "{name(paddler)} paddles {trip}: {load.kg()} kg at {paddler.stroke} kg a block drifts {blocks(load.drift(paddler))}."
}

pub fn refusal(refusal: Refusal) -> List<Text> {
  reasons = refusal.obstacles.flat_map(cause => bullet(obstacle(cause)))
  wrapped("The raft stays where it is.") + reasons
}

pub fn obstacle(obstacle: Obstacle) -> Text {
  capitalized(match obstacle {
    :not_on_bank(piece, bank) => "{name(piece)} isn't on {bank_name(bank)}, where the raft is."
    :no_paddler([]) => "the raft can't cross empty."
    :no_paddler(riders) => "{names(riders)} can't paddle."
    :overfull(riders, room) => {
      wide =
        riders.filter(piece => piece.room > 1).map(piece => " ({name(piece)} takes {piece.room})")
      "{names(riders)} would need {Load(riders).room()} spaces{wide.join("")}, and the raft has {room}."
    }
    :out_of_reach(thing) => "{name(thing.piece)} was left at block {thing.place.block}, and no rider can walk that far back upstream."
    :clash_aboard(clash) => "on the raft without {name(clash.minder)}, {trouble(clash)}."
    :clash_ashore(clash, bank) =>
      "on {bank_name(bank)} without {name(clash.minder)}, {trouble(clash)}."
    :missed_landing(late, block) => {
      walker = "{name(late.piece.owner())} can walk back {late.piece.walk()}"
      "block {block} is too far down for {name(late.piece)}: the landing is at {late.landing}, and {walker}."
    }
  })
}

// Undoing

pub fn took_back(load: Load) -> Text { "Took back the crossing of {names(load.list())}." }

pub const nothing_to_undo = "There's no crossing to undo."
pub const undo_usage = "Type undo alone or with a number, as in \"undo 2\"."

// Changing puzzles

pub const no_next_day = "There's no next day. Type deal for a new puzzle, or a day's name."
pub const no_saturday = "Saturday has no puzzle yet. Type deal, or plan your own."
pub const hopeless_plan = "That commute can't be finished."
pub const deal_usage = "Type deal and a number from 1 to {deals.count}."

pub fn dealt(number: deals.Number) -> Text { "Puzzle {number}." }

pub fn flaw(flaw: Flaw) -> Text {
  capitalized(match flaw {
    :malformed => "a plan is {plan.min_spaces} to {plan.max_spaces} spaces, commuters with landings from {plan.min_landing} to {plan.max_landing}, and any things, as in \"plan 2 ada 7 case omar 5\"."
    :listed_twice(piece) => "{name(piece)} is listed twice."
    :no_owner(thing) => "{name(thing)} can't come without {name(thing.owner())}."
  })
}
