// Puts crossings and refusals into the player's words.
import ./cast { Clash, Piece }
import ./commute { Bank, Obstacle }
import ./load { Load }
import ./plan { Flaw }
import ./riders { DoubtfulWord }

pub fn name(piece: Piece) -> Text {
  if piece.is_commuter() { piece.label } else { "the {piece.label}" }
}

// Lists pieces as in "Ada, Omar and the dog".
pub fn names(pieces: [Piece]) -> Text { listed(pieces.map(piece => name(piece))) }

pub fn listed(items: [Text]) -> Text {
  last = items.last() else return "nobody"
  if items.size == 1 { last } else { "{items[..items.size - 1].join(", ")} and {last}" }
}

pub fn blocks(count: Int) -> Text { count.with_noun("block", "blocks") }

pub fn bank_name(bank: Bank) -> Text { "the {bank.name} bank" }

fn capitalized(sentence: Str) -> Text { "{sentence[..1].upper_ascii()}{sentence[1..]}" }

pub table trouble(clash: Clash) -> Str {
  :dog_eats_lunch  => "the dog would eat Priya's lunch"
  :dog_scares_zeke => "the dog would chase Zeke into the river"
  :zeke_snoops     => "Zeke would read the papers in Ada's case"
}

// Tells of a crossing that has been made, with the sum behind its drift.
pub fn crossing(load: Load, toward: Bank) -> Text {
  paddler = load.paddler() else panic("a load has crossed without a paddler")
  others = load.list().filter(piece => piece != paddler)
  way = if toward is :office { "across" } else { "back" }
  trip = if others.is_empty() { "{way} alone" } else { "{names(others)} {way}" }
  "{name(paddler)} paddles {trip}: {load.kg()} kg at {paddler.stroke} kg a block drifts {blocks(load.drift(paddler))}."
}

pub fn obstacle(obstacle: Obstacle) -> Text {
  capitalized(match obstacle {
    :not_on_bank(piece, bank) => "{name(piece)} isn't on {bank_name(bank)}, where the raft is."
    :no_paddler([]) => "the raft can't cross empty."
    :no_paddler(riders) => "{names(riders)} can't paddle."
    :overfull(riders, room) => {
      wide =
        riders.filter(piece => piece.room > 1).map(piece => " ({name(piece)} takes {piece.room})")
      "{names(riders)} would need {Load(riders).room()} spaces{wide.join("")}, and the raft has {room}."
    }
    :out_of_reach(thing) => "{name(thing.piece)} was left at block {thing.place.block}, and no rider can walk that far back upstream."
    :clash_aboard(clash) => "on the raft without {name(clash.minder)}, {trouble(clash)}."
    :clash_ashore(clash, bank) =>
      "on {bank_name(bank)} without {name(clash.minder)}, {trouble(clash)}."
    :missed_landing(late, block) => {
      walker = "{name(late.piece.owner())} can walk back {late.piece.walk()}"
      "block {block} is too far down for {name(late.piece)}: the landing is at {late.landing}, and {walker}."
    }
  })
}

pub fn flaw(flaw: Flaw) -> Text {
  capitalized(match flaw {
    :malformed => "a plan is 2 to 5 spaces, commuters with landings from 1 to 15, and any things, as in \"plan 2 ada 7 case omar 5\"."
    :listed_twice(piece) => "{name(piece)} is listed twice."
    :no_owner(thing) => "{name(thing)} can't come without {name(thing.owner())}."
  })
}

pub fn doubtful(word: DoubtfulWord) -> Text {
  "\"{word.text}\" could mean {name(word.run[0])}, or {names(word.run)}. Type one of these:"
}
