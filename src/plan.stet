// A Saturday puzzle, and the line that describes it, such as "plan 2 ada 7 case omar 5".
import ./cast { Piece }
import ./commute { Commute, Ticket }

pub const min_spaces = 2
pub const max_spaces = 5
pub const min_landing = 1
pub const max_landing = 15

type Spaces = Int where min_spaces <= it <= max_spaces
type Landing = Int where min_landing <= it <= max_landing

// The tickets and their things are in the cast's order, so two plans are equal whenever they have
// the same spaces, party and landings.
pub type Plan { pub readonly room: Spaces, pub readonly tickets: List<Ticket> }

// Why a line isn't a well-formed plan.
pub type Flaw = malformed | listed_twice(Piece) | no_owner(Piece)

type Entry { piece: Piece, landing: Landing? } where piece.is_commuter() == (landing is not none)

// Reads the words after "plan", or fails with the first Flaw that applies. The plan may still be
// impossible to finish.
pub fn read(words: [Str]) -> Plan {
  room = Spaces.of(number_at(words, 0)) else fail Flaw.malformed
  var entries = List<Entry>(), at = 1
  while at < words.size {
    piece = piece_called(words[at])
    if piece.is_commuter() {
      landing = Landing.of(number_at(words, at + 1)) else fail Flaw.malformed
      entries.push(Entry { piece, landing })
      at += 2
    } else {
      entries.push(Entry { piece, landing: none })
      at += 1
    }
  }

  of_entries(room, entries)
}

fn number_at(words: [Str], at: Int) -> Int {
  words.get(at)?.parse_digits(10) else fail Flaw.malformed
}

fn piece_called(word: Str) -> Piece {
  if Piece.all.count(piece => piece.is_called(word)) > 1 { fail Flaw.malformed }
  Piece.all.first_where(piece => piece.is_called(word)) else fail Flaw.malformed
}

fn of_entries(room: Spaces, entries: [Entry]) -> Plan {
  if not entries.any(entry => entry.piece.is_commuter()) { fail Flaw.malformed }

  for index, entry in entries {
    if is_listed(entries[..index], entry.piece) { fail Flaw.listed_twice(entry.piece) }
  }

  for entry in entries {
    if not is_listed(entries, entry.piece.owner()) { fail Flaw.no_owner(entry.piece) }
  }

  Plan { room, tickets: Piece.all.filter_map(piece => ticket_of(piece, entries)) }
}

fn is_listed(entries: [Entry], piece: Piece) -> Bool { entries.any(entry => entry.piece == piece) }

// Returns none for a thing, and for a commuter who isn't listed.
fn ticket_of(commuter: Piece, entries: [Entry]) -> Ticket? {
  entry = try entries.first_where(entry => entry.piece == commuter)
  things = Piece.all.filter(piece => piece.role == :thing(commuter) and is_listed(entries, piece))
  Ticket { commuter, landing: try entry.landing, things }
}

pub fn Plan.start(self) -> Commute {
  commute.start(@room, @tickets) else panic("each pair's minder owns one of them, and so has come")
}

// Returns the line that a player would type for this plan.
pub fn Plan.line(self) -> Text {
  var line = "plan {@room}"
  for ticket in @tickets {
    line.add(" {ticket.commuter.name} {ticket.landing}")
    for thing in ticket.things { line.add(" {thing.name}") }
  }

  line
}
