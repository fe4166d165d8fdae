import random
import ./helpers { cast_groups, plan_from }
import ./model { Draw }

expect plan_from("2 omar 5 ada 7 case").line() == "plan 2 ada 7 case omar 5"
expect plan_from("5 satchel z 4 bicycle a 9").line() == "plan 5 ada 9 bike zeke 4 satchel"
expect plan_from("02 pri 0000000000000000000000001").line() == "plan 2 priya 1"

expect plan_from("3 s l d g b c z 15 p 14 o 13 a 12").line()
  == "plan 3 ada 12 case bike omar 13 gymbag dog priya 14 lunch zeke 15 satchel"

test "anything missing, extra, unknown, unclear or out of range comes before any other flaw" {
  line = each(
    "",
    "3",
    "ada 7",
    "1 ada 7",
    "6 ada 7",
    "+2 ada 7",
    "2 2 ada 7",
    "2 ada",
    "2 ada case 7",
    "2 ada 0",
    "2 ada 16",
    "2 ada +7",
    "2 ada 7.0",
    "2 ada7",
    "2 ada 7 7",
    "2 ada 7 case 7",
    "2 ada 99999999999999999999999",
    "2 ada 7 briefcase",
    "2 dog",
    "2 dog dog",
    "2 ada 7 ada 7 zzz",
    "2 ada 7 ada 16",
    "2 ada 7 dog omar",
  )
  expect plan_from(line) fails :malformed
}

test "the line's first repeat comes before a thing with no owner" {
  expect plan_from("2 ada 7 a 7") fails :listed_twice(:ada)
  expect plan_from("2 ada 7 dog dog a 8") fails :listed_twice(:dog)
  expect plan_from("2 lunch bike ada 7 bicycle") fails :listed_twice(:bike)
}

test "the line's first thing with no owner is named" {
  expect plan_from("2 ada 7 dog lunch") fails :no_owner(:dog)
  expect plan_from("2 lunch case ada 7 dog") fails :no_owner(:lunch)
}

test "a party makes the same plan in any order, and its line reads back" (
  room: Spaces,
  draw: Draw,
  seed: u8,
) {
  tickets = draw.tickets()
  var phrases = tickets.map(ticket => "{ticket.commuter.name} {ticket.landing}")
  for ticket in tickets { phrases.append(ticket.things.map(thing => "{thing.name}")) }
  var rng = random.new(seed)
  rng.shuffle(edit phrases)

  plan = plan_from("{room} {phrases.join(" ")}")
  expect plan == Plan { room, tickets }
  expect plan_from(plan.line().trim_prefix("plan ")) == plan
}

test "every group from the cast can start, unless it lacks a commuter or an owner" {
  for party in cast_groups() {
    line = party.map(piece => "{piece.name} {if piece.is_commuter() { "1" } else { "" }}").join(" ")
    if party.is_empty() or party.any(piece => not party.has(piece.owner())) {
      expect plan_from("2 {line}") fails _
    } else {
      started = plan_from("2 {line}").start().travelers.map(traveler => traveler.piece)
      expect started.sorted_by(piece => Int(piece)) == party
    }
  }
}
