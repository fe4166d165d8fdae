// Where everyone is, and the rules of a crossing.
import ./cast { Clash, Piece }
import ./load { Load }

part rulebook

pub type Bank = home | office

pub fn Bank.opposite(self) -> Bank {
  if self is :home { :office } else { :home }
}

// Blocks are counted downstream from the start.
pub data Place { bank: Bank, block: Int }

// A commuter's landing on the office bank, and the things that they're bringing to it.
pub data Ticket { commuter: Piece, landing: Int, things: List<Piece> = [] }

pub data Traveler { piece: Piece, landing: Int, place: Place }

// Returns the farthest block at which the traveler can come ashore and still get to their landing.
pub fn Traveler.last_block(self) -> Int { @landing + @piece.walk() }

// The state of a commute between two crossings.
pub type Commute {
  pub readonly room: Int,  // This is the number of spaces on the raft.
  pub readonly raft: Place,
  pub readonly travelers: List<Traveler>,
}
  // Everyone and everything is in exactly one place.
  claim is_each_listed_once(@travelers)

  // Those who can't be left together never are.
  claim is_peaceful(@travelers)

  // Nobody is ashore too far down to walk back to their landing, or has watched it slip past.
  claim every traveler in @travelers { is_in_time(traveler, @raft) }

  // Nobody has to walk upstream to get to the raft.
  claim every traveler in @travelers { traveler.place.block <= @raft.block }

  // No commuter is left behind on the home bank.
  claim every traveler in @travelers {
    if traveler.piece.role is :commuter(_) and traveler.place.bank is :home {
      traveler.place.block == @raft.block
    }
  }

// One reason why a crossing can't be made, with those who cause it. It holds every fact that the
// player is told, so that the claims cover those too.
pub type Obstacle =
  | not_on_bank(Piece, Bank)
  | no_paddler(riders: List<Piece>)
  | overfull(riders: List<Piece>, room: Int)
  | out_of_reach(Traveler)
  | clash_aboard(Clash)
  | clash_ashore(Clash, Bank)
  | missed_landing(Traveler, arrival_block: Int)

pub data Refusal { obstacles: List<Obstacle> }

// Puts the party on the home bank at block 0. Returns none if it breaks a rule just by being there.
pub fn start(room: Int, tickets: [Ticket]) -> Commute? {
  claim (result is not none) == can_set_out(tickets)
  claim if result is some(commute) {
    commute.room == room and commute.raft == Place { bank: :home, block: 0 }
  }

  // The whole party sets out, and nobody else.
  claim if result is some(commute) {
    every piece: Piece {
      stands_on(commute.travelers, piece, :home) == is_booked(tickets, piece)
    }
  }

  // Each of them is beside the raft, and bound for the landing on their ticket.
  claim if result is some(commute) {
    every traveler in commute.travelers {
      traveler.place == commute.raft and any ticket in tickets {
        is_on_ticket(ticket, traveler.piece) and traveler.landing == ticket.landing
      }
    }
  }

  raft = Place { bank: :home, block: 0 }
  travelers = gathered(tickets, raft)
  is_unique = every i in 0..travelers.size, j in 0..i { travelers[i].piece != travelers[j].piece }
  is_ahead = travelers.all(traveler => traveler.landing >= 0)
  if not (is_unique and is_ahead and clashes_ashore(travelers).is_empty()) { return none }
  Commute { room, raft, travelers }
}

fn gathered(tickets: [Ticket], place: Place) -> List<Traveler> {
  claim result.map(traveler => traveler.piece) == party_of(tickets)
  claim every piece: Piece {
    stands_on(result, piece, place.bank) == is_booked(tickets, piece)
  }

  claim every traveler in result {
    traveler.place == place and any ticket in tickets {
      is_on_ticket(ticket, traveler.piece) and traveler.landing == ticket.landing
    }
  }

  claim every ticket in tickets {
    any traveler in result { traveler.landing == ticket.landing }
  }

  tickets.flat_map(ticket => {
    ([ticket.commuter] + ticket.things).map(piece => Traveler {
      piece,
      landing: ticket.landing,
      place,
    })
  })
}

pub fn Commute.is_finished(self) -> Bool {
  // A commute ends just when all are across, and none is too far below their landing. Nobody has to
  // be able to collect a thing that's upstream.
  claim result == every traveler in @travelers {
    traveler.place.bank is :office
      and traveler.place.block - traveler.landing <= traveler.piece.walk()
  }

  @travelers.all(traveler => traveler.place.bank is :office)
}

// Returns the commute after the load has crossed, or fails with a Refusal.
pub fn Commute.after(self, load: Load) -> Commute {
  // The raft is never over its capacity.
  claim if succeeds { load.room() <= @room and result.room == @room }

  // The drift depends on the load and its paddler, and on nothing else.
  claim if succeeds {
    load.paddler() is some(paddler) and result.raft.block == @raft.block + load.drift(paddler)
  }

  // The raft and its riders change banks. The others stay put, or follow it down the home bank.
  claim if succeeds {
    result.raft.bank != @raft.bank and has_moved_only(self, result.travelers, load, result.raft)
  }

  // Nothing gets anywhere by itself: wherever it has moved to, a commuter is there with it.
  claim if succeeds {
    every i, was in @travelers {
      place = result.travelers[i].place
      place == was.place or is_with_a_commuter(result.travelers, place)
    }
  }

  // A rider can walk to each thing that's loaded.
  claim if succeeds { @can_fetch_all(load) }

  // A crossing is refused just when it breaks a rule, and for reasons that are true.
  claim succeeds == @is_allowed(load)
  claim if fails Refusal(refusal) {
    refusal.obstacles.size > 0 and every obstacle in refusal.obstacles { @is_true(obstacle, load) }
  }

  // A refusal gives all the reasons from the first stage that fails, and no others.
  claim if fails Refusal(refusal) {
    every obstacle: Obstacle {
      refusal.obstacles.has(obstacle) == @is_reason(obstacle, load)
    }
  }

  // Until the riders are there and the raft can leave, there's no arrival to find fault with.
  refuse_if_any(@obstacles_to_boarding(load))
  refuse_if_any(@obstacles_to_leaving(load))
  paddler = load.paddler() else panic("a load with no paddler has been refused")

  raft = Place { bank: @raft.bank.opposite(), block: @raft.block + load.drift(paddler) }
  travelers = @ferried(load, raft)
  refuse_if_any(clashes_ashore(travelers) + @missed_landings(load, raft))

  Commute { room: @room, raft, travelers: followed_down(travelers, raft.block) }
}

fn refuse_if_any(take obstacles: List<Obstacle>) {
  if not obstacles.is_empty() { fail Refusal { obstacles } }
}

fn Commute.obstacles_to_boarding(self, load: Load) -> List<Obstacle> {
  claim result.is_empty() == @has_all_riders(load)
  claim every obstacle: Obstacle {
    result.has(obstacle) == (stage_of(obstacle) is :boarding and @is_true(obstacle, load))
  }

  missing = load.list().filter(piece => not is_on_bank(@travelers, piece, @raft.bank))
  obstacles = missing.map(piece => Obstacle.not_on_bank(piece, @raft.bank))
  prove every piece: Piece {
    obstacles.has(:not_on_bank(piece, @raft.bank)) == missing.has(piece)
  }

  prove every piece: Piece {
    missing.has(piece) == @is_true(:not_on_bank(piece, @raft.bank), load)
  }

  obstacles
}

fn Commute.obstacles_to_leaving(self, load: Load) -> List<Obstacle> {
  proved require @has_all_riders(load)

  claim result.is_empty() == @can_leave(load)
  claim every obstacle: Obstacle {
    result.has(obstacle) == (stage_of(obstacle) is :leaving and @is_true(obstacle, load))
  }

  riders = load.list()
  var obstacles = List<Obstacle>()
  if load.paddler() is none { obstacles.push(:no_paddler(riders)) }
  if load.room() > @room { obstacles.push(:overfull(riders, @room)) }
  obstacles + @out_of_reach(load) + clashes_aboard(load)
}

fn clashes_aboard(load: Load) -> List<Obstacle> {
  claim result.is_empty() == every clash: Clash { not rides_together(load, clash) }
  claim every obstacle: Obstacle {
    result.has(obstacle) == (obstacle is :clash_aboard(clash) and rides_together(load, clash))
  }

  var obstacles = List<Obstacle>()
  for clash in Clash.all {
    if clash.breaks_out(piece => load.has(piece)) { obstacles.push(:clash_aboard(clash)) }
  }

  obstacles
}

// Things stay where they were left, so a rider has to fetch each one that's upstream of the raft.
fn Commute.out_of_reach(self, load: Load) -> List<Obstacle> {
  proved require @has_all_riders(load)

  claim if has_paddler(load) { result.is_empty() == @can_fetch_all(load) }
  claim every obstacle: Obstacle {
    result.has(obstacle) == (obstacle is :out_of_reach(_) and @is_true(obstacle, load))
  }

  stranded = @travelers.filter(wanted => {
    load.has(wanted.piece)
      and wanted.place.block < @raft.block
      and not @travelers.any(rider => load.has(rider.piece) and rider.can_reach(wanted))
  })

  stranded.map(traveler => Obstacle.out_of_reach(traveler))
}

fn Traveler.can_reach(self, wanted: Traveler) -> Bool {
  claim result == is_within_walk(self, wanted)

  @piece.is_commuter()
    and @place.bank == wanted.place.bank
    and @place.block - wanted.place.block <= @piece.walk()
}

// The only ones who are safe from the drift are those who stay on the office bank.
fn Commute.missed_landings(self, load: Load, arrival: Place) -> List<Obstacle> {
  claim result.is_empty()
    == every traveler in @travelers { not would_miss(traveler, load, arrival.block) }
  claim every obstacle: Obstacle {
    result.has(obstacle)
      == (obstacle is :missed_landing(traveler, block)
        and block == arrival.block
        and @travelers.has(traveler)
        and would_miss(traveler, load, block))
  }

  late = @travelers.filter(traveler => {
    (load.has(traveler.piece) or traveler.place.bank is :home)
      and arrival.block > traveler.last_block()
  })

  late.map(traveler => Obstacle.missed_landing(traveler, arrival.block))
}

// Commuters on the home bank keep level with the raft, and bring all that they can reach.
fn followed_down(travelers: [Traveler], block: Int) -> List<Traveler> {
  claim result.size == travelers.size
  claim every i, was in travelers { has_followed(travelers, was, result[i], block) }
  claim every piece: Piece, bank: Bank {
    stands_on(result, piece, bank) == stands_on(travelers, piece, bank)
  }

  travelers.map(traveler => {
    if traveler.place.bank is :home and travelers.any(walker => walker.can_reach(traveler)) {
      Traveler { ..traveler, place: Place { bank: :home, block } }
    } else {
      traveler
    }
  })
}

fn Commute.ferried(self, load: Load, arrival: Place) -> List<Traveler> {
  proved require @has_all_riders(load), arrival.bank != @raft.bank

  claim result == @on_arrival(load, arrival)
  claim is_each_listed_once(result)
  claim every piece: Piece, bank: Bank {
    stands_on(result, piece, bank) == @would_stand_on(load, piece, bank)
  }

  @travelers.map(traveler => {
    if load.has(traveler.piece) { Traveler { ..traveler, place: arrival } } else { traveler }
  })
}

fn clashes_ashore(travelers: [Traveler]) -> List<Obstacle> {
  claim result.is_empty() == is_peaceful(travelers)
  claim every obstacle: Obstacle {
    result.has(obstacle)
      == (obstacle is :clash_ashore(clash, bank) and is_left_together(travelers, clash, bank))
  }

  var obstacles = List<Obstacle>()
  for bank in Bank.all {
    for clash in Clash.all {
      if clash.breaks_out(piece => is_on_bank(travelers, piece, bank)) {
        obstacles.push(:clash_ashore(clash, bank))
      }
    }
  }

  obstacles
}

fn is_on_bank(travelers: [Traveler], piece: Piece, bank: Bank) -> Bool {
  claim result == stands_on(travelers, piece, bank)

  travelers.any(traveler => traveler.piece == piece and traveler.place.bank == bank)
}
