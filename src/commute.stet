// Where everyone is, and the rules of a crossing.
import ./cast { Clash, Piece }
import ./load { Load }

part rulebook

pub type Bank = home | office

pub fn Bank.opposite(self) -> Bank {
  if self is :home { :office } else { :home }
}

// Blocks are counted downstream from the start.
pub data Place { bank: Bank, block: Int }

pub data Traveler { piece: Piece, place: Place }

// The state of a commute between two crossings.
pub type Commute {
  pub readonly room: Int,  // This is the number of spaces on the raft.
  pub readonly raft: Place,
  pub readonly travelers: List<Traveler>,
}
  // Everyone and everything is in exactly one place.
  claim is_each_listed_once(@travelers)

  // Those who can't be left together never are.
  claim is_peaceful(@travelers)

// One reason why a crossing can't be made, with those who cause it.
pub type Obstacle =
  | not_on_bank(Piece)
  | no_paddler(riders: List<Piece>)
  | overfull(riders: List<Piece>)
  | clash_aboard(Clash)
  | clash_ashore(Clash, Bank)

pub data Refusal { obstacles: List<Obstacle> }

// Puts the party on the home bank at block 0. Returns none if it breaks a rule just by being there.
pub fn start(room: Int, party: [Piece]) -> Commute? {
  place = Place { bank: :home, block: 0 }
  travelers = party.map(piece => Traveler { piece, place })
  is_unique = every i in 0..party.size, j in 0..i { party[i] != party[j] }
  if not is_unique or not obstacles_ashore(travelers).is_empty() { return none }
  Commute { room, raft: place, travelers }
}

pub fn Commute.is_finished(self) -> Bool {
  @travelers.all(traveler => traveler.place.bank is :office)
}

// Returns the commute after the load has crossed, or fails with a Refusal.
pub fn Commute.after(self, load: Load) -> Commute {
  // The raft is never over its capacity.
  claim if succeeds { load.room() <= @room and result.room == @room }

  // The drift depends on the load and its paddler, and on nothing else.
  claim if succeeds {
    load.paddler() is some(paddler) and result.raft.block == @raft.block + load.drift(paddler)
  }

  // The raft and its riders change banks, and nobody else does.
  claim if succeeds {
    result.raft.bank != @raft.bank and has_moved_only(self, result.travelers, load, result.raft)
  }

  // A crossing is refused just when it breaks a rule, and for reasons that are true.
  claim succeeds == @is_allowed(load)
  claim if fails Refusal(refusal) {
    refusal.obstacles.size > 0 and every obstacle in refusal.obstacles { @is_true(obstacle, load) }
  }

  // Until the raft can leave, there's no arrival to find fault with.
  refuse_if_any(@obstacles_to_leaving(load))
  paddler = load.paddler() else panic("a load with no paddler has been refused")

  raft = Place { bank: @raft.bank.opposite(), block: @raft.block + load.drift(paddler) }
  travelers = @ferried(load, raft)
  refuse_if_any(obstacles_ashore(travelers))

  Commute { room: @room, raft, travelers }
}

fn refuse_if_any(take obstacles: List<Obstacle>) {
  if not obstacles.is_empty() { fail Refusal { obstacles } }
}

fn Commute.obstacles_to_leaving(self, load: Load) -> List<Obstacle> {
  claim result.is_empty() == @can_leave(load)
  claim every obstacle in result { @is_true(obstacle, load) }

  riders = load.list()
  missing = riders.filter(piece => not is_on_bank(@travelers, piece, @raft.bank))
  if not missing.is_empty() { return missing.map(piece => Obstacle.not_on_bank(piece)) }

  var obstacles = List<Obstacle>()
  if load.paddler() is none { obstacles.push(:no_paddler(riders)) }
  if load.room() > @room { obstacles.push(:overfull(riders)) }
  for clash in Clash.all {
    if clash.breaks_out(piece => load.has(piece)) { obstacles.push(:clash_aboard(clash)) }
  }

  obstacles
}

fn Commute.ferried(self, load: Load, arrival: Place) -> List<Traveler> {
  proved require @has_all_riders(load), arrival.bank != @raft.bank

  claim has_moved_only(self, result, load, arrival)
  claim is_each_listed_once(result)
  claim every piece: Piece, bank: Bank {
    stands_on(result, piece, bank) == @would_stand_on(load, piece, bank)
  }

  @travelers.map(traveler => {
    if load.has(traveler.piece) { Traveler { ..traveler, place: arrival } } else { traveler }
  })
}

fn obstacles_ashore(travelers: [Traveler]) -> List<Obstacle> {
  claim result.is_empty() == is_peaceful(travelers)
  claim every obstacle in result {
    obstacle is :clash_ashore(clash, bank) and is_left_together(travelers, clash, bank)
  }

  var obstacles = List<Obstacle>()
  for bank in Bank.all {
    for clash in Clash.all {
      if clash.breaks_out(piece => is_on_bank(travelers, piece, bank)) {
        obstacles.push(:clash_ashore(clash, bank))
      }
    }
  }

  obstacles
}

fn is_on_bank(travelers: [Traveler], piece: Piece, bank: Bank) -> Bool {
  claim result == stands_on(travelers, piece, bank)

  travelers.any(traveler => traveler.piece == piece and traveler.place.bank == bank)
}
