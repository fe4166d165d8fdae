// Tells the solver which crossings are worth trying, and how well each could end at the very best.
// It plays an easier game, in which a thing on the office bank can be loaded however far upstream
// it is. That forgets where everyone came ashore, which leaves few enough positions to try them
// all.
//
// The easier game has to allow every crossing that the rules do, or the solver would miss a finish.
import ./cast { Clash, Piece }
import ./commute { Commute, Place, Traveler }
import ./load { Load }
import ./route { Score }

// A set of pieces, with a bit for each.
type Group = u16

type Trip { pick: Int, riders: Group, drift: Int }

// All that the easier game knows of a position. `rear` is the block of whatever is farthest
// upstream on the home bank.
type Sketch { at_home: Group, rear: Int, raft: Place }

// A load's index, and a score that no finish can beat if it crosses next. The score counts that
// crossing and those after it.
pub data Prospect { pick: Int, at_best: Score }

pub type Outlook { party: List<Traveler>, trips: List<Trip>, known: Map<Sketch, Score?> = Map() }

// `loads` has to list every load that fits on the raft and has a paddler.
pub fn Outlook.new(party: [Traveler], loads: [Load]) -> Outlook {
  var trips = List<Trip>()
  for pick, load in loads {
    paddler = load.paddler() else panic("every load has a paddler")
    riders = group_of(load.list())
    if is_peaceful(riders) {
      trips.push(Trip { pick, riders, drift: load.drift(paddler) })
    }
  }

  Outlook { party: copy party, trips }
}

// Lists the loads that might lead to a finish. The rules may still refuse some of them.
pub fn Outlook.prospects(edit self, commute: Commute) -> List<Prospect> {
  waiting = commute.travelers.filter(traveler => traveler.place.bank is :home)
  rear = waiting.map(traveler => traveler.place.block).min() else return []
  at_home = group_of(waiting.map(traveler => traveler.piece))
  @prospects_from(Sketch { at_home, rear, raft: commute.raft })
}

fn Outlook.prospects_from(edit self, from: Sketch) -> List<Prospect> {
  everyone = group_of(@party.map(traveler => traveler.piece))
  elsewhere = if from.raft.bank is :home { everyone ^ from.at_home } else { from.at_home }
  var prospects = List<Prospect>()
  for trip in @trips.filter(trip => (trip.riders & elsewhere) == 0) {
    at_home = from.at_home ^ trip.riders
    if not is_peaceful(at_home) or not is_peaceful(everyone ^ at_home) { continue }

    next = @after(from, trip) else continue
    rest = @best(next) else continue
    at_best = Score { ..rest, crossings: rest.crossings + 1 }
    prospects.push(Prospect { pick: trip.pick, at_best })
  }

  prospects
}

fn Outlook.best(edit self, from: Sketch) -> Score? {
  if from.at_home == 0 { return Score { crossings: 0, drift: from.raft.block } }
  if @known.get(from) is some(score) { return score }

  best = @prospects_from(from).map(prospect => prospect.at_best).min()
  @known[from] = best
  best
}

// Returns none if the trip would miss a landing, or leave something on the home bank for good.
fn Outlook.after(self, from: Sketch, trip: Trip) -> Sketch? {
  raft = Place { bank: from.raft.bank.opposite(), block: from.raft.block + trip.drift }
  is_late = @party.any(traveler => {
    has(from.at_home | trip.riders, traveler.piece) and raft.block > traveler.last_block()
  })

  if is_late { return none }

  // Commuters on the home bank carry all that they can reach, so a thing that's behind the raft is
  // out of their reach, and can't have been loaded.
  at_home = from.at_home ^ trip.riders
  if at_home == 0 and from.rear < from.raft.block { return none }

  is_carried = @party.any(walker => {
    block = if has(trip.riders, walker.piece) { raft.block } else { from.raft.block }
    has(at_home, walker.piece) and can_walk(walker.piece, block - from.rear)
  })

  if at_home == 0 or is_carried { return Sketch { at_home, rear: raft.block, raft } }
  if not @party.any(walker => can_walk(walker.piece, raft.block - from.rear)) { return none }
  Sketch { at_home, rear: from.rear, raft }
}

fn can_walk(piece: Piece, blocks: Int) -> Bool { piece.is_commuter() and blocks <= piece.walk() }

fn is_peaceful(group: Group) -> Bool {
  not Clash.all.any(clash => clash.breaks_out(piece => has(group, piece)))
}

fn group_of(pieces: [Piece]) -> Group {
  var group: Group = 0
  for piece in pieces { group |= bit(piece) }
  group
}

fn has(group: Group, piece: Piece) -> Bool { (group & bit(piece)) != 0 }

fn bit(piece: Piece) -> Group { u16(1) << Int(piece) }
