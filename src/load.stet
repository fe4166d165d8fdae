// What rides on one crossing, who paddles it and how far it drifts.
import ./cast { Piece }

// A load is a set, so nobody can be aboard twice, and the order of boarding can't matter.
pub data Load { riders: Set<Piece> }

pub fn Load.new(riders: [Piece]) -> Load {
  claim every piece: Piece { result.has(piece) == riders.has(piece) }

  Load { riders: Set.of(riders) }
}

pub fn Load.has(self, piece: Piece) -> Bool { @riders.has(piece) }

// Lists the riders in the cast's order, with commuters first.
pub fn Load.list(self) -> List<Piece> {
  claim every piece: Piece { result.has(piece) == @has(piece) }
  claim every i in 1..result.size { Int(result[i - 1]) < Int(result[i]) }

  Piece.all.filter(piece => @has(piece))
}

pub fn Load.kg(self) -> Int {
  claim result == @list().sum(rider => rider.kg)

  proof filter_sum(Piece.all, piece => @has(piece), piece => piece.kg)
  Piece.all.sum(piece => if @has(piece) { piece.kg } else { 0 })
}

pub fn Load.room(self) -> Int {
  claim result == @list().sum(rider => rider.room)

  // Nobody rides without taking up a space.
  claim result >= @list().size

  proof filter_sum(Piece.all, piece => @has(piece), piece => piece.room)
  Piece.all.sum(piece => if @has(piece) { piece.room } else { 0 })
}

// The strongest rider paddles. A weaker one could only drift farther, which never helps.
pub fn Load.paddler(self) -> Piece? {
  claim (result is none) == every piece in Piece.all { not (@has(piece) and piece.can_paddle()) }
  claim if result is some(paddler) {
    @has(paddler) and paddler.can_paddle() and every piece in Piece.all {
      if @has(piece) { piece.stroke <= paddler.stroke }
    }
  }

  @list().filter(piece => piece.can_paddle()).max_by(piece => piece.stroke)
}

// Returns the blocks that the raft drifts: one for each stroke's worth of weight, or part of one.
pub fn Load.drift(self, paddler: Piece) -> Int {
  require paddler.can_paddle()

  claim (result - 1) * paddler.stroke < @kg() <= result * paddler.stroke

  // Every trip drifts.
  claim if @has(paddler) { result >= 1 }

  @kg().ceil_div(paddler.stroke)
}

// Nobody rides for free, and nobody is counted twice.
pub proof fn each_rider_counts_once(without: Load, rider: Piece, joined: Load) {
  require not without.has(rider)
  require every piece in Piece.all { joined.has(piece) == (without.has(piece) or piece == rider) }

  claim joined.kg() == without.kg() + rider.kg and joined.kg() > without.kg()
  claim joined.room() == without.room() + rider.room and joined.room() > without.room()
}

pub proof fn the_same_load_drifts_the_same(first: Load, second: Load, paddler: Piece) {
  require paddler.can_paddle()
  require every piece in Piece.all { first.has(piece) == second.has(piece) }

  claim first.drift(paddler) == second.drift(paddler)
}

pub proof fn a_heavier_load_never_drifts_less(light: Load, heavy: Load, paddler: Piece) {
  require paddler.can_paddle(), light.kg() <= heavy.kg()

  claim light.drift(paddler) <= heavy.drift(paddler)
}
