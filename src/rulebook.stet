// The rules as a player would check them, for the claims in commute.stet. None of this runs, and
// it's kept apart from the code that it judges, so that one slip can't change both.
part of commute

spec fn is_each_listed_once(travelers: [Traveler]) -> Bool {
  every i in 0..travelers.size, j in 0..i { travelers[i].piece != travelers[j].piece }
}

spec fn stands_on(travelers: [Traveler], piece: Piece, bank: Bank) -> Bool {
  any traveler in travelers { traveler.piece == piece and traveler.place.bank == bank }
}

spec fn is_left_together(travelers: [Traveler], clash: Clash, bank: Bank) -> Bool {
  stands_on(travelers, clash.first, bank)
    and stands_on(travelers, clash.second, bank)
    and not stands_on(travelers, clash.minder, bank)
}

spec fn is_peaceful(travelers: [Traveler]) -> Bool {
  every clash: Clash, bank: Bank { not is_left_together(travelers, clash, bank) }
}

spec fn rides_together(load: Load, clash: Clash) -> Bool {
  load.has(clash.first) and load.has(clash.second) and not load.has(clash.minder)
}

spec fn has_paddler(load: Load) -> Bool {
  any piece in Piece.all { load.has(piece) and piece.can_paddle() }
}

spec fn has_moved_only(before: Commute, after: [Traveler], load: Load, arrival: Place) -> Bool {
  after.size == before.travelers.size and every i, was in before.travelers {
    after[i].piece == was.piece
      and if load.has(was.piece) {
        was.place.bank == before.raft.bank and after[i].place == arrival
      } else {
        after[i].place == was.place
      }
  }
}

spec fn Commute.would_stand_on(self, load: Load, piece: Piece, bank: Bank) -> Bool {
  if load.has(piece) { bank != @raft.bank } else { stands_on(@travelers, piece, bank) }
}

spec fn Commute.would_leave_together(self, load: Load, clash: Clash, bank: Bank) -> Bool {
  @would_stand_on(load, clash.first, bank)
    and @would_stand_on(load, clash.second, bank)
    and not @would_stand_on(load, clash.minder, bank)
}

spec fn Commute.has_all_riders(self, load: Load) -> Bool {
  every piece: Piece {
    if load.has(piece) { stands_on(@travelers, piece, @raft.bank) }
  }
}

spec fn Commute.can_leave(self, load: Load) -> Bool {
  @has_all_riders(load)
    and has_paddler(load)
    and load.room() <= @room
    and every clash: Clash { not rides_together(load, clash) }
}

spec fn Commute.is_allowed(self, load: Load) -> Bool {
  @can_leave(load)
    and every clash: Clash, bank: Bank { not @would_leave_together(load, clash, bank) }
}

spec fn Commute.is_true(self, obstacle: Obstacle, load: Load) -> Bool {
  match obstacle {
    :not_on_bank(piece) => load.has(piece) and not stands_on(@travelers, piece, @raft.bank)
    :no_paddler(riders) => riders == load.list() and not has_paddler(load)
    :overfull(riders) => riders == load.list() and load.room() > @room
    :clash_aboard(clash) => rides_together(load, clash)
    :clash_ashore(clash, bank) => @would_leave_together(load, clash, bank)
  }
}
