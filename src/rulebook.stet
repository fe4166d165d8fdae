// The rules as a player would check them, for the claims in commute.stet. None of this runs, and
// it's kept apart from the code that it judges, so that one slip can't change both.
part of commute

spec fn is_each_listed_once(travelers: [Traveler]) -> Bool {
  every i in 0..travelers.size, j in 0..i { travelers[i].piece != travelers[j].piece }
}

spec fn stands_on(travelers: [Traveler], piece: Piece, bank: Bank) -> Bool {
  any traveler in travelers { traveler.piece == piece and traveler.place.bank == bank }
}

spec fn is_left_together(travelers: [Traveler], clash: Clash, bank: Bank) -> Bool {
  stands_on(travelers, clash.first, bank)
    and stands_on(travelers, clash.second, bank)
    and not stands_on(travelers, clash.minder, bank)
}

spec fn is_peaceful(travelers: [Traveler]) -> Bool {
  every clash: Clash, bank: Bank { not is_left_together(travelers, clash, bank) }
}

spec fn is_on_ticket(ticket: Ticket, piece: Piece) -> Bool {
  piece == ticket.commuter or ticket.things.has(piece)
}

spec fn is_booked(tickets: [Ticket], piece: Piece) -> Bool {
  any ticket in tickets { is_on_ticket(ticket, piece) }
}

spec fn party_of(tickets: [Ticket]) -> [Piece] {
  tickets.flat_map(ticket => [ticket.commuter] + ticket.things)
}

spec fn is_booked_twice(tickets: [Ticket]) -> Bool {
  party = party_of(tickets)
  any i in 0..party.size, j in 0..i { party[i] == party[j] }
}

spec fn can_set_out(tickets: [Ticket]) -> Bool {
  not is_booked_twice(tickets)
    and (every ticket in tickets { ticket.landing >= 0 })
    and every clash: Clash {
      if is_booked(tickets, clash.first) and is_booked(tickets, clash.second) {
        is_booked(tickets, clash.minder)
      }
    }
}

spec fn rides_together(load: Load, clash: Clash) -> Bool {
  load.has(clash.first) and load.has(clash.second) and not load.has(clash.minder)
}

spec fn has_paddler(load: Load) -> Bool {
  any piece in Piece.all { load.has(piece) and piece.can_paddle() }
}

spec fn is_in_time(traveler: Traveler, raft: Place) -> Bool {
  block = if traveler.place.bank is :office { traveler.place.block } else { raft.block }
  block - traveler.landing <= traveler.piece.walk()
}

spec fn would_miss(traveler: Traveler, load: Load, block: Int) -> Bool {
  stays_ashore = traveler.place.bank is :office and not load.has(traveler.piece)
  not stays_ashore and block - traveler.landing > traveler.piece.walk()
}

spec fn is_within_walk(walker: Traveler, wanted: Traveler) -> Bool {
  walker.piece.role is :commuter(blocks)
    and walker.place.bank == wanted.place.bank
    and wanted.place.block >= walker.place.block - blocks
}

// On the home bank, a commuter moves down to the raft's block, and so does a thing that one of them
// can walk to. Everything else stays exactly where it is.
spec fn has_followed(ashore: [Traveler], was: Traveler, now: Traveler, block: Int) -> Bool {
  is_carried = any walker in ashore { is_within_walk(walker, was) }
  follows = was.place.bank is :home and (was.piece.role is :commuter(_) or is_carried)
  now.piece == was.piece
    and now.landing == was.landing
    and now.place.bank == was.place.bank
    and now.place.block == if follows { block } else { was.place.block }
}

// Returns where everyone stands as the riders step off, before anyone follows the raft.
spec fn Commute.on_arrival(self, load: Load, arrival: Place) -> [Traveler] {
  @travelers.map(was => if load.has(was.piece) { Traveler { ..was, place: arrival } } else { was })
}

spec fn has_moved_only(before: Commute, after: [Traveler], load: Load, arrival: Place) -> Bool {
  after.size == before.travelers.size and every i, was in before.travelers {
    if load.has(was.piece) {
      was.place.bank == before.raft.bank and after[i] == Traveler { ..was, place: arrival }
    } else {
      has_followed(before.on_arrival(load, arrival), was, after[i], arrival.block)
    }
  }
}

spec fn is_with_a_commuter(travelers: [Traveler], place: Place) -> Bool {
  any traveler in travelers {
    traveler.piece.role is :commuter(_) and traveler.place == place
  }
}

spec fn Commute.can_fetch(self, load: Load, wanted: Traveler) -> Bool {
  any rider in @travelers { load.has(rider.piece) and is_within_walk(rider, wanted) }
}

spec fn Commute.can_fetch_all(self, load: Load) -> Bool {
  every wanted in @travelers {
    if load.has(wanted.piece) { @can_fetch(load, wanted) }
  }
}

// Returns the block that a load would reach, if it has a paddler.
spec fn Commute.arrival_block(self, load: Load) -> Int {
  paddler = load.paddler() else return @raft.block
  @raft.block + load.drift(paddler)
}

spec fn Commute.would_stand_on(self, load: Load, piece: Piece, bank: Bank) -> Bool {
  if load.has(piece) { bank != @raft.bank } else { stands_on(@travelers, piece, bank) }
}

spec fn Commute.would_leave_together(self, load: Load, clash: Clash, bank: Bank) -> Bool {
  @would_stand_on(load, clash.first, bank)
    and @would_stand_on(load, clash.second, bank)
    and not @would_stand_on(load, clash.minder, bank)
}

spec fn Commute.has_all_riders(self, load: Load) -> Bool {
  every piece: Piece {
    if load.has(piece) { stands_on(@travelers, piece, @raft.bank) }
  }
}

spec fn Commute.can_leave(self, load: Load) -> Bool {
  @has_all_riders(load)
    and has_paddler(load)
    and load.room() <= @room
    and @can_fetch_all(load)
    and every clash: Clash { not rides_together(load, clash) }
}

spec fn Commute.is_allowed(self, load: Load) -> Bool {
  @can_leave(load)
    and (every clash: Clash, bank: Bank { not @would_leave_together(load, clash, bank) })
    and (every traveler in @travelers { not would_miss(traveler, load, @arrival_block(load)) })
}

spec fn Commute.is_true(self, obstacle: Obstacle, load: Load) -> Bool {
  match obstacle {
    :not_on_bank(piece, bank) =>
      bank == @raft.bank and load.has(piece) and not stands_on(@travelers, piece, bank)
    :no_paddler(riders) => riders == load.list() and not has_paddler(load)
    :overfull(riders, room) => riders == load.list() and room == @room and load.room() > room
    :out_of_reach(wanted) => @travelers.has(wanted)
      and load.has(wanted.piece)
      and wanted.place.block < @raft.block
      and not @can_fetch(load, wanted)
    :missed_landing(traveler, block) => @travelers.has(traveler)
      and block == @arrival_block(load)
      and would_miss(traveler, load, block)
    :clash_aboard(clash) => rides_together(load, clash)
    :clash_ashore(clash, bank) => @would_leave_together(load, clash, bank)
  }
}

// A crossing is judged in stages, and a refusal stops at the first that fails.
type Stage = boarding | leaving | arriving

spec fn stage_of(obstacle: Obstacle) -> Stage {
  match obstacle {
    :not_on_bank(_, _) => :boarding
    :no_paddler(_) | :overfull(_, _) | :out_of_reach(_) | :clash_aboard(_) => :leaving
    :clash_ashore(_, _) | :missed_landing(_, _) => :arriving
  }
}

spec fn Commute.stage_reached(self, load: Load) -> Stage {
  if not @has_all_riders(load) { return :boarding }
  if @can_leave(load) { :arriving } else { :leaving }
}

spec fn Commute.is_reason(self, obstacle: Obstacle, load: Load) -> Bool {
  stage_of(obstacle) == @stage_reached(load) and @is_true(obstacle, load)
}
