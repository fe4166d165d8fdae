// A plain version of the game, written from the rules as the player reads them. It has its own
// copy of the cast's numbers, and takes only each day's tickets and room from the code.
import ./cast { Piece }
import ./commute { Commute }
import ./load { Load }
import ./route { Route, Score }
import ./solver
import ./week { Day }

data Spot { piece: Piece, last_block: Int, is_across: Bool = false, block: Int = 0 }
data Model { room: Int, spots: List<Spot>, is_across: Bool = false, block: Int = 0 }

table weight(piece: Piece) -> Int {
  :omar             => 90
  :zeke             => 80
  :ada              => 60
  :priya            => 50
  :dog              => 35
  :bike or :gymbag  => 20
  :case or :satchel => 10
  :lunch            => 5
}

table legs(piece: Piece) -> Int? {
  :omar  => 5
  :priya => 3
  :ada   => 2
  :zeke  => 1
  else   => none
}

fn is_trouble(group: [Piece]) -> Bool {
  is_dog_loose = group.has(:dog) and not group.has(:omar)
  (is_dog_loose and (group.has(:lunch) or group.has(:zeke)))
    or (group.has(:zeke) and group.has(:case) and not group.has(:ada))
}

fn can_get(walkers: [Spot], wanted: Spot) -> Bool {
  walkers.any(
    walker => legs(walker.piece) is some(blocks) and walker.block - blocks <= wanted.block
  )
}

fn Model.new(day: Day) -> Model {
  var spots = List<Spot>()
  for ticket in day.tickets() {
    last_block = ticket.landing + (legs(ticket.commuter) else panic("a thing has a ticket"))
    for piece in [ticket.commuter] + ticket.things { spots.push(Spot { piece, last_block }) }
  }

  Model { room: day.room, spots }
}

fn Model.after(self, riders: [Piece]) -> Model? {
  if riders.size + riders.count(piece => piece == :bike) > @room { return none }
  aboard = @spots.filter(spot => riders.has(spot.piece) and spot.is_across == @is_across)
  if aboard.size != riders.size or is_trouble(riders) { return none }
  if not aboard.all(spot => can_get(aboard, spot)) { return none }

  stroke = if riders.has(:ada) {
    70
  } else if riders.has(:omar) {
    60
  } else if riders.has(:priya) {
    50
  } else {
    return none
  }

  var next = Model { ..self, is_across: not @is_across }, left = riders.sum(piece => weight(piece))
  while left > 0 {
    left -= stroke
    next.block += 1
  }

  for edit spot in next.spots {
    if (riders.has(spot.piece) or not spot.is_across) and next.block > spot.last_block {
      return none
    }

    if riders.has(spot.piece) {
      spot = Spot { ..spot, is_across: next.is_across, block: next.block }
    }
  }

  at_home = next.spots.filter(spot => not spot.is_across)
  across = next.spots.filter(spot => spot.is_across)
  if is_trouble(at_home.map(spot => spot.piece)) or is_trouble(across.map(spot => spot.piece)) {
    return none
  }

  for edit spot in next.spots {
    if not spot.is_across and can_get(at_home, spot) { spot.block = next.block }
  }

  next
}

// Lists every group of those on the raft's bank.
fn Model.groups(self) -> List<List<Piece>> {
  var groups: List<List<Piece>> = [[]]
  for spot in @spots {
    if spot.is_across == @is_across { groups.append(groups.map(group => group + [spot.piece])) }
  }

  groups
}

// Tries every way to go on, depth first, and returns the best score for what's left.
fn Model.best(self, edit known: Map<Model, Score?>) -> Score? {
  if @spots.all(spot => spot.is_across) { return Score { crossings: 0, drift: @block } }
  if known.get(self) is some(score) { return score }

  var scores = List<Score>()
  for group in @groups() {
    if @after(group) is some(next) and next.best(edit known) is some(rest) {
      scores.push(Score { ..rest, crossings: rest.crossings + 1 })
    }
  }

  best = scores.min_by(score => (score.crossings, score.drift))
  known[self] = best
  best
}

fn try_load(commute: Commute, riders: [Piece]) -> Commute? {
  commute.after(Load(riders)) catch _ { none }
}

fn is_same(commute: Commute, model: Model) -> Bool {
  (commute.raft.bank is :office, commute.raft.block) == (model.is_across, model.block)
    and model.spots == commute.travelers.map(traveler => Spot {
      piece: traveler.piece,
      last_block: traveler.last_block(),
      is_across: traveler.place.bank is :office,
      block: traveler.place.block,
    })
}

test "every group, in every position of the week, crosses as it does in the model" {
  set_time_limit(120s)
  day = each(Day.all)
  var waiting: List<(Commute, Model)> = [(day.start(), Model(day))], seen = Set<Model>()
  while waiting.pop() is some((commute, model)) {
    var can_move = false
    for group in model.groups() {
      actual = try_load(commute, group)
      next = model.after(group) else {
        expect actual is none
        continue
      }

      after = actual else panic("{group} was refused")
      expect is_same(after, next)
      can_move = true
      if not seen.has(next) { waiting.push((after, next)) }
      seen.add(next)
    }

    expect solver.can_move(commute) == can_move
  }
}

test "no commute beats the solver's, from the start or from any point on a day's ramble" {
  set_time_limit(120s)
  day = each(Day.all)
  var known = Map<Model, Score?>()
  for stride in [1, 2, 3, 5] {
    var route = Route(day.start()), model = Model(day)
    loop {
      made = route.crossings.size
      expected =
        model.best(edit known).map(rest => Score { ..rest, crossings: made + rest.crossings })
      expect solver.best_finish(route)?.score() == expected

      allowed = model.groups().filter(group => model.after(group) is not none)
      if allowed.is_empty() or route.now().is_finished() { break }
      group = allowed[stride * (made + 1) % allowed.size]
      route.cross(Load(group))
      model = model.after(group) else panic("the group was allowed")
    }
  }
}
