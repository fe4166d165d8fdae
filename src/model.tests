// A plain version of the game, written from the rules as the player reads them. It has its own
// copy of the cast's numbers, and takes only each puzzle's tickets and room from the code.
import ./cast { Clash, Piece }
import ./commute { Bank, Commute, Obstacle, Place, Ticket, Traveler }
import ./helpers { reasons_against }
import ./load { Load }
import ./route { Crossing, Route, Score }
import ./solver
import ./week { Day }

pub type Spaces = Int where 2 <= it <= 5
type Block = Int where 1 <= it <= 15

// A party for a generated test, with a landing for each commuter who may be in it.
pub data Draw { pieces: [Piece; 5], landings: [Block; 4] }

// Lists the tickets in the order of a plan. A thing that was drawn brings its owner.
pub fn Draw.tickets(self) -> List<Ticket> {
  households: List<(Piece, List<Piece>)> = [
    (:ada, [:case, :bike]),
    (:omar, [:gymbag, :dog]),
    (:priya, [:lunch]),
    (:zeke, [:satchel]),
  ]
  var tickets = List<Ticket>()
  for index, (commuter, owned) in households {
    things = owned.filter(thing => @pieces.has(thing))
    if @pieces.has(commuter) or not things.is_empty() {
      tickets.push(Ticket { commuter, landing: @landings[index], things })
    }
  }

  tickets
}

pub data Spot {
  piece: Piece,
  landing: Int,
  last_block: Int,
  is_across: Bool = false,
  block: Int = 0,
}

pub data Model { room: Int, spots: List<Spot>, is_across: Bool = false, block: Int = 0 }
pub type Outcome = crossed(Model) | refused(List<Obstacle>)

table weight(piece: Piece) -> Int {
  :omar             => 90
  :zeke             => 80
  :ada              => 60
  :priya            => 50
  :dog              => 35
  :bike or :gymbag  => 20
  :case or :satchel => 10
  :lunch            => 5
}

table legs(piece: Piece) -> Int? {
  :omar  => 5
  :priya => 3
  :ada   => 2
  :zeke  => 1
  else   => none
}

fn troubles(group: [Piece]) -> List<Clash> {
  var found = List<Clash>()
  is_dog_loose = group.has(:dog) and not group.has(:omar)
  if is_dog_loose and group.has(:lunch) { found.push(:dog_eats_lunch) }
  if is_dog_loose and group.has(:zeke) { found.push(:dog_scares_zeke) }
  if group.has(:zeke) and group.has(:case) and not group.has(:ada) { found.push(:zeke_snoops) }
  found
}

fn stroke(riders: [Piece]) -> Int? {
  if riders.has(:ada) { return 70 }
  if riders.has(:omar) { return 60 }
  if riders.has(:priya) { 50 } else { none }
}

fn can_get(walkers: [Spot], wanted: Spot) -> Bool {
  walkers.any(
    walker => legs(walker.piece) is some(blocks) and walker.block - blocks <= wanted.block
  )
}

fn bank(is_across: Bool) -> Bank {
  if is_across { :office } else { :home }
}

fn Spot.traveler(self) -> Traveler {
  place = Place { bank: bank(@is_across), block: @block }
  Traveler { piece: @piece, landing: @landing, place }
}

pub fn Model.new(day: Day) -> Model { Model.of(day.room, day.tickets()) }

pub fn Model.of(room: Int, tickets: [Ticket]) -> Model {
  var spots = List<Spot>()
  for ticket in tickets {
    last_block = ticket.landing + (legs(ticket.commuter) else panic("a thing has a ticket"))
    for piece in [ticket.commuter] + ticket.things {
      spots.push(Spot { piece, landing: ticket.landing, last_block })
    }
  }

  Model { room, spots }
}

pub fn Model.is_finished(self) -> Bool { @spots.all(spot => spot.is_across) }

fn Model.on_bank(self, is_across: Bool) -> List<Piece> {
  @spots.filter(spot => spot.is_across == is_across).map(spot => spot.piece)
}

fn Model.faults_in_leaving(self, riders: [Piece]) -> List<Obstacle> {
  var faults = troubles(riders).map(clash => Obstacle.clash_aboard(clash))
  named = Piece.all.filter(piece => riders.has(piece))
  if stroke(riders) is none { faults.push(:no_paddler(named)) }
  if riders.size + riders.count(piece => piece == :bike) > @room {
    faults.push(:overfull(named, @room))
  }

  aboard = @spots.filter(spot => riders.has(spot.piece))
  for spot in aboard {
    if spot.block != @block and not can_get(aboard, spot) {
      faults.push(:out_of_reach(spot.traveler()))
    }
  }

  faults
}

pub fn Model.outcome(self, riders: [Piece]) -> Outcome {
  here = @on_bank(@is_across)
  absent = riders.filter(piece => not here.has(piece))
  if not absent.is_empty() {
    return :refused(absent.map(piece => Obstacle.not_on_bank(piece, bank(@is_across))))
  }

  var faults = @faults_in_leaving(riders)
  if not faults.is_empty() { return :refused(faults) }

  var next = Model { ..self, is_across: not @is_across }, left = riders.sum(piece => weight(piece))
  while left > 0 {
    left -= stroke(riders) else panic("the raft has left without a paddler")
    next.block += 1
  }

  for edit spot in next.spots {
    if (riders.has(spot.piece) or not spot.is_across) and next.block > spot.last_block {
      faults.push(:missed_landing(spot.traveler(), next.block))
    }

    if riders.has(spot.piece) {
      spot = Spot { ..spot, is_across: next.is_across, block: next.block }
    }
  }

  for is_across in [false, true] {
    for clash in troubles(next.on_bank(is_across)) {
      faults.push(:clash_ashore(clash, bank(is_across)))
    }
  }

  if not faults.is_empty() { return :refused(faults) }

  at_home = next.spots.filter(spot => not spot.is_across)
  for edit spot in next.spots {
    if not spot.is_across and can_get(at_home, spot) { spot.block = next.block }
  }

  :crossed(next)
}

pub fn Model.after(self, riders: [Piece]) -> Model? {
  if @outcome(riders) is :crossed(next) { next } else { none }
}

// Lists every group of those on the raft's bank.
pub fn Model.groups(self) -> List<List<Piece>> {
  var groups: List<List<Piece>> = [[]]
  for spot in @spots {
    if spot.is_across == @is_across { groups.append(groups.map(group => group + [spot.piece])) }
  }

  groups
}

pub fn Model.allowed_groups(self) -> List<List<Piece>> {
  @groups().filter(group => @after(group) is not none)
}

// Lets a generated number choose among the allowed groups, since few random groups are allowed.
pub fn Model.pick(self, choice: u8) -> List<Piece>? {
  allowed = @allowed_groups()
  if allowed.is_empty() { none } else { allowed[Int(choice) % allowed.size] }
}

// Lists some groups that aren't all on the raft's bank: each piece that's absent, and the whole
// cast.
fn Model.absentees(self) -> List<List<Piece>> {
  here = @on_bank(@is_across)
  absent: List<List<Piece>> = Piece.all.filter(piece => not here.has(piece)).map(piece => [piece])
  absent + [copy Piece.all]
}

// A large party with late landings can reach millions of positions, which would take the model
// many minutes. So a test that draws its party has the model try only this many.
pub const search_limit = 100_000

pub data TooManyPositions {}

// Tries every way to go on, depth first, and returns the best score for what's left. It fails if
// that takes more positions than a limit that it's given.
pub fn Model.best(self, edit known: Map<Model, Score?>, limit: Int? = none) -> Score? {
  if @is_finished() { return Score { crossings: 0, drift: @block } }
  if known.get(self) is some(score) { return score }
  if limit is some(most) and known.size >= most { fail TooManyPositions {} }

  var scores = List<Score>()
  for group in @groups() {
    if @after(group) is some(next) and next.best(edit known, limit) is some(rest) {
      scores.push(Score { ..rest, crossings: rest.crossings + 1 })
    }
  }

  best = scores.min_by(score => (score.crossings, score.drift))
  known[self] = best
  best
}

// Returns whether all of the crossings are allowed, and get everyone across.
pub fn Model.is_finished_by(self, crossings: [Crossing]) -> Bool {
  var now = self
  for crossing in crossings { now = now.after(crossing.load.list()) else return false }
  now.is_finished()
}

// A point that a player can reach, with the route there and the best score that's still possible.
// `lost_crossings` counts those of its crossings after which there was no way to finish.
pub data Position { route: Route, model: Model, best: Score?, lost_crossings: Int }

// Lists every position that can be reached on a day, each by one of the routes to it.
pub fn positions(day: Day) -> List<Position> { positions_of(day.room, day.tickets()) }

pub fn positions_of(room: Int, tickets: [Ticket]) -> List<Position> {
  start = commute.start(room, tickets) else panic("the party can't start")
  var found = List<Position>(), known = Map<Model, Score?>(), seen = Set<Model>()
  var waiting: List<(Route, Model, Int)> = [(Route(start), Model.of(room, tickets), 0)]
  while waiting.pop() is some((route, model, lost_before)) {
    made = route.crossings.size
    best = model.best(edit known).map(rest => Score { ..rest, crossings: made + rest.crossings })
    lost_crossings = if best is none { lost_before + 1 } else { 0 }
    found.push(Position { route, model, best, lost_crossings })
    if model.is_finished() { continue }

    for group in model.groups() {
      next = model.after(group) else continue
      if not seen.add(next) { continue }
      var longer = route
      longer.cross(Load(group))
      waiting.push((longer, next, lost_crossings))
    }
  }

  found
}

pub fn is_same(commute: Commute, model: Model) -> Bool {
  (commute.raft.bank is :office, commute.raft.block) == (model.is_across, model.block)
    and model.spots == commute.travelers.map(traveler => Spot {
      piece: traveler.piece,
      landing: traveler.landing,
      last_block: traveler.last_block(),
      is_across: traveler.place.bank is :office,
      block: traveler.place.block,
    })
}

test "every group, in every position of the week, crosses or is refused as it is in the model" {
  set_time_limit(120s)
  day = each(Day.all)
  var waiting: List<(Commute, Model)> = [(day.start(), Model(day))], seen = Set<Model>()
  while waiting.pop() is some((commute, model)) {
    var can_move = false
    for group in model.groups() + model.absentees() {
      match model.outcome(group) {
        :refused(faults) => {
          reasons = reasons_against(commute, group)
          expect reasons.size == faults.size and faults.all(fault => reasons.has(fault))
        }
        :crossed(next) => {
          after = commute.after(Load(group))
          expect is_same(after, next)
          can_move = true
          if seen.add(next) { waiting.push((after, next)) }
        }
      }
    }

    expect solver.can_move(commute) == can_move
  }
}
