fn started(room: Int, party: [Piece]) -> Commute {
  start(room, party) else panic("the party can't start")
}

fn Commute.place_of(self, piece: Piece) -> Place? {
  @travelers.first_where(traveler => traveler.piece == piece)?.place
}

fn Commute.obstacles(self, riders: [Piece]) -> List<Obstacle> {
  _ = @after(Load(riders)) catch refusal { return refusal.obstacles }
  []
}

test "riders cross and drift, and the others stay" {
  commute = started(2, [:ada, :omar, :case]).after(Load([:ada, :omar]))
  expect commute.raft == Place { bank: :office, block: 3 }
  expect commute.place_of(:omar) == commute.raft
  expect commute.place_of(:case) == Place { bank: :home, block: 0 }
  expect not commute.is_finished()
  expect commute.after(Load([:ada])).after(Load([:ada, :case])).is_finished()
}

test "a rider has to be on the raft's bank" {
  commute = started(2, [:ada, :omar]).after(Load([:ada]))
  expect commute.obstacles([:ada, :omar, :dog]) == [:not_on_bank(:omar), :not_on_bank(:dog)]
}

test "a load needs a paddler and room, and both faults are named" {
  commute = started(2, [:ada, :zeke, :bike])
  expect commute.obstacles([]) == [:no_paddler([])]
  expect commute.obstacles([:ada, :bike]) == [:overfull([:ada, :bike])]
  expect commute.obstacles([:zeke, :bike])
    == [:no_paddler([:zeke, :bike]), :overfull([:zeke, :bike])]
}

test "a clash is refused on the raft and on either bank" {
  commute = started(3, [:omar, :priya, :lunch, :dog])
  expect commute.obstacles([:priya, :lunch, :dog]) == [:clash_aboard(:dog_eats_lunch)]
  expect commute.obstacles([:omar]) == [:clash_ashore(:dog_eats_lunch, :home)]

  across = commute.after(Load([:omar, :lunch, :dog]))
  expect across.obstacles([:omar]) == [:clash_ashore(:dog_eats_lunch, :office)]
}

expect start(2, [:ada, :case, :ada]) is none
expect start(2, [:priya, :lunch, :dog]) is none
