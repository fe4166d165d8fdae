import ./helpers { reasons_against }

// Starts a commute in which everyone's landing is at the same block.
fn started(room: Int, party: [Piece], landing: Int = 50) -> Commute {
  start(room, [Ticket { commuter: party[0], landing, things: party[1..] }])
    else panic("the party can't start")
}

fn Commute.after_all(self, loads: [List<Piece>]) -> Commute {
  var commute = self
  for riders in loads { commute = commute.after(Load(riders)) }
  commute
}

fn Commute.place_of(self, piece: Piece) -> Place? {
  @travelers.first_where(traveler => traveler.piece == piece)?.place
}

test "riders cross and drift, and the others stay on their bank" {
  commute = started(2, [:ada, :omar, :case]).after(Load([:ada, :omar]))
  expect commute.raft == Place { bank: :office, block: 3 }
  expect commute.place_of(:omar) == commute.raft
  expect commute.place_of(:case) == Place { bank: :home, block: 0 }
  expect not commute.is_finished()
  expect commute.after_all([[:omar], [:omar, :case]]).is_finished()
}

test "a rider has to be on the raft's bank" {
  commute = started(2, [:ada, :omar]).after(Load([:ada]))
  expect reasons_against(commute, [:ada, :omar, :dog])
    == [:not_on_bank(:omar, :office), :not_on_bank(:dog, :office)]
}

test "a load needs a paddler and room, and both faults are named" {
  commute = started(2, [:ada, :zeke, :bike])
  expect reasons_against(commute, []) == [:no_paddler([])]
  expect reasons_against(commute, [:ada, :bike]) == [:overfull([:ada, :bike], 2)]
  expect reasons_against(commute, [:zeke, :bike])
    == [:no_paddler([:zeke, :bike]), :overfull([:zeke, :bike], 2)]
}

test "a clash is refused on the raft and on either bank" {
  commute = started(3, [:omar, :priya, :lunch, :dog])
  expect reasons_against(commute, [:priya, :lunch, :dog]) == [:clash_aboard(:dog_eats_lunch)]
  expect reasons_against(commute, [:omar]) == [:clash_ashore(:dog_eats_lunch, :home)]

  across = commute.after(Load([:omar, :lunch, :dog]))
  expect reasons_against(across, [:omar]) == [:clash_ashore(:dog_eats_lunch, :office)]
}

test "a rider can land as far down as they can walk back, and no farther" {
  // Ada and Omar drift 3 blocks together, and Ada can walk back 2.
  expect started(2, [:ada, :omar], landing: 1).after(Load([:ada, :omar])).is_finished()
  expect reasons_against(started(2, [:ada, :omar], landing: 0), [:ada, :omar])
      is [:missed_landing(late, 3)]
    and late.piece == :ada
}

test "a landing can't slip past those who are still waiting" {
  obstacles = reasons_against(started(2, [:omar, :zeke, :satchel], landing: 0), [:omar])
  expect obstacles is [:missed_landing(first, 2), :missed_landing(second, 2)]
    and (first.piece, second.piece) == (:zeke, :satchel)
}

test "those who are ashore are safe from the drift" {
  commute = started(2, [:omar, :zeke], landing: 2).after_all([[:omar, :zeke], [:omar], [:omar]])
  expect commute.is_finished() and commute.raft.block == 7
  expect commute.place_of(:zeke) == Place { bank: :office, block: 3 }
}

test "commuters at home follow the raft, and carry what's there" {
  commute = started(2, [:ada, :zeke, :satchel]).after(Load([:ada]))
  expect commute.place_of(:zeke) == Place { bank: :home, block: 1 }
  expect commute.place_of(:satchel) == Place { bank: :home, block: 1 }
}

test "a thing that was left behind is fetched only by someone who can walk that far" {
  // The case is at block 0. Ada returns to block 4 and can walk 2, and Omar to 5 and can walk 5.
  across = started(2, [:ada, :omar, :case]).after(Load([:ada, :omar]))
  expect reasons_against(across.after(Load([:ada])), [:ada, :case]) is [:out_of_reach(left)]
    and left.piece == :case
  expect across.after(Load([:omar])).place_of(:case) == Place { bank: :home, block: 5 }
}

test "taking a thing back from the office bank needs a walk too" {
  commute = started(2, [:ada, :case, :gymbag, :lunch]).after_all([[:ada, :case], [:ada]])
  expect reasons_against(commute.after(Load([:ada, :lunch])), [:ada, :case]) == []
  expect reasons_against(commute.after(Load([:ada, :gymbag])), [:ada, :case]) is [:out_of_reach(_)]
}

test "a thing that's out of reach is named even if nobody can paddle" {
  // The gymbag is at block 2 and the raft at 5, where Zeke has landed. He can walk back 1.
  commute = started(2, [:ada, :zeke, :gymbag]).after_all([[:ada, :gymbag], [:ada], [:ada, :zeke]])
  gymbag = Traveler { piece: :gymbag, landing: 50, place: Place { bank: :office, block: 2 } }
  expect reasons_against(commute, [:zeke, :gymbag])
    == [:no_paddler([:zeke, :gymbag]), :out_of_reach(gymbag)]
  expect reasons_against(commute, [:gymbag]) == [:no_paddler([:gymbag]), :out_of_reach(gymbag)]
}

test "a thing that's beside the raft isn't out of reach, even with nobody to load it" {
  expect reasons_against(started(2, [:ada, :case]), [:case]) == [:no_paddler([:case])]
}

expect start(2, [Ticket { commuter: :ada, landing: 5, things: [:case, :case] }]) is none
expect start(2, [Ticket { commuter: :priya, landing: 5, things: [:lunch, :dog] }]) is none
expect start(2, [Ticket { commuter: :ada, landing: -3 }]) is none
