import ./commute { Place, Traveler }

expect names([:ada]) == "Ada"
expect names([:ada, :omar, :dog]) == "Ada, Omar and the dog"

expect crossing(Load([:ada]), :home)
  == "Ada paddles back alone: 60 kg at 70 kg a block drifts 1 block."

expect crossing(Load([:dog, :priya, :omar]), :office)
  == "Omar paddles Priya and the dog across: 175 kg at 60 kg a block drifts 3 blocks."

test "each obstacle has its own words" {
  lunch = Traveler { piece: :lunch, landing: 4, place: Place { bank: :home, block: 2 } }
  (cause, words) = each<(Obstacle, Str)>(
    (:not_on_bank(:dog, :home), "The dog isn't on the home bank, where the raft is."),
    (:not_on_bank(:omar, :office), "Omar isn't on the office bank, where the raft is."),
    (:no_paddler([]), "The raft can't cross empty."),
    (:no_paddler([:zeke, :case]), "Zeke and the case can't paddle."),
    (
      :overfull([:ada, :bike], 2),
      "Ada and the bike would need 3 spaces (the bike takes 2), and the raft has 2.",
    ),
    (
      :out_of_reach(lunch),
      "The lunch was left at block 2, and no rider can walk that far back upstream.",
    ),
    (
      :clash_aboard(:zeke_snoops),
      "On the raft without Ada, Zeke would read the papers in Ada's case.",
    ),
    (
      :clash_ashore(:dog_eats_lunch, :office),
      "On the office bank without Omar, the dog would eat Priya's lunch.",
    ),
    (
      :missed_landing(lunch, 8),
      "Block 8 is too far down for the lunch: the landing is at 4, and Priya can walk back 3.",
    ),
  )
  expect obstacle(cause) == words
}

fn culprits(cause: Obstacle) -> List<Piece> {
  match cause {
    :not_on_bank(piece, _) => [piece]
    :no_paddler(riders) | :overfull(riders, _) => riders
    :out_of_reach(traveler) | :missed_landing(traveler, _) => [traveler.piece]
    :clash_aboard(clash) | :clash_ashore(clash, _) => [clash.first, clash.second, clash.minder]
  }
}

test "an obstacle's words name all who cause it" (cause: Obstacle) {
  words = obstacle(cause)
  expect culprits(cause).all(piece => words.contains(piece.label))
}
