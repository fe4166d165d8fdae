// What the player is told when a crossing is made or refused.
import ../commute { Obstacle }
import ../game { Sitting, play }
import ../model
import ../week { Day }

test "a refusal gives every reason, and leaves the picture as it was" {
  var game = Sitting(:wednesday)
  before = game.play("map")
  expect game.play("zeke dog bike") == """
    The raft stays where it is.
    - Zeke, the bike and the dog can't paddle.
    - Zeke, the bike and the dog would need 4 spaces (the bike takes 2), and the
      raft has 3.
    - On the raft without Omar, the dog would chase Zeke into the river.
    Crossing 1, from block 0 on the home bank, with 3 spaces. Who rides?
    """
  expect game.play("map") == before
}

test "a refusal tells of a missed landing, or of a thing that's out of reach" {
  var game = Sitting(:monday)
  expect game.play("ao; o; op") == """
    The raft stays where it is.
    - Block 8 is too far down for Priya: the landing is at 4, and Priya can walk
      back 3.
    Crossing 3, from block 5 on the home bank, with 2 spaces. Who rides?
    """
  expect game.play("plan 2 ada 7 case omar 5; ao; a; ac") == """
    The raft stays where it is.
    - The case was left at block 0, and no rider can walk that far back upstream.
    Crossing 3, from block 4 on the home bank, with 2 spaces. Who rides?
    """
  expect game.play("hint").starts_with("There's no way to finish from here. Type undo once.\n")
  expect game.play("undo once; o; oc").contains("it can be done with 2 blocks less drift.")
}

test "a refusal tells of a pair that would be left on either bank" {
  var game = Sitting(:wednesday)
  expect game.play("ozd; o") == """
    The raft stays where it is.
    - On the office bank without Omar, the dog would chase Zeke into the river.
    Crossing 2, from block 4 on the office bank, with 3 spaces. Who rides?
    """
  expect game.play("thursday; a") == """
    The raft stays where it is.
    - On the home bank without Ada, Zeke would read the papers in Ada's case.
    Crossing 1, from block 0 on the home bank, with 3 spaces. Who rides?
    """
}

test "a refusal names the bank that the raft is at" {
  expect play(:monday, "ada priya; omar").contains("Omar isn't on the office bank, where the raft")
  expect play(:monday, "a p; a; priya").contains("Priya isn't on the home bank, where the raft")
}

expect play(:monday, "a; a; a; a; a; a; a").contains("Stuck!")
expect play(:monday, "a p; a; a c; a; a o").contains("Everyone is at work")
expect play(:monday, "a p; a; a c; a; a o; a").starts_with("Everyone is across already.")

// Typing every group in every position would take minutes. So a group is typed if it's allowed, or
// if its refusal has a reason that the day hasn't yet shown from that bank.
test "in every position of the week, the answer to a crossing tells the truth" {
  set_time_limit(300s)
  day = each(Day.all)
  var shown = Set<(Bool, Obstacle)>()
  for position in model.positions(day) {
    now = position.model
    strays = now.spots.filter(spot => spot.is_across != now.is_across)
    for riders in now.groups()[1..] + strays.map(spot => [spot.piece]) {
      if now.outcome(riders) is :refused(faults) {
        if faults.all(fault => shown.has((now.is_across, fault))) { continue }
        for fault in faults { shown.add((now.is_across, fault)) }
      }

      var game = Sitting.at(day, position.route)
      _ = game.send(now, riders)
    }
  }
}
