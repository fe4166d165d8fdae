import ./helpers { plan_from }
import ./model { Draw, Spaces }
import ./solver

// Walks from the start, and checks at each position that every crossing which the rules allow is
// rated at least as well as what comes after it. If that holds everywhere, no finish can be missed.
// It takes no search of the real game, so it suits parties that are too large for the model.
fn check_walk(start: Commute, walk: [u8]) {
  loads = solver.loads_that_fit(start)
  var outlook = Outlook(start.travelers, loads), now = start
  for choice in walk {
    prospects = outlook.prospects(now)
    var allowed = List<Commute>()
    for pick, load in loads {
      next = now.after(load) catch _ { continue }
      allowed.push(next)

      rest = outlook.hope(next) else continue
      expect prospects.first_where(prospect => prospect.pick == pick) is some(prospect)
        and prospect.at_best <= Score { ..rest, crossings: rest.crossings + 1 }
    }

    if allowed.is_empty() { break }
    now = allowed[Int(choice) % allowed.size]
    if now.is_finished() { break }
  }
}

fn Outlook.hope(edit self, commute: Commute) -> Score? {
  if commute.is_finished() { return Score { crossings: 0, drift: commute.raft.block } }
  @prospects(commute).map(prospect => prospect.at_best).min()
}

test "for any party, the outlook underrates no crossing" (room: Spaces, draw: Draw, walk: [u8; 8]) {
  set_time_limit(120s)
  check_walk(commute.start(room, draw.tickets()) else panic("every owner has come"), walk)
}

test "for the whole cast, the outlook underrates no crossing" {
  set_time_limit(120s)
  line = "{each(2..=5)} a 15 c b o 15 g d p 15 l z 15 s"
  walk = each<List<u8>>([0, 0, 9, 1, 40, 2], [200, 3, 77, 5, 130, 0], [31, 8, 255, 0, 18, 1])
  check_walk(plan_from(line).start(), walk)
}
