// The answers to help and who.
import ../game { play }

test "help gives the rules, the commands and the prompt" {
  (before, prompt) = each<(Str, Str)>(
    ("", "Crossing 1, from block 0 on the home bank, with 2 spaces. Who rides?"),
    ("ap", "Crossing 2, from block 2 on the office bank, with 2 spaces. Who rides?"),
  )
  expect play(:monday, "{before}; {each("help", "?", "RULES")}") == """
    - Name the riders, or their first letters. They have to be on the raft's bank
      and fit on it, and one has to paddle. The strongest does.
    - First letters can be run together in any order, each once, so "ap" is Ada and
      Priya. A full name is always that name. If a run could be a name cut short,
      such as "ad", you're asked which before the raft moves.
    - The raft drifts the load's weight divided by the paddler's kg a block,
      rounded up. It never goes back upstream.
    - On the map, [A] is Ada's landing and ^ marks the blocks that she can walk
      back from. She and her things have to be ashore on the office bank by the
      last of them.
    - Some pairs can't share the raft or a bank, however far apart, without their
      minder.
    - Commuters on the home bank follow the raft down, and carry what they can
      reach. Other things stay where they were left, and can only be loaded if a
      rider can walk back to them.
    - The best commute has the fewest crossings, and then the least drift.
    - Each day keeps its commute until you quit, so you can leave and come back.
    - Saturday's puzzle is one that you plan or are dealt, and each keeps its own
      commute. A plan is the raft's spaces, 2 to 5, and then the party in any
      order, with a landing from 1 to 15 after each commuter.

      undo, undo 2, restart     take back one crossing, that many, or all of them
      map, who                  show the river, or today's party
      hint, best                suggest one crossing, or give away the best commute
      next, monday ... friday   go to the next day, or any day
      plan 2 ada 7 case omar 5  write a puzzle for Saturday
      deal, deal 17             play the next numbered puzzle, or any from 1 to 300
      saturday                  go to the latest puzzle planned or dealt
      help, quit                show this, or leave

    {prompt}
    """
}

test "help and who answer without moving anything" {
  expect play(:monday, "a p; who").contains("Ada's briefcase")
  expect play(:monday, "a p; help; who; map") == play(:monday, "a p; map")
}
