// What the solver has to say to the player: a verdict, its own route, or a hint.
import ./cast { Piece }
import ./commute { Traveler }
import ./page { columns, fits, gap, wrapped }
import ./route { Crossing, Route, Score }
import ./solver
import ./wording

// Compares the scores of a finished commute and the best one. It keeps the best route to itself,
// so that the player can try again.
pub fn verdict(route: Route) -> List<Text> {
  require route.now().is_finished()

  yours = route.score()
  best = best_from_start(route).score()
  commuters = route.now().travelers.filter(traveler => traveler.piece.is_commuter())
  rows: List<List<Text>> = [
    ["", "crossings", "blocks drifted"],
    ["Yours", "{yours.crossings}", "{yours.drift}"],
    ["My best", "{best.crossings}", "{best.drift}"],
  ]

  wrapped("Everyone is at work! {wording.listed(commuters.map(commuter => last_leg(commuter)))}.")
    + gap()
    + columns(rows, [:left, :right, :right])
    + gap()
    + wrapped(judgment(yours, best))
}

fn last_leg(commuter: Traveler) -> Text {
  name = commuter.piece.label
  beyond = commuter.place.block - commuter.landing
  if beyond == 0 { return "{name} steps straight onto the landing" }
  if beyond > 0 {
    "{name} trudges {wording.blocks(beyond)} back up"
  } else {
    "{name} strolls {wording.blocks(-beyond)} down"
  }
}

fn judgment(yours: Score, best: Score) -> Text {
  require best <= yours

  if yours == best { return "A perfect commute. It can't be done better." }
  if yours.crossings > best.crossings {
    "It can be done in {yours.crossings - best.crossings} fewer crossings."
  } else {
    "That's the fewest crossings, but it can be done with {wording.blocks(yours.drift - best.drift)} less drift."
  }
}

// Lists the player's crossings so far beside those of the best commute. Riders go by their first
// letters if their names would make the table too wide.
pub fn side_by_side(route: Route) -> List<Text> {
  best = best_from_start(route)
  by_name = comparison(best, route, piece => copy piece.label)
  if fits(by_name) { return by_name }
  comparison(best, route, piece => "{Char(piece.first_letter())}")
}

fn comparison(best: Route, yours: Route, label: fn(Piece) -> Text) -> List<Text> {
  var rows: List<List<Text>> = [["", "My best", "block", "Yours", "block"]]
  for index in 0..max(best.crossings.size, yours.crossings.size) {
    way = if index % 2 == 0 { ">" } else { "<" }
    number: List<Text> = ["{index + 1} {way}"]
    rows.push(
      number + cells(best.crossings.get(index), label) + cells(yours.crossings.get(index), label)
    )
  }

  columns(rows, [:right, :left, :right, :left, :right])
}

fn cells(crossing: Crossing?, label: fn(Piece) -> Text) -> List<Text> {
  made = crossing else return ["", ""]
  [made.load.list().map(label).join(" "), "{made.after.raft.block}"]
}

// Gives the next crossing of the best finish from here, or else says how far back to go.
pub fn hint(route: Route) -> Text {
  require not route.now().is_finished()

  if solver.best_finish(route) is some(best) {
    next = best.crossings[route.crossings.size]
    return "Send {wording.names(next.load.list())}. From here you can finish at block {best.score().drift}, in {best.score().crossings.with_noun("crossing")} in all."
  }

  var earlier = route
  loop {
    _ = earlier.undo() else panic("every puzzle can be finished from its start")
    if solver.best_finish(earlier) is not none { break }
  }

  too_many = route.crossings.size - earlier.crossings.size
  "There's no way to finish from here. Type undo {if too_many == 1 { "once" } else { "{too_many} times" }}."
}

fn best_from_start(route: Route) -> Route {
  solver.best_finish(Route(route.start)) else panic("every puzzle can be finished from its start")
}
