// What the player is told before they start: the rules, and who's traveling today.
import ./cast { Clash, Piece }
import ./commute { Traveler }
import ./deals
import ./page { bullet, columns, gap, wrapped }
import ./plan { Plan }
import ./puzzle { Puzzle }
import ./wording

const introduction = """
  DOWNSTREAM TO THE OFFICE

  Get everyone and everything over the river on one raft. Every crossing drifts
  downstream, the heavier the farther, and nobody can walk far back up. Type who
  rides, as in "ada priya" or just "a p". Type help for the rules and commands.
  """

pub fn welcome() -> List<Text> { introduction.lines().map(line => copy line) }

const rules: List<Text> = [
  "Name the riders, or their first letters. They have to be on the raft's bank and fit on it, and one has to paddle. The strongest does.",
  "First letters can be run together in any order, each once, so \"ap\" is Ada and Priya. A full name is always that name. If a run could be a name cut short, such as \"ad\", you're asked which before the raft moves.",
  "The raft drifts the load's weight divided by the paddler's kg a block, rounded up. It never goes back upstream.",
  "On the map, [A] is Ada's landing and ^ marks the blocks that she can walk back from. She and her things have to be ashore on the office bank by the last of them.",
  "Some pairs can't share the raft or a bank, however far apart, without their minder.",
  "Commuters on the home bank follow the raft down, and carry what they can reach. Other things stay where they were left, and can only be loaded if a rider can walk back to them.",
  "The best commute has the fewest crossings, and then the least drift.",
  "Each day keeps its commute until you quit, so you can leave and come back.",
  "Saturday's puzzle is one that you plan or are dealt, and each keeps its own commute. A plan is the raft's spaces, {plan.min_spaces} to {plan.max_spaces}, and then the party in any order, with a landing from {plan.min_landing} to {plan.max_landing} after each commuter.",
]

const commands: List<List<Text>> = [
  ["undo, undo 2, restart", "take back one crossing, that many, or all of them"],
  ["map, who", "show the river, or today's party"],
  ["hint, best", "suggest one crossing, or give away the best commute"],
  ["next, monday ... friday", "go to the next day, or any day"],
  ["plan 2 ada 7 case omar 5", "write a puzzle for Saturday"],
  ["deal, deal 17", "play the next numbered puzzle, or any from 1 to {deals.count}"],
  ["saturday", "go to the latest puzzle planned or dealt"],
  ["help, quit", "show this, or leave"],
]

pub fn help() -> List<Text> {
  rules.flat_map(rule => bullet(rule)) + gap() + columns(commands)
}

pub fn today(puzzle: Puzzle) -> List<Text> {
  start = puzzle.start()
  travelers = start.travelers
  var rows: List<List<Text>> = [["", "kg", "landing", "ashore by", ""]]
  for traveler in travelers { rows.push(row(traveler)) }

  party = travelers.map(traveler => traveler.piece)
  clashes = Clash.all.filter(clash => party.has(clash.first) and party.has(clash.second))
  warnings = clashes.flat_map(
    clash => bullet("Without {wording.name(clash.minder)}, {wording.trouble(clash)}.")
  )

  sharing = if puzzle is :saturday(plan) {
    gap() + quoted("To share this puzzle:", plan)
  } else {
    []
  }

  wrapped("{puzzle.title().upper_ascii()}. {puzzle.story()} The raft has {start.room} spaces.")
    + gap()
    + columns(rows, [:left, :right, :right, :right])
    + (if warnings.is_empty() { [] } else { gap() + warnings })
    + sharing
}

// Says how to get back to the puzzle that's being left for another.
pub fn way_back(left: Puzzle, entered: Puzzle) -> List<Text> {
  if left is :saturday(plan) and entered is :saturday(_) {
    return quoted("That commute is kept. To go back to it:", plan)
  }

  wrapped("{left.title()}'s commute is kept. Type {left.title().lower_ascii()} to go back to it.")
}

fn quoted(lead: Str, plan: Plan) -> List<Text> { wrapped(lead) + ["  {plan.line()}"] }

fn row(traveler: Traveler) -> List<Text> {
  piece = traveler.piece
  indent = if piece.is_commuter() { "" } else { "  " }
  [
    "{indent}{piece.label}",
    "{piece.kg}",
    "{traveler.landing}",
    "{traveler.last_block()}",
    remark(piece),
  ]
}

fn remark(piece: Piece) -> Text {
  if piece.is_commuter() {
    paddling = if piece.can_paddle() { "paddles {piece.stroke} kg a block" } else { "can't paddle" }
    return "{paddling}, walks back {piece.walk()}"
  }

  size = if piece.room > 1 { ", takes {piece.room} spaces" } else { "" }
  "{piece.owner().label}'s {piece.noun}{size}"
}
