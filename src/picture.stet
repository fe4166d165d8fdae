// Draws the river from above. It flows down the page, with a row for each block.
import ./commute { Bank, Commute, Place, Traveler }
import ./page { wrapped }
import ./route { Route }

const bank_width = 20
const river_width = 18
const raft = "[##]"

pub fn draw(route: Route) -> List<Text> {
  now = route.now()
  commuters = now.travelers.filter(traveler => traveler.piece.is_commuter())
  last_block = commuters.map(commuter => commuter.last_block()).max() else panic("nobody commutes")

  var lines: List<Text> = [
    "{"HOME BANK".pad_start(bank_width)}  {"      RIVER".pad_end(river_width)}  OFFICE BANK",
  ]
  for block in 0..=last_block {
    at_home = names_at(now, Place { bank: :home, block })
    at_office = names_at(now, Place { bank: :office, block })
    marks = commuters.map(commuter => landing_mark(commuter, block)).join("")
    middle = "|{water(route, block)}| {"{block}".pad_start(2)} {marks}"

    // A crowd spills onto extra lines, which have no block number.
    blank_middle = "|{" ".repeat(river_width)}|".pad_end(middle.size)
    for index in 0..max(1, max(at_home.size, at_office.size)) {
      left = (at_home.get(index) else "").pad_start(bank_width)
      right = at_office.get(index) else ""
      lines.push("{left} {if index == 0 { middle } else { blank_middle }} {right}".trim_end())
    }
  }

  lines
}

fn names_at(now: Commute, place: Place) -> List<Text> {
  here = now.travelers.filter(traveler => traveler.place == place).map(traveler => traveler.piece)
  names = here.sorted_by(piece => Int(piece)).map(piece => piece.label).join(" ")
  wrapped(names, bank_width)
}

// Marks the commuter's landing with their initial, and the blocks that they can walk back from.
fn landing_mark(commuter: Traveler, block: Int) -> Text {
  if block == commuter.landing { return "[{commuter.piece.label[..1]}]" }
  if commuter.landing < block <= commuter.last_block() { " ^ " } else { "   " }
}

fn water(route: Route, block: Int) -> Text {
  surface = wake(route, block) else ripples(block)
  moored = route.now().raft
  if block != moored.block { return surface }

  match moored.bank {
    :home => "{raft}{surface[raft.size..]}"
    :office => "{surface[..river_width - raft.size]}{raft}"
  }
}

// Draws this block's share of the crossing that drifted through it, if one did.
fn wake(route: Route, block: Int) -> Text? {
  var from = route.start.raft
  for crossing in route.crossings {
    to = crossing.after.raft
    if from.block < block <= to.block {
      return wake_part(to.bank, block - from.block - 1, to.block - from.block)
    }

    from = to
  }

  none
}

fn wake_part(toward: Bank, part: Int, parts: Int) -> Text {
  var row = ""
  for column in 0..river_width {
    traveled = if toward is :office { column } else { river_width - 1 - column }
    is_on_path = traveled % 2 == 0 and traveled * parts / river_width == part
    row.add(if not is_on_path { " " } else if toward is :office { ">" } else { "<" })
  }

  row
}

fn ripples(block: Int) -> Text {
  var row = ""
  for column in 0..river_width {
    row.add(if (column + 4 * block) % 11 == 7 { "~" } else { " " })
  }

  row
}
