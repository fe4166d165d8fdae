import ./cast { Piece }
import ./load { Load }
import ./model
import ./week { Day }

test "the picture shows the banks, the raft, its wake and the landings" {
  var route = Route(Day.monday.start())
  route.cross(Load([:ada, :priya]))
  route.cross(Load([:ada]))
  expect draw(route).join("\n") == """
               HOME BANK        RIVER         OFFICE BANK
                         |       ~          |  0
                         |> > > > >         |  1
                         |          > > > > |  2           Priya
           Ada Omar case |[##] < < < < < < <|  3
                         |  ~          ~    |  4       [P]
                         |         ~        |  5    [O] ^
                         |     ~          ~ |  6     ^  ^
                         | ~          ~     |  7 [A] ^  ^
                         |        ~         |  8  ^  ^
                         |    ~          ~  |  9  ^  ^
                         |~          ~      | 10     ^
    """
}

fn expect_each_traveler_drawn_once(route: Route) {
  lines = draw(route)
  expect lines.all(line => line.size < 80)
  expect lines.count(line => line.contains("[##]")) == 1

  var drawn = List<(Piece, Place)>(), block = 0
  for line in lines[1..] {
    [left, _, right] = line.split('|').list() else panic("a row has two shores")
    if right.words().first()?.to_int() is some(number) { block = number }
    for piece in Piece.all {
      for word in left.words() {
        if word == piece.label { drawn.push((piece, Place { bank: :home, block })) }
      }

      for word in right.words() {
        if word == piece.label { drawn.push((piece, Place { bank: :office, block })) }
      }
    }
  }

  expect drawn.size == route.now().travelers.size
  expect route.now().travelers.all(traveler => drawn.has((traveler.piece, traveler.place)))
}

test "each traveler is drawn once, on their own bank and block" (day: Day, picks: List<[u8; 2]>) {
  var route = Route(day.start())
  party = route.start.travelers.map(traveler => traveler.piece)
  for pick in picks {
    route.cross(Load([
      party[Int(pick[0]) % party.size],
      party[Int(pick[1]) % party.size],
    ])) catch _ {
      continue
    }
  }

  expect_each_traveler_drawn_once(route)
}

// Unlike the pairs above, a full raft can land a crowd that takes two lines on the office bank.
test "each traveler is drawn once, in every position of the week" {
  set_time_limit(120s)
  for position in model.positions(each(Day.all)) { expect_each_traveler_drawn_once(position.route) }
}

test "the raft and the landings are drawn where the model has them, in every position" {
  set_time_limit(120s)
  for position in model.positions(each(Day.all)) {
    now = position.model
    commuters = now.spots.filter(spot => spot.piece.is_commuter())
    var block = 0, rafts = 0
    for line in draw(position.route)[1..] {
      [_, river, right] = line.split('|').list() else panic("a row has two shores")
      number = right.words().first()?.to_int() else continue
      expect number == block

      if river.contains("[##]") {
        expect block == now.block
        expect if now.is_across { river.ends_with("[##]") } else { river.starts_with("[##]") }
        rafts += 1
      }

      // After the block's number, each commuter has a column three characters wide.
      marks = right.pad_end(4 + 3 * commuters.size)[4..]
      for index, spot in commuters {
        mark = marks[3 * index..3 * index + 3]
        expect (mark == "[{spot.piece.label[..1]}]") == (block == spot.landing)
        expect (mark == " ^ ") == (spot.landing < block <= spot.last_block)
      }

      block += 1
    }

    expect rafts == 1 and commuters.all(spot => spot.last_block < block)
  }
}

test "each crossing's wake runs from shore to shore, through the blocks that it drifted" {
  set_time_limit(120s)
  for position in model.positions(each(Day.all)) {
    route = position.route
    var from = 0
    for index, crossing in route.crossings {
      arrow = if index % 2 == 0 { ">" } else { "<" }
      var arrows = 0
      for block in from + 1..=crossing.after.raft.block {
        row = wake(route, block) else panic("block {block} has no wake")
        expect row.contains(arrow) and row.replace(arrow, "").is_blank()
        arrows += row.count(arrow)
      }

      expect arrows == river_width / 2
      from = crossing.after.raft.block
    }

    expect wake(route, 0) is none and wake(route, from + 1) is none
  }
}
