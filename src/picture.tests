import ./cast { Piece }
import ./load { Load }
import ./week { Day }

test "the picture shows the banks, the raft, its wake and the landings" {
  var route = Route(Day.monday.start())
  route.cross(Load([:ada, :priya]))
  route.cross(Load([:ada]))
  expect draw(route).join("\n") == """
               HOME BANK        RIVER         OFFICE BANK
                         |       ~          |  0
                         |> > > > >         |  1
                         |          > > > > |  2           Priya
           Ada Omar case |[##] < < < < < < <|  3
                         |  ~          ~    |  4       [P]
                         |         ~        |  5    [O] ^
                         |     ~          ~ |  6     ^  ^
                         | ~          ~     |  7 [A] ^  ^
                         |        ~         |  8  ^  ^
                         |    ~          ~  |  9  ^  ^
                         |~          ~      | 10     ^
    """
}

test "each traveler is drawn once, on their own bank and block" (day: Day, picks: List<[u8; 2]>) {
  var route = Route(day.start())
  party = route.start.travelers.map(traveler => traveler.piece)
  for pick in picks {
    route.cross(Load([
      party[Int(pick[0]) % party.size],
      party[Int(pick[1]) % party.size],
    ])) catch _ {
      continue
    }
  }

  lines = draw(route)
  expect lines.all(line => line.size < 80)
  expect lines.count(line => line.contains("[##]")) == 1

  var drawn = List<(Piece, Place)>(), block = 0
  for line in lines[1..] {
    [left, _, right] = line.split('|').list() else panic("a row has two shores")
    if right.words().first()?.to_int() is some(number) { block = number }
    for piece in Piece.all {
      for word in left.words() {
        if word == piece.label { drawn.push((piece, Place { bank: :home, block })) }
      }

      for word in right.words() {
        if word == piece.label { drawn.push((piece, Place { bank: :office, block })) }
      }
    }
  }

  expect drawn.size == party.size
  expect route.now().travelers.all(traveler => drawn.has((traveler.piece, traveler.place)))
}
