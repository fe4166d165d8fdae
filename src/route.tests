import ./week { Day }

test "a route counts its crossings and drift, and can take them back" {
  var route = Route(Day.monday.start())
  route.cross(Load([:ada, :priya]))
  route.cross(Load([:ada]))
  expect route.score() == Score { crossings: 2, drift: 3 }

  expect route.undo()?.load == Load([:ada])
  expect route.undo()?.load == Load([:ada, :priya])
  expect route.undo() is none
  expect route.now() == Day.monday.start()
}

expect Score { crossings: 5, drift: 12 } < Score { crossings: 7, drift: 11 }
expect Score { crossings: 5, drift: 11 } < Score { crossings: 5, drift: 12 }
