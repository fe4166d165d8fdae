test "each thing travels on its owner's ticket" {
  day = each(Day.all)
  expect day.tickets().all(ticket => ticket.things.all(thing => thing.owner() == ticket.commuter))
  expect day.tickets().all(ticket => ticket.commuter.is_commuter())
  expect not day.start().is_finished()
}
