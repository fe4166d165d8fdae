expect Load([:ada, :bike, :dog]).kg() == 115
expect Load([:ada, :bike, :dog]).room() == 4
expect Load([:dog, :ada, :dog]).list() == [:ada, :dog]

test "the strongest rider paddles" {
  expect Load([:priya, :omar, :ada]).paddler() == :ada
  expect Load([:priya, :omar]).paddler() == :omar
  expect Load([:zeke, :dog]).paddler() is none
  expect Load([]).paddler() is none
}

test "drift is rounded up to whole blocks" {
  expect Load([:ada]).drift(:ada) == 1
  expect Load([:ada, :case]).drift(:ada) == 1  // This is exactly her 70 kg.
  expect Load([:ada, :case, :lunch]).drift(:ada) == 2
  expect Load([:omar, :zeke, :dog]).drift(:omar) == 4
}

test "naming riders again or in another order makes the same load" (riders: List<Piece>) {
  load = Load(riders)
  again = Load(riders.reversed() + riders)
  expect (again.kg(), again.room(), again.paddler()) == (load.kg(), load.room(), load.paddler())
}
