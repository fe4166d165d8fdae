import ./helpers { plan_from }

expect parse(" Undo ", Piece.all) == :undo(1)
expect parse("Friday", Piece.all) == :play(:friday)
expect parse(" \t", Piece.all) == :blank
expect parse("ada undo", Piece.all) == :riders(:unknown("undo"))

test "each command is known by its name, and by its short form" {
  (words, command) = each<(Str, Command)>(
    ("undo u", :undo(1)),
    ("restart", :restart),
    ("map m", :map),
    ("who w", :who),
    ("hint h", :hint),
    ("best", :best),
    ("help ?", :help),
    ("next n", :next),
    ("quit q", :quit),
  )
  for word in words.words() { expect parse(word, Piece.all) == command }
}

test "plan and saturday are typed in full, and plan begins its line" {
  expect parse("Saturday", Piece.all) == :saturday
  expect parse("Plan, 2 and the dog, OMAR 3", [:ada]) == :plan(plan_from("2 omar 3 dog"))
  expect parse("plan", Piece.all) == :flawed_plan(:malformed)
  expect parse("satur", Piece.all) == :riders(:unknown("satur"))
  expect parse("saturday ada", Piece.all) == :riders(:unknown("saturday"))
  expect parse("ada plan", Piece.all) == :riders(:unknown("plan"))
}

test "deal is typed in full, alone or with a puzzle's number" {
  expect parse("Deal", Piece.all) == :deal(none)
  expect parse("deal 1", Piece.all) == :deal(1)
  expect parse("DEAL, the 0300", Piece.all) == :deal(300)
  expect parse("dea", Piece.all) == :riders(:unknown("dea"))
  expect parse("dog deal", Piece.all) == :riders(:unknown("deal"))
}

test "anything else after deal is a flaw" {
  rest = each("0", "301", "+1", "-1", "1.0", "dog", "1 2", "1,2", "99999999999999999999999")
  expect parse("deal {rest}", Piece.all) == :flawed_deal
}

test "undo takes a number of any size, or once" {
  (rest, count) = each<(Str, UndoCount)>(
    ("2", 2),
    ("2 TIMES", 2),
    (", and the 02, times", 2),
    ("1 times", 1),
    ("Once", 1),
    ("the", 1),
    ("000000000000000000000000000010", 10),
    ("99999999999999999999999 times", Size.largest()),
  )
  expect parse("{each("undo", "U", "and undo")} {rest}", Piece.all) == :undo(count)
}

test "anything else after undo is a flaw" {
  rest = each(
    "0",
    "00",
    "0 times",
    "-1",
    "+1",
    "1.0",
    "two",
    "twice",
    "1 2",
    "1,000",
    "times",
    "1 time",
    "once times",
    "2 times 2",
    "99999999999999999999999x",
    "ada",
    "undo",
  )
  expect parse("{each("undo", "u")} {rest}", Piece.all) == :flawed_undo
}

test "a plan has no runs" {
  expect parse(each("plan 3 ada 7 cb", "plan 3 ao 7"), Piece.all) == :flawed_plan(:malformed)
  expect parse("plan 3 ad 7 ca o 5 do", Piece.all) == parse("plan 3 a 7 c o 5 d", Piece.all)
}
