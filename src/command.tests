import random

expect parse("Ada, the DOG and  bicycle", Piece.all) == :cross(Load([:ada, :dog, :bike]))
expect parse("om gym", Piece.all) == :cross(Load([:omar, :gymbag]))
expect parse("ada ada", Piece.all) == :cross(Load([:ada]))
expect parse(" Undo ", Piece.all) == :undo(1)
expect parse("Friday", Piece.all) == :play(:friday)
expect parse(" \t", Piece.all) == :blank
expect parse("ada undo", Piece.all) == :unknown("undo")
expect parse("ada dog", [:ada, :case]) == :unknown("dog")

test "each command is known by its name, and by its short form" {
  (words, command) = each<(Str, Command)>(
    ("undo u", :undo(1)),
    ("restart", :restart),
    ("map m", :map),
    ("who w", :who),
    ("hint h", :hint),
    ("best", :best),
    ("help ?", :help),
    ("next n", :next),
    ("quit q", :quit),
  )
  for word in words.words() { expect parse(word, Piece.all) == command }
}

// Each word that's both a name cut short and a run, with the run's riders.
const overlaps: Map<Text, List<Piece>> = Map.of_pairs<Text, List<Piece>>([
  ("ad", [:ada, :dog]),
  ("ca", [:case, :ada]),
  ("cas", [:case, :ada, :satchel]),
  ("do", [:dog, :omar]),
  ("sa", [:satchel, :ada]),
])

// Returns the doubt about a line that's just this run.
fn doubt_about(run: List<Piece>) -> Command {
  :doubtful(Doubt { run, as_names: Load(run[..1]), as_runs: Load(run) })
}

test "every start of a name means that piece and no other, unless it's a run too" {
  piece = each(Piece.all)
  for size in 1..=piece.label.size {
    word = piece.label[..size]
    if overlaps.get(word.lower_ascii()) is some(run) {
      expect parse(word, Piece.all) == doubt_about(run)
      expect parse(word, Piece.all.filter(other => other != run[run.size - 1]))
        == :cross(Load([piece]))
    } else {
      expect parse(word, Piece.all) == :cross(Load([piece]))
    }
  }
}

// Lists every group of the cast that isn't empty.
fn groups() -> List<List<Piece>> {
  List.filled_by((1 << Piece.all.size) - 1, index => {
    Piece.all.filter(piece => ((index + 1) >> Int(piece)) % 2 == 1)
  })
}

test "every group's letters mean the same together as apart, in any order" (seed: u8) {
  var rng = random.new(seed), shuffled = groups()
  for edit group in shuffled {
    rng.shuffle(edit group)
    letters = group.map(piece => "{piece.label[..1]}")
    word = letters.join("").lower_ascii()
    spaced = parse(letters.join(" "), group)
    expect spaced == :cross(Load(group))

    expected = if word == "dog" {
      Command.cross(Load([:dog]))
    } else if word == "bag" or word == "bags" {
      :unknown(word)
    } else if overlaps.has(word) {
      doubt_about(group)
    } else {
      spaced
    }

    expect parse(letters.join(""), group) == expected
    expect parse(letters.join(""), Piece.all) == expected
  }
}

test "there's no doubt if the line takes the same riders either way" {
  expect parse(each("ada ca", "ca a", "ca ac"), Piece.all) == :cross(Load([:ada, :case]))
  expect parse("ad do omar", Piece.all) == :cross(Load([:ada, :omar, :dog]))
}

test "the first word in doubt is asked about, once every word is known" {
  expect parse("a ca do sa", Piece.all) == :doubtful(Doubt {
    run: [:dog, :omar],
    as_names: Load([:ada, :case, :dog, :satchel]),
    as_runs: Load([:ada, :case, :dog, :omar, :satchel]),
  })

  expect parse("ad zzz", Piece.all) == :unknown("zzz")
  expect parse("ad briefcase", Piece.all) == :unclear
}

test "the line for a load names just its riders, in every party that has them" {
  all = groups()
  for riders in all {
    line = line_for(Load(riders))
    for party in all {
      if riders.all(piece => party.has(piece)) { expect parse(line, party) == :cross(Load(riders)) }
    }
  }
}

test "briefcase names the party's briefcase, if there's just one" {
  line = each("ada briefcase", "Ada and the BRIEFCASE", "briefcase, Briefcase, a")
  expect parse(line, [:ada, :case, :bike]) == :cross(Load([:ada, :case]))
  expect parse(line, [:ada, :zeke, :satchel]) == :cross(Load([:ada, :satchel]))
  expect parse(line, [:ada, :case, :satchel]) == :unclear
  expect parse(line, [:ada, :bike]) == :unknown("briefcase")
}

test "briefcase has to be typed in full" {
  party = each<List<Piece>>([:case, :bike], [:case, :satchel, :bike])
  expect parse("b", party) == :cross(Load([:bike]))
  expect parse("briefcases", party) == :unknown("briefcases")
  for size in 2.."briefcase".size {
    word = "briefcase"[..size]
    expect parse(word, party) == :unknown(word)
  }
}

test "the first word that's unknown or unclear decides" {
  expect parse("ada briefcase zzz", Piece.all) == :unclear
  expect parse("ada zzz briefcase", Piece.all) == :unknown("zzz")
  expect parse("case satchel briefcase", Piece.all) == :unclear
}

test "plan and saturday are typed in full, and plan begins its line" {
  expect parse("Saturday", Piece.all) == :saturday
  expect parse("Plan, 2 and the dog, OMAR 3", [:ada]) == :plan(plan.read(["2", "omar", "3", "dog"]))
  expect parse("plan", Piece.all) == :flawed_plan(:malformed)
  expect parse("satur", Piece.all) == :unknown("satur")
  expect parse("saturday ada", Piece.all) == :unknown("saturday")
  expect parse("ada plan", Piece.all) == :unknown("plan")
}

test "deal is typed in full, alone or with a puzzle's number" {
  expect parse("Deal", Piece.all) == :deal(none)
  expect parse("deal 1", Piece.all) == :deal(1)
  expect parse("DEAL, the 0300", Piece.all) == :deal(300)
  expect parse("dea", Piece.all) == :unknown("dea")
  expect parse("dog deal", Piece.all) == :unknown("deal")
}

test "anything else after deal is a flaw" {
  rest = each("0", "301", "+1", "-1", "1.0", "dog", "1 2", "1,2", "99999999999999999999999")
  expect parse("deal {rest}", Piece.all) == :flawed_deal
}

test "undo takes a number of any size, or once" {
  (rest, count) = each<(Str, UndoCount)>(
    ("2", 2),
    ("2 TIMES", 2),
    (", and the 02, times", 2),
    ("1 times", 1),
    ("Once", 1),
    ("the", 1),
    ("000000000000000000000000000010", 10),
    ("99999999999999999999999 times", Size.largest()),
  )
  expect parse("{each("undo", "U", "and undo")} {rest}", Piece.all) == :undo(count)
}

test "anything else after undo is a flaw" {
  rest = each(
    "0",
    "00",
    "0 times",
    "-1",
    "+1",
    "1.0",
    "two",
    "twice",
    "1 2",
    "1,000",
    "times",
    "1 time",
    "once times",
    "2 times 2",
    "99999999999999999999999x",
    "ada",
    "undo",
  )
  expect parse("{each("undo", "u")} {rest}", Piece.all) == :flawed_undo
}

test "a run names all of its riders, in any order and either case" {
  expect parse(each("ap", "pa", "AP", "pA", "ap pa ada"), Piece.all) == :cross(Load([:ada, :priya]))
  expect parse("Omar, pl and d", Piece.all) == :cross(Load([:omar, :priya, :lunch, :dog]))
  expect parse("god", Piece.all) == :cross(Load([:omar, :gymbag, :dog]))
  expect parse("dblgsczpoa", Piece.all) == :cross(Load(Piece.all))
}

test "any other run stays one, even if it spells a word or has bag in it" {
  word = each("gab", "gabs", "sbag", "bagz", "bagso", "dogs", "glad", "pals")
  spaced = word.bytes.map(letter => "{Char(letter)}").join(" ")
  expect parse(word, Piece.all) is :cross(load) and parse(spaced, Piece.all) == :cross(load)
}

test "a word with a letter that's repeated or nobody's isn't a run, and is quoted whole" {
  word = each("ax", "az", "aa", "apa", "adap", "a-p", "um", "aé", "aopca")
  expect parse(each("{word}", "ap {word}"), [:ada, :omar, :priya, :case]) == :unknown(word)
}

test "pla is a run like any other" {
  expect parse(each("pla", "pla a"), Piece.all) == :cross(Load([:priya, :lunch, :ada]))
  expect parse("pla zzz", Piece.all) == :unknown("zzz")
  expect parse(each("pla 2 a 1", "pl 2", "alp 2", "o pla 2"), Piece.all) == :unknown("2")
  expect parse("pla 2 a 1", [:ada, :priya]) == :unknown("pla")
}

test "no word that the briefing uses for a thing is taken for other riders, in any party" {
  thing = each(Piece.all)

  // A letter on its own, as in "a dry bag", is always a first letter.
  for word in thing.noun.words().filter(word => word.size > 1) {
    for party in groups().filter(party => party.has(thing)) {
      typed = parse(word, party)
      expect typed is :unknown(_) | :unclear or typed == :cross(Load([thing]))
    }
  }
}

test "a plan has no runs" {
  expect parse(each("plan 3 ada 7 cb", "plan 3 ao 7"), Piece.all) == :flawed_plan(:malformed)
  expect parse("plan 3 ad 7 ca o 5 do", Piece.all) == parse("plan 3 a 7 c o 5 d", Piece.all)
}
