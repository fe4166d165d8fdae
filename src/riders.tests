import random
import ./command
import ./helpers { cast_groups }

// Reads a whole line as the game does, so a name that's taken for a command fails the test.
fn typed(line: Str, party: [Piece]) -> Riders {
  :riders(named) = command.parse(line, party) else panic("{line} is taken for a command")
  named
}

expect typed("Ada, the DOG and  bicycle", Piece.all) == :sure(Load([:ada, :dog, :bike]))
expect typed("om gym", Piece.all) == :sure(Load([:omar, :gymbag]))
expect typed("ada ada", Piece.all) == :sure(Load([:ada]))
expect typed("ada dog", [:ada, :case]) == :unknown("dog")

test "briefcase names the party's briefcase, if there's just one" {
  line = each("ada briefcase", "Ada and the BRIEFCASE", "briefcase, Briefcase, a")
  expect typed(line, [:ada, :case, :bike]) == :sure(Load([:ada, :case]))
  expect typed(line, [:ada, :zeke, :satchel]) == :sure(Load([:ada, :satchel]))
  expect typed(line, [:ada, :case, :satchel]) == :two_briefcases
  expect typed(line, [:ada, :bike]) == :unknown("briefcase")
}

test "briefcase has to be typed in full" {
  party = each<List<Piece>>([:case, :bike], [:case, :satchel, :bike])
  expect typed("b", party) == :sure(Load([:bike]))
  expect typed("briefcases", party) == :unknown("briefcases")
  for size in 2.."briefcase".size {
    word = "briefcase"[..size]
    expect typed(word, party) == :unknown(word)
  }
}

test "the first word that's unknown or unclear decides" {
  expect typed("ada briefcase zzz", Piece.all) == :two_briefcases
  expect typed("ada zzz briefcase", Piece.all) == :unknown("zzz")
  expect typed("case satchel briefcase", Piece.all) == :two_briefcases
}

test "a run names all of its riders, in any order and either case" {
  expect typed(each("ap", "pa", "AP", "pA", "ap pa ada"), Piece.all) == :sure(Load([:ada, :priya]))
  expect typed("Omar, pl and d", Piece.all) == :sure(Load([:omar, :priya, :lunch, :dog]))
  expect typed("god", Piece.all) == :sure(Load([:omar, :gymbag, :dog]))
  expect typed("dblgsczpoa", Piece.all) == :sure(Load(Piece.all))
}

test "every group's letters mean the same together as apart, in any order" (seed: u8) {
  var rng = random.new(seed), shuffled = cast_groups().filter(group => not group.is_empty())
  for edit group in shuffled {
    rng.shuffle(edit group)
    letters = group.map(piece => "{piece.label[..1]}")
    word = letters.join("").lower_ascii()
    spaced = typed(letters.join(" "), group)
    expect spaced == :sure(Load(group))

    expected = if word == "dog" {
      Riders.sure(Load([:dog]))
    } else if word == "bag" or word == "bags" {
      :unknown(word)
    } else if Doubtful.from_name(word) is not none {
      doubt_about(word, group)
    } else {
      spaced
    }

    expect typed(letters.join(""), group) == expected
    expect typed(letters.join(""), Piece.all) == expected
  }
}

test "any other run stays one, even if it spells a word or has bag in it" {
  word = each("gab", "gabs", "sbag", "bagz", "bagso", "dogs", "glad", "pals")
  spaced = word.bytes.map(letter => "{Char(letter)}").join(" ")
  expect typed(word, Piece.all) is :sure(load) and typed(spaced, Piece.all) == :sure(load)
}

test "a word with a letter that's repeated or nobody's isn't a run, and is quoted whole" {
  word = each("ax", "az", "aa", "apa", "adap", "a-p", "um", "aé", "aopca")
  expect typed(each("{word}", "ap {word}"), [:ada, :omar, :priya, :case]) == :unknown(word)
}

test "pla is a run like any other" {
  expect typed(each("pla", "pla a"), Piece.all) == :sure(Load([:priya, :lunch, :ada]))
  expect typed("pla zzz", Piece.all) == :unknown("zzz")
  expect typed(each("pla 2 a 1", "pl 2", "alp 2", "o pla 2"), Piece.all) == :unknown("2")
  expect typed("pla 2 a 1", [:ada, :priya]) == :unknown("pla")
}

test "no word that the briefing uses for a thing is taken for other riders, in any party" {
  thing = each(Piece.all)

  // A letter on its own, as in "a dry bag", is always a first letter.
  for word in thing.noun.words().filter(word => word.size > 1) {
    for party in cast_groups().filter(party => party.has(thing)) {
      meant = typed(word, party)
      expect meant is :unknown(_) | :two_briefcases or meant == :sure(Load([thing]))
    }
  }
}

// Each word that's both a name cut short and a run, with the riders of either reading.
pub table Doubtful | as_name: Piece | as_run: List<Piece> {
  ad               | :ada           | [:ada, :dog]
  ca               | :case          | [:case, :ada]
  cas              | :case          | [:case, :ada, :satchel]
  do               | :dog           | [:dog, :omar]
  sa               | :satchel       | [:satchel, :ada]
}

// Returns the doubt about a line that's just this word.
fn doubt_about(text: Str, run: [Piece]) -> Riders {
  word = DoubtfulWord { text, run }
  :doubtful(Doubt { word, as_names: Load(run[..1]), as_runs: Load(run) })
}

test "every start of a name means that piece and no other, unless it's a run too" {
  piece = each(Piece.all)
  for size in 1..=piece.label.size {
    word = piece.label[..size]
    if Doubtful.from_name(word.lower_ascii()) is some(doubtful) {
      run = doubtful.as_run
      expect typed(word, Piece.all) == doubt_about(doubtful.name, run)
      expect typed(word, Piece.all.filter(other => other != run[run.size - 1]))
        == :sure(Load([piece]))
    } else {
      expect typed(word, Piece.all) == :sure(Load([piece]))
    }
  }
}

test "there's no doubt if the line takes the same riders either way" {
  expect typed(each("ada ca", "ca a", "ca ac"), Piece.all) == :sure(Load([:ada, :case]))
  expect typed("ad do omar", Piece.all) == :sure(Load([:ada, :omar, :dog]))
}

test "the first word in doubt is asked about, once every word is known" {
  expect typed("a ca do sa", Piece.all) == :doubtful(Doubt {
    word: DoubtfulWord { text: "do", run: [:dog, :omar] },
    as_names: Load([:ada, :case, :dog, :satchel]),
    as_runs: Load([:ada, :case, :dog, :omar, :satchel]),
  })

  expect typed("ad zzz", Piece.all) == :unknown("zzz")
  expect typed("ad briefcase", Piece.all) == :two_briefcases
}

test "the line for a load names just its riders, in every party that has them" {
  all = cast_groups()
  for riders in all[1..] {
    line = line_for(Load(riders))
    for party in all {
      if riders.all(piece => party.has(piece)) { expect typed(line, party) == :sure(Load(riders)) }
    }
  }
}
