// Reads who rides, from the words of a line that isn't a command.
import ./cast { Piece }
import ./load { Load }

pub type Riders =
  | sure(Load)
  | doubtful(Doubt)
  | unknown(word: Text)
  | two_briefcases  // "Briefcase" is the only word that could mean two of the party.

// A word such as "do", which is both a run and the name of the run's first rider, cut short.
pub data DoubtfulWord { text: Text, run: List<Piece> }

// A line whose riders depend on whether its doubtful words are read as names or as runs. `word` is
// the first of them that makes a difference.
pub data Doubt { word: DoubtfulWord, as_names: Load, as_runs: Load }

// Each word is a name, which may be cut short, or a run of first letters.
pub fn read(words: [Str], party: [Piece]) -> Riders {
  // The riders are just those whom the words name, and a run names them by its letters.
  claim if result is :sure(load) {
    every piece: Piece { load.has(piece) == rides_as_runs(piece, words, party) }
  }

  // They're never sure if reading a run as a name would leave one of them behind.
  claim if result is :sure(load) {
    every piece: Piece {
      if load.has(piece) { rides_as_names(piece, words, party) }
    }
  }

  // A doubt has both readings of the whole line.
  claim if result is :doubtful(doubt) {
    every piece: Piece {
      doubt.as_names.has(piece) == rides_as_names(piece, words, party)
        and doubt.as_runs.has(piece) == rides_as_runs(piece, words, party)
    }
  }

  // They differ by a rider of the word that's asked about.
  claim if result is :doubtful(doubt) {
    any piece in doubt.word.run { doubt.as_runs.has(piece) and not doubt.as_names.has(piece) }
  }

  // A line whose words each have a meaning is sure or in doubt, and any other is neither.
  claim (result is :sure(_) | :doubtful(_)) == every word in words { is_understood(word, party) }

  var riders = List<Piece>(), doubtful = List<DoubtfulWord>()
  for at, word in words {
    invariant every piece: Piece {
      (riders.has(piece) or doubtful.any(other => other.run.has(piece)))
        == rides_as_runs(piece, words[..at], party)
    }

    invariant every piece: Piece {
      riders.has(piece) == rides_as_names(piece, words[..at], party)
    }

    if party.count(piece => piece.is_called(word)) > 1 { return :two_briefcases }
    if party.first_where(piece => piece.is_called(word)) is some(piece) {
      riders.push(piece)
      if run_of(word, party) is some(run) { doubtful.push_unique(DoubtfulWord { text: word, run }) }
    } else {
      riders.append(run_of(word, party) else return :unknown(word))
    }
  }

  as_names = Load(riders)
  first = doubtful.first_where(word => word.run.any(piece => not as_names.has(piece)))
    else return :sure(as_names)
  as_runs = Load(
    Piece.all.filter(piece => riders.has(piece) or doubtful.any(other => other.run.has(piece)))
  )
  :doubtful(Doubt { word: first, as_names, as_runs })
}

// Returns the riders of a run, which is two or more of the party's first letters with none twice.
// A full name is never a run, or "dog" would bring Omar and the gymbag too. Nor is "bag" or
// "bags", since the briefing speaks of dry bags.
fn run_of(word: Str, party: [Piece]) -> List<Piece>? {
  claim (result is not none) == is_run(word, party)
  claim if result is some(run) {
    every piece: Piece {
      run.has(piece) == (party.has(piece) and word.bytes.has(piece.first_letter()))
    }
  }

  if word.size < 2 or party.any(piece => piece.name == word) { return none }
  if word == "bag" or word == "bags" { return none }

  var riders = List<Piece>()
  for letter in word.bytes {
    rider = try party.first_where(piece => piece.first_letter() == letter)
    if riders.has(rider) { return none }
    riders.push(rider)
  }

  riders
}

// Returns a line that names just these riders, and leaves no doubt.
pub fn line_for(load: Load) -> Text { load.list().map(piece => piece.name).join(" ") }

// The rest of this file is for the claims. It's kept apart from the code that it judges, so that
// one slip can't change both.

spec fn is_run(word: Str, party: [Piece]) -> Bool {
  word.size >= 2
    and word != "bag"
    and word != "bags"
    and (every piece in party { piece.name != word })
    and (every letter in word.bytes {
      any piece in party { piece.first_letter() == letter }
    })
    and every i in 0..word.size, j in 0..i { word[i] != word[j] }
}

spec fn is_understood(word: Str, party: [Piece]) -> Bool {
  called = party.count(piece => piece.is_called(word))
  called == 1 or (called == 0 and is_run(word, party))
}

// Here a doubtful word is read as a run.
spec fn rides_as_runs(piece: Piece, words: [Str], party: [Piece]) -> Bool {
  party.has(piece) and any word in words {
    if is_run(word, party) { word.bytes.has(piece.first_letter()) } else { piece.is_called(word) }
  }
}

// Here it's read as a name, so a word is only a run if it's nobody's name.
spec fn rides_as_names(piece: Piece, words: [Str], party: [Piece]) -> Bool {
  party.has(piece) and any word in words {
    piece.is_called(word)
      or (word.bytes.has(piece.first_letter())
        and every other in party { not other.is_called(word) })
  }
}

// A letter on its own names just the rider whom it names in a run.
pub proof fn a_letter_alone_names_the_same_rider(word: Str, piece: Piece) {
  require word.size == 1

  claim piece.is_called(word) == word.bytes.has(piece.first_letter())
}
