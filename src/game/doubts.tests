// The question about a word that's both a name cut short and a run.
import ../cast { Piece }
import ../game { Picks, Sitting, play }
import ../helpers { flowed }
import ../model { Model }
import ../riders { Doubtful }
import ../week { Day }

test "a run that could be a name cut short is asked about, and moves nothing" {
  (before, line, meanings, as_names, as_runs) = each<(Str, Str, Str, Str, Str)>(
    ("wednesday", "AD", `"ad" could mean Ada, or Ada and the dog`, "ada", "ada dog"),
    ("monday", "ca", `"ca" could mean the case, or the case and Ada`, "case", "ada case"),
    ("tuesday", "do", `"do" could mean the dog, or the dog and Omar`, "dog", "omar dog"),
    (
      "thursday",
      "z sa",
      `"sa" could mean the satchel, or the satchel and Ada`,
      "zeke satchel",
      "ada zeke satchel",
    ),
    (
      "thursday",
      "ada cas",
      `"cas" could mean the case, or the case, Ada and the satchel`,
      "ada case",
      "ada case satchel",
    ),
    (
      "friday",
      "do ca",
      `"do" could mean the dog, or the dog and Omar`,
      "case dog",
      "ada omar case dog",
    ),
    ("friday", "ad do", `"do" could mean the dog, or the dog and Omar`, "ada dog", "ada omar dog"),
    (
      "friday",
      "ad sa",
      `"ad" could mean Ada, or Ada and the dog`,
      "ada satchel",
      "ada satchel dog",
    ),
    (
      "monday",
      "omar ca",
      `"ca" could mean the case, or the case and Ada`,
      "omar case",
      "ada omar case",
    ),
    ("wednesday; a z g", "ad", `"ad" could mean Ada, or Ada and the dog`, "ada", "ada dog"),

    // It's asked even if the run couldn't cross.
    (
      "tuesday",
      "priya do",
      `"do" could mean the dog, or the dog and Omar`,
      "priya dog",
      "omar priya dog",
    ),

    // The offers keep the rest of the line.
    (
      "wednesday",
      "ada do",
      `"do" could mean the dog, or the dog and Omar`,
      "ada dog",
      "ada omar dog",
    ),
    (
      "wednesday",
      "Zeke, DO and the gymbag",
      `"do" could mean the dog, or the dog and Omar`,
      "zeke gymbag dog",
      "omar zeke gymbag dog",
    ),
  )
  var game = Sitting(:monday)
  prompt = game.play("{before};")
  unmoved = game
  expect game.play(line) == "{meanings}. Type one of these:\n  {as_names}\n  {as_runs}\n{prompt}"
  expect game == unmoved
}

test "an unknown word, an unclear briefcase and the finish all come before the question" {
  expect play(:friday, "do zzz") == play(:friday, "zzz")
  expect play(:friday, "do briefcase") == play(:friday, "briefcase")
  expect play(:monday, "ap; a; ac; a; ao; ca").starts_with("Everyone is across already.")
}

// One word of a line that names riders.
type Word = full(Piece) | letter(Piece) | doubtful(Doubtful)
type Words = List<Word> where it.size <= 5

// A line, and its riders in the cast's order when its doubtful words are names, and when they're
// runs.
data Readings { line: Text, as_names: List<Piece>, as_runs: List<Piece> }

// Makes a line of those words whose riders are all in the party.
fn Readings.new(words: [Word], party: [Piece]) -> Readings {
  var line = "", names = List<Piece>(), runs = List<Piece>()
  for word in words {
    (typed, named, run): (Str, Piece, List<Piece>) = match word {
      :full(piece) => (piece.label, piece, [piece])
      :letter(piece) => (piece.name[..1], piece, [piece])
      :doubtful(doubtful) => (doubtful.name, doubtful.as_name, doubtful.as_run)
    }

    if not run.all(piece => party.has(piece)) { continue }
    line.add("{typed} ")
    names.push(named)
    runs.extend(run)
  }

  Readings {
    line,
    as_names: Piece.all.filter(piece => names.has(piece)),
    as_runs: Piece.all.filter(piece => runs.has(piece)),
  }
}

test "a question offers both readings of the whole line, and typing either sends its riders" (
  day: Day,
  words: Words,
) {
  var game = Sitting(day)
  readings = Readings(words, game.party())
  answer = game.respond(readings.line)
  if not answer[0].contains("could mean") { return }

  expect answer.size == 4 and answer[0].ends_with(". Type one of these:")
  (offer, riders) = each((answer[1], readings.as_names), (answer[2], readings.as_runs))
  expect offer == "  {riders.map(piece => piece.name).join(" ")}"

  var twin = copy game
  _ = twin.send(Model(day), riders)
  expect not flowed(game.respond(offer)).contains("could mean") and game == twin
}

test "a line is asked about just when its readings differ, and is otherwise taken as it's meant" (
  day: Day,
  picks: Picks,
  words: Words,
) {
  var game = Sitting(day)
  now = game.wander(Model(day), picks)
  readings = Readings(words, game.party())
  var twin = copy game
  answer = game.play(readings.line)
  if readings.as_names == readings.as_runs or now.is_finished() {
    expect answer == twin.play(readings.as_names.map(piece => piece.label).join(" "))
  } else {
    expect answer.contains("could mean") and answer.ends_with("\n{twin.play("")}")
  }

  expect game == twin
}
