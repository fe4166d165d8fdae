expect parse("Ada, the DOG and  bicycle", Piece.all) == :cross(Load([:ada, :dog, :bike]))
expect parse("om gym", Piece.all) == :cross(Load([:omar, :gymbag]))
expect parse("ada ada", Piece.all) == :cross(Load([:ada]))
expect parse(" Undo ", Piece.all) == :undo
expect parse("Friday", Piece.all) == :play(:friday)
expect parse(" \t", Piece.all) == :blank
expect parse("ada undo", Piece.all) == :unknown("undo")
expect parse("ada dog", [:ada, :case]) == :unknown("dog")

test "each command is known by its name, and by its short form" {
  (words, command) = each<(Str, Command)>(
    ("undo u", :undo),
    ("restart", :restart),
    ("map m", :map),
    ("who w", :who),
    ("hint h", :hint),
    ("best", :best),
    ("help ?", :help),
    ("next n", :next),
    ("quit q", :quit),
  )
  for word in words.words() { expect parse(word, Piece.all) == command }
}

test "every start of a name means that piece, and no other" {
  piece = each(Piece.all)
  for size in 1..=piece.label.size {
    expect parse(piece.label[..size], Piece.all) == :cross(Load([piece]))
  }
}
