expect parse("Ada, the DOG and  bicycle", Piece.all) == :cross(Load([:ada, :dog, :bike]))
expect parse("om gym", Piece.all) == :cross(Load([:omar, :gymbag]))
expect parse("ada ada", Piece.all) == :cross(Load([:ada]))
expect parse(" Undo ", Piece.all) == :undo
expect parse("Friday", Piece.all) == :play(:friday)
expect parse(" \t", Piece.all) == :blank
expect parse("ada undo", Piece.all) == :unknown("undo")
expect parse("ada dog", [:ada, :case]) == :unknown("dog")

test "every start of a name means that piece, and no other" {
  piece = each(Piece.all)
  for size in 1..=piece.label.size {
    expect parse(piece.label[..size], Piece.all) == :cross(Load([piece]))
  }
}
