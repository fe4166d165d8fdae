// The commuters and their belongings. These facts are the same on every day of the week.

pub type Role =
  | commuter(walk: Int)  // They can walk this many blocks back upstream.
  | thing(owner: Piece)

// `stroke` is the weight that a paddler takes across for each block of drift, and is 0 for those
// who can't paddle. `room` is the number of spaces that a piece fills on the raft.
pub table Piece | label: Str | role: Role     | kg: Int | room: Int | stroke: Int | noun: Str = name {
  ada           | "Ada"      | :commuter(2)   | 60      | 1         | 70
  omar          | "Omar"     | :commuter(5)   | 90      | 1         | 60
  priya         | "Priya"    | :commuter(3)   | 50      | 1         | 50
  zeke          | "Zeke"     | :commuter(1)   | 80      | 1         | 0
  case          | "case"     | :thing(:ada)   | 10      | 1         | 0           | "briefcase"
  satchel       | "satchel"  | :thing(:zeke)  | 10      | 1         | 0           | "battered briefcase"
  gymbag        | "gymbag"   | :thing(:omar)  | 20      | 1         | 0           | "dry bag of gym clothes"
  lunch         | "lunch"    | :thing(:priya) | 5       | 1         | 0           | "lunch, in a dry bag"
  bike          | "bike"     | :thing(:ada)   | 20      | 2         | 0           | "bicycle"
  dog           | "dog"      | :thing(:omar)  | 35      | 1         | 0
}

pub fn Piece.is_commuter(self) -> Bool { @role is :commuter(_) }

pub fn Piece.can_paddle(self) -> Bool { @stroke > 0 }

pub fn Piece.first_letter(self) -> u8 { @name[0] }

// Returns whether a lowercase word that the player typed could mean this piece.
pub fn Piece.is_called(self, word: Str) -> Bool {
  @name.starts_with(word)
    or (self is :bike and word == "bicycle")
    or (self is :case | :satchel and word == "briefcase")
}

// Returns the commuter whose landing this piece is bound for. A commuter is their own owner.
pub fn Piece.owner(self) -> Piece {
  claim result.is_commuter()
  claim if @role is :thing(owner) { result == owner } else { result == self }

  match @role {
    :commuter(_) => self
    :thing(owner) => owner
  }
}

// Returns how many blocks the piece's owner can walk back upstream.
pub fn Piece.walk(self) -> Int {
  claim @owner().role == :commuter(result)

  :commuter(blocks) = @owner().role else panic("every owner is a commuter")
  blocks
}

// Only commuters paddle.
claim every piece: Piece {
  if piece.can_paddle() { piece.is_commuter() }
}

// A pair who can't share a bank or the raft, unless their minder is there too.
pub table Clash   | first: Piece | second: Piece | minder: Piece {
  dog_eats_lunch  | :dog         | :lunch        | :omar
  dog_scares_zeke | :dog         | :zeke         | :omar
  zeke_snoops     | :zeke        | :case         | :ada
}

// Returns whether trouble breaks out in a group, given a test for who's in it.
pub fn Clash.breaks_out(self, is_there: fn(Piece) -> Bool) -> Bool {
  is_there(@first) and is_there(@second) and not is_there(@minder)
}
