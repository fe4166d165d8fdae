// Small helpers that the tests of several modules share.
import ./cast { Piece }
import ./commute { Commute, Obstacle }
import ./load { Load }
import ./plan { Plan }

// Joins lines as the player reads them, whichever way they were wrapped.
pub fn flowed(lines: [Text]) -> Text { lines.join(" ").words().list().join(" ") }

// Reads what a player would type after "plan", or fails with a Flaw.
pub fn plan_from(line: Str) -> Plan { plan.read(line.words().list()) }

// Lists every group of the cast, beginning with the empty one.
pub fn cast_groups() -> List<List<Piece>> {
  List.filled_by(
    1 << Piece.all.size,
    bits => Piece.all.filter(piece => (bits >> Int(piece)) % 2 == 1),
  )
}

// Lists the reasons why the program refuses these riders, and none if it lets them cross.
pub fn reasons_against(commute: Commute, riders: [Piece]) -> List<Obstacle> {
  _ = commute.after(Load(riders)) catch refusal { return refusal.obstacles }
  []
}
