// The five puzzles. Each day's landings were chosen so that there are few ways to finish, and so
// that some of those are worse than the best.
import ./commute { Commute, Ticket }

pub table Day | title: Str  | room: Int | story: Str {
  monday      | "Monday"    | 2         | "The bridge is shut for the week, and somebody has found a raft."
  tuesday     | "Tuesday"   | 2         | "Omar's dog sitter has canceled, and the dog has noticed Priya's lunch."
  wednesday   | "Wednesday" | 3         | "Ada has brought her bicycle, and Zeke has never held a paddle."
  thursday    | "Thursday"  | 3         | "Omar has an early meeting, and Zeke is curious about Ada's pitch."
  friday      | "Friday"    | 4         | "Everyone has brought everything. They've lashed on another barrel."
}

pub fn Day.tickets(self) -> List<Ticket> {
  match self {
    :monday => [
      Ticket { commuter: :ada, landing: 7, things: [:case] },
      Ticket { commuter: :omar, landing: 5 },
      Ticket { commuter: :priya, landing: 4 },
    ]
    :tuesday => [
      Ticket { commuter: :omar, landing: 7, things: [:dog] },
      Ticket { commuter: :priya, landing: 11, things: [:lunch] },
    ]
    :wednesday => [
      Ticket { commuter: :ada, landing: 11, things: [:bike] },
      Ticket { commuter: :omar, landing: 8, things: [:gymbag, :dog] },
      Ticket { commuter: :zeke, landing: 3 },
    ]
    :thursday => [
      Ticket { commuter: :ada, landing: 12, things: [:case, :bike] },
      Ticket { commuter: :omar, landing: 2 },
      Ticket { commuter: :priya, landing: 8 },
      Ticket { commuter: :zeke, landing: 9, things: [:satchel] },
    ]
    :friday => [
      Ticket { commuter: :ada, landing: 8, things: [:case, :bike] },
      Ticket { commuter: :omar, landing: 7, things: [:gymbag, :dog] },
      Ticket { commuter: :priya, landing: 11, things: [:lunch] },
      Ticket { commuter: :zeke, landing: 2, things: [:satchel] },
    ]
  }
}

pub fn Day.next(self) -> Day? { Day.all.get(Int(self) + 1) }

pub fn Day.start(self) -> Commute {
  commute.start(@room, @tickets()) else panic("every day's party can wait on the home bank")
}
