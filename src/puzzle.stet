// What the player can be working on: a weekday's puzzle, or one of Saturday's.
import ./commute { Commute }
import ./plan { Plan }
import ./week { Day }

pub type Puzzle = weekday(Day) | saturday(Plan)

pub fn Puzzle.title(self) -> Str {
  if self is :weekday(day) { day.title } else { "Saturday" }
}

pub fn Puzzle.story(self) -> Str {
  if self is :weekday(day) { day.story } else { "The office needs everyone in." }
}

pub fn Puzzle.next_day(self) -> Day? {
  if self is :weekday(day) { day.next() } else { none }
}

pub fn Puzzle.start(self) -> Commute {
  match self {
    :weekday(day) => day.start()
    :saturday(plan) => plan.start()
  }
}
