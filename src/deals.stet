// The numbered puzzles. Line N of deals.txt is the plan of puzzle N. scripts/find_deals.stet found
// them ahead of time, so dealing takes no search, and a number's puzzle never changes.
import ./plan { Plan }

pub const count = 300
const plans: Str = embed "deals.txt"

pub type Number = Int where 1 <= it <= count

pub fn plan_of(number: Number) -> Plan {
  // Each line is as a player would type it, and `plan.read` takes the words after "plan".
  words = plans.lines()[number - 1].words().list()
  plan.read(words[1..]) catch _ { panic("every dealt plan is well formed") }
}

pub fn after(number: Number) -> Number {
  if number == count { 1 } else { number + 1 }
}
