# Notes

## Open questions about the spec
None.

## Rules that must always hold
1. Everyone and everything is in exactly one place. A crossing takes those I chose to the other bank, and nobody else.
2. The raft never carries more than it has room for, and never leaves without a paddler.
3. The same load and paddler always drift the same distance. With the same paddler, a heavier load never drifts less.
4. Those who can't be left together never are, on either bank or on the raft.
5. Nobody has to walk farther upstream than they can, to reach their landing or to fetch something.
6. A crossing is refused only if it breaks a rule. The refusal names those who make it impossible, and nothing moves.
7. Every weekday and every dealt puzzle can be finished, and I can never beat the commute that the program calls a puzzle's best.
8. Going to another puzzle and back changes nothing in any puzzle's commute, and nothing that I do in one puzzle changes another's.
9. A word that could mean two riders never moves the raft. A run leaves no such doubt, unless it's also a name cut short.
10. A well-formed plan is accepted exactly when it can be finished.
11. No plan or deal, accepted or refused, changes any puzzle's commute.
12. Every answer comes within two seconds on any plan, even the whole cast with every landing at 15.
13. When a run makes a crossing, it's the very crossing that the same letters would make with spaces between them.
14. Typing either line that the question about a run offers names just those riders, and is never asked about again.
15. `undo` with a number leaves every commute just as that many single undos would.
16. No line that `best` prints is wider than 79 columns.

## Other rules that a player would notice
- A thing has its owner's landing. It has arrived once it's ashore on the office bank in time, however far upstream, and nobody has to collect it.
- Drift is in whole blocks, so a little more weight may drift the same distance. A stronger paddler may take a heavier load across with less of it.
- A refusal gives all the reasons from the first stage that fails: who's on the raft's bank, then the load itself, then where the crossing would leave everyone. A pair left on either bank belongs to the last.
- A thing is called out of reach only if it's upstream of the raft, and then even if nobody aboard can paddle.
- A landing has slipped past once the raft is below the last block. A crossing that lets that happen is refused, and isn't a loss. One that only makes that unavoidable is allowed, and the game says "Stuck!" when no crossing is left.
- Before "Stuck!", only `hint` says that a day is lost. With free undo, an unasked warning would give the puzzle away.
- `hint` gives the next crossing of the best finish from here, or says how many times to undo. It costs nothing, and nor does `undo`.
- The number after `undo` or `u` is plain digits, 1 or more and of any size, and may begin with zeros. Commas, "and" and "the" are ignored. Each crossing that's taken back gets its own "Took back" sentence, the latest first, and then comes what `map` would print.
- Any other words after a first word of `undo` or `u`, even `1 time` or `twice`, change nothing, and the game says to type undo alone or with a number. It says so even with nothing to take back.
- Best is the fewest crossings, and then the least drift. The verdict shows the best score, but only `best` shows the best route.
- If the table that `best` prints would be wider than 79 columns, it gives every rider in it by lowercase first letter, with spaces between and in the same order.
- No crossing can be made once everyone is across.
- Riders' names may be in any case, cut short or repeated, so "a" is always Ada. Commas, "and" and "the" are ignored. "Bicycle" means the bike, and like a day's name has to be typed in full.
- "Briefcase" has to be typed in full too, and means the briefcase in today's party if there's just one. If there's none, the word is unknown. If there are both, whichever banks they're on and even after the finish, nothing moves, and the game says to type case or satchel.
- A run is a word of two or more first letters of today's party, in any order or case, with no letter twice, that isn't a rider's full name, `bag` or `bags`. So `dog` is always the dog, and `pla` is a run like any other. It gets the answer that its letters would with spaces between them, and may share a line with names and other runs. Any other word that means nothing is quoted whole as unknown. Commands don't run together.
- `ad`, `ca`, `cas`, `do` and `sa` can be both a run and a name cut short. Such a word is asked about whenever the two readings of the line would take different riders, whether or not either could cross. Nothing moves. The game gives both meanings of the first such word that would add a rider, and offers two whole lines: the riders with every such word read as a name, and then with every one read as a run. Both have full lowercase names, each once, in the order of "Today there's". If the readings agree, as in `ada ca`, there's no question.
- If several words on a line are unknown or an unclear "briefcase", the first of them decides the answer. They come before any question about a run, and so does "Everyone is across already."
- `u`, `m`, `w`, `h`, `n`, `q` and `?` are short for undo, map, who, hint, next, quit and help.
- I can go to any day at any time, and am not asked first. Each day keeps its own commute until the program ends, whether it's under way, stuck or finished. Crossings, `undo`, `restart`, `hint` and `best` act only on the puzzle that I'm on.
- `next` or a day's name prints that day's briefing, and then what `map` would. So does naming the day that I'm on. `next` on Friday or Saturday goes nowhere, and says to type deal or a day's name. Once either is finished, its prompt offers `deal`.
- When I leave for another day with a commute that has a crossing and isn't finished, the answer begins by saying that it's kept, and how to go back. Between two different Saturday puzzles, it gives the plan of the one that I left.
- Each Saturday puzzle keeps its own commute, apart from any weekday's, even one with the same party. The same spaces, party and landings bring it back, however typed or dealt.
- `saturday` goes to the puzzle that was last planned or dealt, and before there's one it says so. `plan`, `deal` and `saturday` are typed in full, and `--day` takes only a weekday.
- A plan's words are read as in a crossing, but with no runs, so `ad` is Ada, and from the whole cast, so "briefcase" is always unclear there. A number is plain digits, and may begin with zeros. Commas, "and" and "the" are ignored after `deal` too.
- A refused plan gets the first of these that applies: it has no commuter, or something is missing, extra, unknown, unclear or out of range; the line's first repeat; its first thing without an owner; it can't be finished.
- Saturday's briefing ends with its plan, in full lowercase names. That and the table go in the order ada, case, bike, omar, gymbag, dog, priya, lunch, zeke, satchel.
- `deal` prints the puzzle's number, and then just what typing its plan would. Alone, it takes the number after the last one dealt, and 1 at first or after 300. A plan or a refused deal doesn't change which that is.
- A number deals the same puzzle on every run. No two are alike, none is a weekday's, and neighboring numbers have different parties, as do 300 and 1.
- A dealt puzzle has at least three commuters and two things, and at least half of its allowed first crossings leave no way to finish. Its best takes 5 crossings in puzzles 1 to 100, 7 in 101 to 200, and 9 or more in the rest.
- Nothing is saved between runs. The end of the input quits.
