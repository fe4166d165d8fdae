# Notes

## Open questions about the spec
None.

## Rules that must always hold
1. Everyone and everything is in exactly one place. A crossing takes those I chose to the other bank, and nobody else.
2. The raft never carries more than it has room for, and never leaves without a paddler.
3. The same load and paddler always drift the same distance. With the same paddler, a heavier load never drifts less.
4. Those who can't be left together never are, on either bank or on the raft.
5. Nobody has to walk farther upstream than they can, to reach their landing or to fetch something.
6. A crossing is refused only if it breaks a rule. The refusal names those who make it impossible, and nothing moves.
7. Every weekday and every dealt puzzle can be finished, and a well-formed plan is accepted exactly when it can be. I can never beat the commute that the program calls a puzzle's best.
8. Nothing that I do in one puzzle changes another's commute. Going to another puzzle and back changes none, and nor does any plan or deal, accepted or refused.
9. The raft never moves on a guess. A word that could mean two riders moves nothing, and a run makes only the very crossing that its letters would make with spaces between them. If a run that's also a name cut short leaves a doubt, each line that I'm offered names just its riders, and is never asked about again.
10. `undo` with a number leaves every commute just as that many single undos would.
11. Every answer comes within two seconds on any plan, even the whole cast with every landing at 15.
12. No line that `best` prints is wider than 79 columns.

## Other rules that a player would notice

### Crossings
- A thing has arrived once it's ashore on the office bank in time, however far upstream. Nobody has to collect it.
- A landing has slipped past once the raft is below its last block. A crossing that lets that happen is refused, and isn't a loss. One that only makes that unavoidable is allowed, and the game says "Stuck!" when no crossing is left.
- A refusal gives all the reasons from the first stage that fails: who's on the raft's bank, then the load itself, then where the crossing would leave everyone. A pair left on either bank belongs to the last.
- A thing is called out of reach only if it's upstream of the raft, and then even if nobody aboard can paddle.
- No crossing can be made once everyone is across.

### Typing
- A rider who's named twice in a crossing rides once. Commands and runs may be in any case, like names.
- `rules` means `help`, and `exit` or the end of the input means `quit`.
- "Bicycle" means the bike. It, "briefcase" and a day's name have to be typed in full.
- With no briefcase in today's party, that word is unknown. With both, it moves nothing whichever banks they're on, and even after the finish the game says to type case or satchel.
- A run takes its letters from today's party, and gets the answer that they would with spaces between them, even a refusal. A word that means nothing is quoted whole as unknown.
- The question about a run gives both meanings of the first word in doubt that would add a rider. It offers the line with every such word read as a name, and then with every one read as a run. Both have full lowercase names, each once, in the order of "Today there's".
- If several words on a line are unknown or an unclear "briefcase", the first of them decides the answer. They come before any question about a run, and so does "Everyone is across already."
- A number is plain digits, and may begin with zeros.

### Undo, hints and the best commute
- The number after `undo` is 1 or more, and of any size. Each crossing that's taken back gets its own "Took back" sentence, the latest first, and then comes what `map` would print.
- Any other words after a first word of `undo` or `u`, even `1 time` or `twice`, change nothing, and the game says to type undo alone or with a number. It says so even with nothing to take back.
- `hint` gives the next crossing of the best finish from here, or says how many times to undo. It costs nothing, and nor does `undo`.
- Before "Stuck!", only `hint` says that a day is lost. With free undo, an unasked warning would give the puzzle away.
- The verdict shows the best score, but only `best` shows the best route.
- If names would make the table of `best` too wide, it gives every rider in it by lowercase first letter, with spaces between and in the same order.

### Changing puzzles
- I can go to any day at any time, and am not asked first. That prints the day's briefing and then what `map` would, even if it's the day that I'm on.
- `next` on Friday or Saturday goes nowhere, and says to type deal or a day's name. Once either is finished, its prompt offers `deal`.
- When I leave a commute that has a crossing and isn't finished, the answer begins by saying that it's kept, and how to go back. Between two different Saturday puzzles, it gives the plan of the one that I left.
- A Saturday puzzle never shares a weekday's commute, even one with the same party.
- Before any puzzle has been planned or dealt, `saturday` says so.

### Plans and deals
- A plan's names are read from the whole cast, so `ad` is Ada there, and "briefcase" is always unclear.
- A refused plan gets the first of these that applies: it has no commuter, or something is missing, extra, unknown, unclear or out of range; the line's first repeat; its first thing without an owner; it can't be finished.
- The plan in Saturday's briefing has full lowercase names. That and the table go in the order ada, case, bike, omar, gymbag, dog, priya, lunch, zeke, satchel.
- `deal` prints the puzzle's number, and then just what typing its plan would. Alone, it takes the number after the last one dealt, and 1 at first or after 300. A plan or a refused deal doesn't change which that is.
- No two dealt puzzles are alike, none is a weekday's, and neighboring numbers have different parties, as do 300 and 1.
- A dealt puzzle has at least three commuters and two things, and at least half of its allowed first crossings leave no way to finish.
