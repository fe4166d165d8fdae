# Notes

## Open questions about the spec
The spec is a short brief, so these are our readings of it.
- **Does someone have to collect a thing from the office bank?** No: it has arrived once it's ashore in time, however far upstream. So Tuesday's best ends with the dog at block 2 and Omar, who can walk back 5, at block 10. If its owner had to be able to walk back to each thing at the finish, only Friday could be finished.
- **Does every extra kilogram drift farther?** The river is measured in whole blocks, so a little more weight may drift the same distance. With the same paddler it never drifts less, but with a stronger one it can.
- **Is a crossing that lets a landing slip past a loss?** It's refused, like any other impossible crossing, and the player chooses again.
- **What's "best"?** The fewest crossings, and among those the least drift.
- **Whose landing does a bag have?** Its owner's. The same goes for the bicycle and the dog.
- **Should the player be told as soon as the day is lost?** Only `hint` says so, until no crossing is left.
- **Should leaving a day ask first?** It doesn't, and `undo` can't bring the crossings back, even after a stray `n`.
- **Should "briefcase" name a rider?** It doesn't, though the briefing uses the word. There are two, called case and satchel.

## Rules that must always hold
1. Everyone and everything is in exactly one place. A crossing takes those I chose to the other bank, and nobody else.
2. The raft never carries more than it has room for, and never leaves without a paddler.
3. The same load and paddler always drift the same distance. With the same paddler, a heavier load never drifts less.
4. Those who can't be left together never are, on either bank or on the raft.
5. Nobody has to walk farther upstream than they can, to reach their landing or to fetch something.
6. A crossing is refused only if it breaks a rule. The refusal names those who make it impossible, and nothing moves.
7. Every day can be finished, and I can never beat the commute that the program calls its best.

## Other rules that a player would notice
- A refusal gives all the reasons from the first stage that fails: who's on the raft's bank, then the load itself, then where the crossing would leave everyone. A pair left on either bank belongs to the last.
- A thing is called out of reach only if it's upstream of the raft, and then even if nobody aboard can paddle.
- A landing has slipped past once the raft is below the last block. A crossing that only makes that unavoidable is allowed, and the game says "Stuck!" when no crossing is left.
- `hint` gives the next crossing of the best finish from here, or says how many times to undo. It costs nothing, and nor does `undo`.
- The verdict shows the best score, but only `best` shows the best route.
- No crossing can be made once everyone is across.
- Riders' names may be in any case, cut short or repeated, so "a" is always Ada. Commas, "and" and "the" are ignored. "Bicycle" means the bike, and like a day's name has to be typed in full.
- `u`, `m`, `w`, `h`, `n`, `q` and `?` are short for undo, map, who, hint, next, quit and help.
- Any day can be started at any time, and nothing is saved. The end of the input quits.
