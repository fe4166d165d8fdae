# Downstream to the Office

A river crossing puzzle for the terminal. The bridge is shut, so four commuters share one small raft with their briefcases, their dry bags, a bicycle and a dog. Every crossing drifts downstream, and everyone has to be across before their own landing slips past. There are five puzzles, Monday to Friday, and the program compares each finished commute with its own best.

    stet build
    tmp/main
    tmp/main --day friday

## How to play
Type who rides, by name or by first letter. Here's Monday, after `ada priya` and then `a`:

               HOME BANK        RIVER         OFFICE BANK
                         |       ~          |  0
                         |> > > > >         |  1
                         |          > > > > |  2           Priya
           Ada Omar case |[##] < < < < < < <|  3
                         |  ~          ~    |  4       [P]
                         |         ~        |  5    [O] ^
                         |     ~          ~ |  6     ^  ^
                         | ~          ~     |  7 [A] ^  ^
                         |        ~         |  8  ^  ^
                         |    ~          ~  |  9  ^  ^
                         |~          ~      | 10     ^

- The riders have to be on the raft's bank and fit on it, and one has to paddle. The strongest does.
- "Briefcase" names the day's briefcase. On a day with two, type `case` or `satchel`.
- The drift, in blocks, is the load's weight divided by the paddler's kg a block, rounded up.
- `[A]` is Ada's landing, and `^` marks the blocks that she can walk back from. She and her things have to be ashore on the office bank by the last of them. Going downstream on foot is free.
- Some pairs can't share the raft or a bank without their minder, such as the dog and the lunch without Omar.
- Commuters on the home bank follow the raft down, and carry what they can reach. Other things stay where they were left, and can only be loaded if a rider can walk back to them.
- The best commute has the fewest crossings, and then the least drift.

The other commands are `undo`, `restart`, `map`, `who`, `hint`, `best`, `next`, a day's name, `help` and `quit`.

Each day keeps its commute until you quit, so you can leave a day and come back to it. Nothing is saved between runs.

## What's proved
These hold for any party from the cast, any raft and any landings.
- A commute starts with all who are on the tickets and nobody else, beside the raft and bound for their ticket's landing. It always starts, unless someone is listed twice, a landing is upstream of the start, or a pair has come without its minder.
- Everyone and everything is in exactly one place. A crossing takes its riders from the raft's bank to the other, and nobody else changes banks.
- A load's weight and spaces are those of its riders added up, with each counted once.
- The raft never leaves over its capacity, or without a paddler.
- The drift depends only on the load and its paddler. It's at least a block, and with the same paddler a heavier load never drifts less.
- No pair is ever left without its minder, on a bank or on the raft.
- Nobody lands farther below their landing than they can walk, and the raft never drifts past that block while they wait on the home bank. A thing goes by its owner's walk.
- Nothing is loaded unless a rider can walk to it.
- Every commuter on the home bank keeps level with the raft. A thing there follows just when one of them can walk to it, and nothing else that stays ashore moves.
- A crossing is refused exactly when it breaks one of the rules above, and then nothing moves.
- A crossing is judged in three stages: who's on the raft's bank, the load itself, and where it would leave everyone. A refusal has every reason from the first stage that fails, and no others. Each is true of those it names, and of the bank, block or capacity that it gives.
- A commute is finished exactly when everyone and everything is on the office bank. That doesn't mean that anyone can walk back to a thing that landed far upstream.
- A route holds the loads that it was given, and each of its crossings follows by the rules from the one before. That goes for the solver's routes too.
- Undoing a crossing puts everything back.

These hold for any line that's typed.
- Nothing that's typed on one day changes another day's commute.
- Only a line that's read as a crossing, `undo` or `restart` changes the commute of the day that you're on. So going to another day and back changes nothing.
- Only a line that's read as `next` or a day's name changes the day, and it goes to the day that was asked for. `next` on Friday stays there.
- A line with a word that could mean two of the party is never read as a crossing, so it moves nothing. Splitting a line into words, and which riders a word can mean, are only tested.

The proofs of the rules run from a load to the next position or a list of reasons, and no proof covers what's printed. They take the tables in src/cast.stet as given, along with who counts as a commuter or a paddler. They cover the calls that return, so they don't rule out a panic.

## What's only tested
Most of these tests use a separate, plain model of the rules, in src/model.tests. It has its own copy of the cast's numbers, and lists every position that the five days can reach.
- The cast's numbers and clashes. In every position, every group on the raft's bank has to cross as it does in the model, or be refused for the same reasons, each given once.
- That each thing is on its owner's ticket, and that no crossing is made after the finish.
- That each day can be finished, and that the program's best can't be beaten. From every position, the solver is compared with an exhaustive search of the model.
- Hints and verdicts. The hint is checked in every position that can still be finished, and the verdict in every finished one. The count of undos is checked on each day, for a sample of routes that covers a range of lengths and counts.
- What the player reads. In every position, each allowed crossing is typed into the game, and so is each refused group that has a reason which the day hasn't yet shown. The reasons printed, the prompt and "Stuck!" are compared with the model. The sentences themselves are checked by examples, and for naming all who are at fault.
- That commands do the right thing to the day's route. Generated sittings mix crossings, undo, restart and changes of day, against a stack of positions for each day. They also check what's printed on going to a day, and when it says that a commute is kept.
- The picture. The travelers, the raft, its wake and the landings are checked in every position.
- Reading commands and riders' names, including "briefcase", the briefing and the listing of the best route, by examples.

## What's checked as it runs
Each of these would stop the program with a panic, and not give a wrong answer.
- That the day's party can start, and can finish.
- That the player's finish doesn't beat the one that the verdict calls best.
