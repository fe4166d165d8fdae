# Downstream to the Office

A river crossing puzzle for the terminal. The bridge is shut, so four commuters share one small raft with their briefcases, their dry bags, a bicycle and a dog. Every crossing drifts downstream, and everyone has to be across before their own landing slips past. There are five puzzles from Monday to Friday, and on Saturday you plan your own or are dealt one. The program compares each finished commute with its own best.

    stet build
    tmp/main
    tmp/main --day friday

## How to play
Type who rides, by name or by first letter. Here's Monday, after `ada priya` and then `a`:

               HOME BANK        RIVER         OFFICE BANK
                         |       ~          |  0
                         |> > > > >         |  1
                         |          > > > > |  2           Priya
           Ada Omar case |[##] < < < < < < <|  3
                         |  ~          ~    |  4       [P]
                         |         ~        |  5    [O] ^
                         |     ~          ~ |  6     ^  ^
                         | ~          ~     |  7 [A] ^  ^
                         |        ~         |  8  ^  ^
                         |    ~          ~  |  9  ^  ^
                         |~          ~      | 10     ^

- The riders have to be on the raft's bank and fit on it, and one has to paddle. The strongest does.
- First letters can be run together, in any order and either case, with no letter twice. On Monday `ap` is Ada and Priya, and on Friday `azsg` is Ada, Zeke, the satchel and the gymbag. Runs and names can share a line, as in `Omar, pl and d`. Commands and plans have no runs.
- `bag` and `bags` are never runs, and name nobody. Every other run is one even if it spells a word, so `gab` is the gymbag, Ada and the bike, and `dogs` is four riders.
- A full name is never a run, so `dog` is just the dog. `ad`, `ca`, `cas`, `do` and `sa` can be both a run and a name cut short. If that leaves any doubt about who rides, the game asks, whether or not they could cross. It offers your whole line both ways, as `ada dog` and `ada omar dog` for `ada do`. Another order, such as `da`, is only a run.
- "Briefcase" names the day's briefcase. On a day with two, type `case` or `satchel`.
- The drift, in blocks, is the load's weight divided by the paddler's kg a block, rounded up.
- `[A]` is Ada's landing, and `^` marks the blocks that she can walk back from. She and her things have to be ashore on the office bank by the last of them. Going downstream on foot is free.
- Some pairs can't share the raft or a bank without their minder, such as the dog and the lunch without Omar.
- Commuters on the home bank follow the raft down, and carry what they can reach. Other things stay where they were left, and can only be loaded if a rider can walk back to them.
- The best commute has the fewest crossings, and then the least drift.

The other commands are `undo`, `restart`, `map`, `who`, `hint`, `best`, `next`, a day's name, `help` and `quit`. `undo 2` or `undo 2 times` takes back two crossings, and `undo` or `undo once` takes back one. A number that's more than you've made takes them all back. If names would make the table of `best` wider than 79 columns, it gives first letters.

Each day keeps its commute until you quit, so you can leave a day and come back to it. Nothing is saved between runs.

## Saturday
Saturday has a weekday's rules and commands, and a puzzle that you choose. These three commands are typed in full, and `--day` takes only a weekday.

- `plan 3 ada 11 bike omar 8 gymbag dog zeke 3` writes a puzzle. First come the raft's spaces, 2 to 5, and then the party in any order, with a landing from 1 to 15 after each commuter. The cast is Ada with her case and bike, Omar with his gymbag and dog, Priya with her lunch, and Zeke with his satchel. A thing can't come without its owner, and a plan that can't be finished is refused.
- `deal 17` gives one of 300 numbered puzzles, the same on every run, and `deal` alone gives the next. The best takes 5 crossings in puzzles 1 to 100, 7 in 101 to 200, and 9 or more in the rest.
- `saturday` goes back to the puzzle that was last planned or dealt.

The briefing ends with the puzzle's plan, for you to share. Each Saturday puzzle keeps its own commute, and the same spaces, party and landings bring it back, however they're typed or dealt.

## What's proved
The rules of the river are proved for any party from the cast, any raft and any landings.
- A commute starts with the whole party and nobody else, beside the raft and bound for the landings that they were given. It always starts, unless someone is listed twice, a landing is upstream of the start, or a pair has come without its minder.
- Everyone and everything is in exactly one place. A crossing takes its riders from the raft's bank to the other, and nobody else changes banks.
- A load's weight and spaces are those of its riders added up, with each counted once.
- The raft never leaves over its capacity, or without a paddler.
- The drift depends only on the load and its paddler. It's at least a block, and with the same paddler a heavier load never drifts less.
- No pair is ever left without its minder, on a bank or on the raft.
- Nobody lands farther below their landing than they can walk, and the raft never drifts past that block while they wait on the home bank. A thing may be as far below as its owner can walk.
- Nothing is loaded unless a rider can walk to it.
- Every commuter on the home bank keeps level with the raft. A thing there follows just when one of them can walk to it, and nothing else that stays ashore moves.
- Until the finish, a crossing is refused exactly when it breaks one of the rules above, and then nothing moves.
- A crossing is judged in three stages: who's on the raft's bank, the load itself, and where it would leave everyone. A refusal has every reason from the first stage that fails, and no others. Each reason is true, and names the right people and things.
- A commute is finished exactly when everyone and everything is on the office bank, even if a thing landed too far upstream for anyone to collect.
- Each crossing in a route, yours or the program's, follows by the rules from the one before.
- Undoing a crossing puts everything back.

These are proved for any line that you type.
- Nothing that you type in one puzzle changes another's commute.
- Only a crossing, `undo` or `restart` changes the commute that you're on. So going to another puzzle and back changes nothing, and no plan or deal, accepted or refused, changes any commute.
- `undo` takes back just the latest crossings, as many as its number or else all of them. So it leaves the commute as that many single undos would.
- Only `next`, a day's name, `saturday`, a plan or a deal changes the puzzle. Which puzzle `next`, `saturday` or `deal` picks is only tested.
- A well-formed plan is accepted just when the program's search finds a way to finish, and otherwise nothing changes. That the search never misses one is only tested.
- A line with a word that could mean two of the party moves nothing.
- When a line is read as a crossing, its riders are just those whom it names. A run names the same riders as its letters would one at a time. That a run is understood at all, and is refused as its letters would be, is only tested.
- A run that's also a name cut short moves nothing, if reading it as the name would leave one of the riders behind. Only then is a line held to be in doubt, and its two readings have just the riders that it names either way. Printing the question and its offers is only tested.

The proofs leave out the following, which are only tested.
- Reading a line: splitting it into words, which command or plan it is, the number after `undo`, and who in today's party each word can mean.
- Carrying it out: that the game sends the very riders that it read, and that `restart` takes back every crossing.
- Everything that's printed.
- The facts in src/cast.stet, such as the weights and who can paddle, and that each thing is given its owner's landing.

They also don't rule out a panic, which would stop the program.

## What's only tested
Most of these tests use a separate, plain model of the rules, in src/model.tests. It has its own copy of the cast's numbers, and lists every position that the five weekdays can reach. Those are what "every position" means below.
- The cast's numbers and clashes. In every position, every group on the raft's bank has to cross as it does in the model, or be refused for the same reasons, each given once.
- That each thing has its owner's landing, and that no crossing is made after the finish.
- That each weekday can be finished, and that the program's best can't be beaten. From every position, the solver is compared with an exhaustive search of the model.
- That a plan is accepted exactly when it can be finished, and that its best can't be beaten. On generated parties, an accepted plan's best route is played in the model. Refusals and best scores are compared with the model's search wherever that takes at most 100,000 positions. Beyond that, ten of the largest parties have their scores written out, and generated walks check that the solver's shortcut underrates no crossing.
- All 300 deals: that they differ, their parties, that the model can play each one's best route, how many crossings that takes, and that half of the first crossings lose. The last two rely on the solver.
- That each answer comes within two seconds. A script times the built program on the whole cast with every landing at 15, and on every deal played to its finish.
- Hints and verdicts. The hint is checked in every weekday position that can still be finished, and the verdict in every finished one. The count of undos is checked on each weekday, for a sample of routes that covers a range of lengths and counts. In generated positions, the hint is typed as it's written.
- What the player reads. In every position, each allowed crossing is typed into the game, and so is each refused group that has a reason which the day hasn't yet shown. The reasons printed, the prompt and "Stuck!" are compared with the model. The sentences themselves are checked by examples, and for naming all who are at fault.
- That commands do the right thing to the puzzle's route. Generated sittings mix crossings, undo, restart, plans, deals and changes of day, against a stack of positions for each puzzle. They also check what's printed on going to a puzzle, and when it says that a commute is kept.
- The picture. The travelers, the raft, its wake and the landings are checked in every position.
- Reading commands and riders' names, including "briefcase", the briefing and the listing of the best route, by examples.
- That runs are understood. Every group of the cast is typed in generated orders, together and apart. The answers to runs are checked by examples. No word in the briefing's description of a thing, other than "a", may send other riders in any party.
- The question about a run. Generated lines, in generated weekday positions, have to be asked about just when their two readings differ, and both offers are typed back at the day's start. The line that's offered for any group has to name just that group, in every party.
- That `best` fits in 79 columns, on generated large parties, at the finish of every deal, and by examples at 79 and 80.
- Reading a plan, and which flaw is named, by examples. Generated parties have to make the same plan in any order, and read back from the line that's shared.

## What's checked as it runs
Each of these would stop the program with a panic, and not give a wrong answer.
- That the puzzle's party can start, and can finish.
- That a route which the solver finds gets everyone across. So a plan that can't be finished is never accepted.
- That the player's finish doesn't beat the one that the verdict calls best.
