# Downstream to the Office

This is a river crossing puzzle for the terminal. The bridge is shut, so up to four commuters share one small raft with their briefcases, their dry bags, a bicycle and a dog. You choose who rides each crossing. Every crossing drifts downstream, and everyone has to be across before their own landing slips past. When you finish, the program compares your commute with its own best.

There are five puzzles from Monday to Friday, and on Saturday you plan your own or are dealt one.

## A first game
Build the game with `stet build`, and start it with `tmp/main`. It begins on Monday, unless you choose another weekday, as in `tmp/main --day friday`. Each line that you type names the riders of one crossing. These commands play the whole of Monday:

    stet build
    printf '%s\n' 'ada priya' 'ada' 'ada case' 'ada' 'ada omar' | tmp/main

The river is drawn after every crossing, and flows down the page with a row for each block. After the second, Priya is across, and Ada has brought the raft, `[##]`, back to the home bank:

               HOME BANK        RIVER         OFFICE BANK
                         |       ~          |  0
                         |> > > > >         |  1
                         |          > > > > |  2           Priya
           Ada Omar case |[##] < < < < < < <|  3
                         |  ~          ~    |  4       [P]
                         |         ~        |  5    [O] ^
                         |     ~          ~ |  6     ^  ^
                         | ~          ~     |  7 [A] ^  ^
                         |        ~         |  8  ^  ^
                         |    ~          ~  |  9  ^  ^
                         |~          ~      | 10     ^

After the fifth, everyone is at work, and the game ends its answer with this:

               crossings  blocks drifted
      Yours            5               8
      My best          5               8

    A perfect commute. It can't be done better.
    Type best to see my route, restart to try again, or next for Tuesday.

## The rules of the river
Each day's briefing gives the weights, the landings, who can paddle and how far each commuter can walk.
- The riders have to be on the raft's bank and fit on the raft, and one has to paddle. The strongest does.
- The drift, in blocks, is the load's weight divided by the paddler's kg a block, rounded up.
- `[A]` is Ada's landing, and `^` marks the blocks that she can walk back from. She and her things have to be ashore on the office bank by the last of them. Going downstream on foot is free.
- Some pairs can't share the raft or a bank without their minder, such as the dog and the lunch without Omar.
- Commuters on the home bank follow the raft down, and carry what they can reach. Other things stay where they were left, and can only be loaded if a rider can walk back to them.
- The best commute has the fewest crossings, and then the least drift.

If a crossing would break a rule, the game tells you why, and nothing moves.

## Commands
| Type | To |
|-|-|
| `undo` or `undo once` | take back a crossing |
| `undo 2` or `undo 2 times` | take back that many, or all of them if you've made fewer |
| `restart` | start this puzzle again |
| `map`, `who` | see the river, or today's briefing |
| `hint`, `best` | get help with one crossing, or see the whole best commute |
| `next`, or a day's name | go to the next day, or to any day |
| `help`, `quit` | read the rules, or leave |

The commands act on the puzzle that you're on. Every puzzle keeps its own commute until you quit, so you can leave one and come back to it. Nothing is saved between runs.

## Saturday
Saturday has a weekday's rules and commands, and a puzzle that you choose. These three commands are typed in full.
- `plan 3 ada 11 bike omar 8 gymbag dog zeke 3` writes a puzzle. First come the raft's spaces, 2 to 5, and then the party in any order, with a landing from 1 to 15 after each commuter. The cast is Ada with her case and bike, Omar with his gymbag and dog, Priya with her lunch, and Zeke with his satchel. A thing can't come without its owner, and a plan that can't be finished is refused.
- `deal 17` gives one of 300 numbered puzzles, the same on every run, and `deal` alone gives the next. The best commute takes 5 crossings in puzzles 1 to 100, 7 in 101 to 200, and 9 or more in the rest.
- `saturday` goes back to the puzzle that was last planned or dealt.

The briefing ends with the puzzle's plan, for you to share. The same spaces, party and landings are the same puzzle, however they're typed or dealt.

## Typing less
- A rider's name may be in any case, or cut short, so `a p` is Ada and Priya. Commas, "and" and "the" are ignored on every line.
- `briefcase` names the day's briefcase. On a day with two, type `case` or `satchel`.
- First letters can be typed as one word, called a run, in any order and with no letter twice. So `ap` is also Ada and Priya. Runs and names can share a line, as in `Omar, pl and d`. Commands and plans have no runs.
- A full name is never a run, so `dog` is just the dog. `bag` and `bags` are never runs either, and name nobody. Every other run is one even if it spells a word, so on Friday `gab` is the gymbag, Ada and the bike, and `dogs` is four riders.
- `ad`, `ca`, `cas`, `do` and `sa` can be both a run and a name cut short. If that leaves any doubt about who rides, the game asks, whether or not they could cross. For Wednesday's `ada do`, it offers `ada dog` and `ada omar dog`.
- `u`, `m`, `w`, `h`, `n`, `q` and `?` are short for `undo`, `map`, `who`, `hint`, `next`, `quit` and `help`.

## What's proved
`stet prove` shows that these hold for any party from the cast, any raft, any landings and any line that you type.
- A commute starts with just its party, beside the raft. Everyone and everything is always in exactly one place, and only a crossing's riders change banks.
- Every crossing keeps the rules of the river, and a commute is finished exactly when all are across. The same load and paddler always drift the same distance, and with the same paddler a heavier load never drifts less.
- Until the finish, a crossing is refused exactly when it breaks a rule, and then nothing moves. Each reason is true, and names the right people and things. None is left out from the first stage that fails, of the three in NOTES.md.
- Only a crossing, `undo` or `restart` changes a commute, and only the one that you're on. `undo` takes back just the latest crossings, as many as its number or else all of them.
- Only `next`, a day's name, `saturday`, a plan or a deal changes the puzzle. A well-formed plan is accepted just when the program's search finds a finish, and otherwise nothing changes.
- When a line is read as a crossing, its riders are just those whom it names, and a run names those whom its letters would. A word that could mean two riders moves nothing. A run is held to be in doubt just when reading it as a name would leave a rider behind, and then both readings have the right riders.

The proofs don't rule out a panic, which would stop the program. It also checks as it runs that each puzzle can start and finish, that each route from its search gets everyone across, and that your finish doesn't beat its best. It panics if one of those fails.

## What's only tested
`stet test --scripts` checks the rest. Many of the tests compare the game with a separate, plain model of the rules, in every position that the five weekdays can reach.
- The cast's facts are compared with the model's own copy. They include the weights, who can paddle, the pairs, and that a thing has its owner's landing.
- That the search never misses a finish, and that its best can't be beaten, is compared with trying every route. That covers the weekdays, and generated plans that take at most 100,000 positions. Larger plans have ten known scores, and a check that the search's shortcut underrates no crossing.
- The model plays the best route of all 300 deals. That no route is shorter, and that half of the first crossings lose, relies on the program's search.
- Reading a line is tested by examples and generated lines. That includes splitting it into words, which command, number or plan it is, whom each word can mean, and that a run is understood at all.
- Carrying it out is tested by examples and generated sittings. That includes sending the very riders that were read, allowing no crossing after the finish, `restart`, and which puzzle `next`, `saturday` or `deal` picks.
- Everything that's printed is only tested, including the picture, the wording of refusals and questions, the hints, the verdicts and the width of the lines.
- Scripts time the built program on the largest plans, on every deal and on lines of a megabyte, and allow two seconds for each answer.
