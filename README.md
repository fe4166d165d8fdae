# Downstream to the Office

A river crossing puzzle for the terminal. The bridge is shut, so four commuters share one small raft with their briefcases, their dry bags, a bicycle and a dog. Every crossing drifts downstream, and everyone has to be across before their own landing slips past. There are five puzzles, Monday to Friday, and the program compares each finished commute with its own best.

    stet build
    tmp/main
    tmp/main --day friday

## How to play
Type who rides, by name or by first letter. Here's Monday, after `ada priya` and then `a`:

               HOME BANK        RIVER         OFFICE BANK
                         |       ~          |  0
                         |> > > > >         |  1
                         |          > > > > |  2           Priya
           Ada Omar case |[##] < < < < < < <|  3
                         |  ~          ~    |  4       [P]
                         |         ~        |  5    [O] ^
                         |     ~          ~ |  6     ^  ^
                         | ~          ~     |  7 [A] ^  ^
                         |        ~         |  8  ^  ^
                         |    ~          ~  |  9  ^  ^
                         |~          ~      | 10     ^

- The riders have to be on the raft's bank and fit on it, and one has to paddle. The strongest does.
- The drift, in blocks, is the load's weight divided by the paddler's kg a block, rounded up.
- `[A]` is Ada's landing, and `^` marks the blocks that she can walk back from. She and her things have to be ashore on the office bank by the last of them. Going downstream on foot is free.
- Some pairs can't share the raft or a bank without their minder, such as the dog and the lunch without Omar.
- Commuters on the home bank follow the raft down, and carry what they can reach. Other things stay where they were left, and can only be loaded if a rider can walk back to them.
- The best commute has the fewest crossings, and then the least drift.

The other commands are `undo`, `restart`, `map`, `who`, `hint`, `best`, `next`, a day's name, `help` and `quit`.

## What's proved
These hold for any party, raft and landings.
- Everyone and everything is in exactly one place. A crossing takes its riders to the other bank, and nobody else changes banks.
- The raft never leaves over its capacity, or without a paddler.
- The drift depends only on the load and its paddler. It's at least a block, and with the same paddler a heavier load never drifts less.
- No pair is ever left without its minder, on a bank or on the raft.
- Nobody lands farther below their landing than they can walk, and nothing is loaded unless a rider can walk to it.
- A crossing is refused exactly when it breaks one of the rules above. A refusal has at least one reason, each reason is true of those it names, and nothing moves.
- Undoing a crossing puts everything back.

## What's only tested
- The cast's numbers, adding up a load's weight and spaces, setting out the party, and following the raft down the home bank. In every position that the five days can reach, every group on the raft's bank is tried against a separate, plain model of the rules.
- That each day can be finished, and that the program's best can't be beaten. The solver is compared with an exhaustive search of that model.
- Reading commands, the picture, the hints and all of the wording, including that a refusal prints each name in its reasons.
