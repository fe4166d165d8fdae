# Reviews

## 2027-01-07, at 2ec4879
No bug found.

### What was tried
All of it was typed into the built program. The model and the exhaustive search were written for this review, apart from the project's own.
- About 6,600 random plans, of which 2,400 were refused. In the rest, 20,000 crossings and 21,000 hints, with refused loads in between. Acceptance, refusals, "Stuck!", the hints' scores, the counts of undos and the verdicts all agreed with the model.
- All 300 deals: that they differ, their parties, their best scores, and that half of the first crossings lose.
- Every run of two to four letters at the start of each weekday, against its spaced letters. Only the words under 1 and 2 below differed.
- A sitting of 20,000 steps across 15 puzzles, with undos and refused plans. Every commute came back as it was left.
- A search for slow plans and slow hints. The slowest answer took 0.14 s.
- Invalid UTF-8, control characters, CRLF, huge numbers, lines of up to 12 MB, bad options, closed input, and the game piped into itself.

### For the owner to decide
These look deliberate, but a player could trip on them.
1. **Some runs don't get their letters' answer, though the ticket says that they do.** On Monday, `ca` asks whether it means the case or the case and Ada, though the case can't cross alone. `ac` and `c a` cross. The same goes for `do` on Tuesday and `ad` on Wednesday. Yet `omar ca` on Monday isn't asked about. It's refused as Ada, Omar and the case, where `omar case` crosses. NOTES.md has the question.
2. **`dog` isn't a run, but `bag` and `dogs` are.** On Wednesday, `dog` is just the dog, where `d o g` is three riders. The briefing calls the gymbag a "dry bag", but `bag` means the bike, Ada and the gymbag. After `plan 5 ada 15 bike omar 15 gymbag`, `omar bag` sends all four across without a question. `undo` takes it back.
3. **A commute can be perfect with a bag that nobody can collect.** Monday's best is `ac`, `a`, `ap`, `a`, `ao`. It leaves the case at block 1 and lands Ada at block 8, and she can walk back 2. SPEC.md has the bags get across before their landings slip past, and doesn't say whether they have to be picked up.
4. **"Type saturday to go back to it" stops being true after another plan or deal.** After `deal 1`, `ao`, `monday`, `deal`, typing `saturday` goes to puzzle 2, and nothing says how to get back to puzzle 1. Its commute is kept, but the player needs its number or its plan.

## 2027-01-07, second review, at 402bcbd
No bug found.

### What was tried
The first review drew plans at random and checked the outcomes. This one took the tightest plans, and checked what's printed. It used the built program, with a new model and search.
- Every party and raft, 896 in all. An exhaustive search found the earliest landings that allow each score. Those plans were typed in, and so were those with a landing one block earlier, and with the other landings at 15. Of 33,354 plans, 14,900 were refused. Acceptance and the best score agreed on all of them, and no answer took over 0.03 s.
- Each accepted plan was finished twice, once by its hints, and once by stray crossings, then hints and undos. Riders were typed as mixes of runs and names cut short. About 240,000 crossings and 135,000 refusals agreed with the model word for word. So did the verdicts, "Stuck!" and the table that `best` prints, and in 296,000 pictures so did the travelers, the raft, the landings and the wake's direction.
- A real terminal: backspace, an arrow key, pasted lines, stopping and resuming, two minutes idle, Ctrl-D in and between lines, Ctrl-C and a hangup.
- A line that arrives in pieces on a nonblocking pipe, a byte-order mark, Unicode spaces and direction marks, a folder as input, and output to a full disk. The last two end the program with a message.
- 20,000 plans in one sitting, which took 11 MB. All 21 given cases, which match exactly.

### For the owner to decide
None of these breaks a written rule, and none loses a commute.
1. **The question about a run leaves out the rest of the line.** On Wednesday, `ada do` gets `Type "dog" or "d o"`. That means in place of `do`, but doesn't say so. Typing just `d o` sends Omar and the dog without Ada, and the game is "Stuck!" until `undo`.
2. **A hint's advice can't be typed as it's written.** On Monday, `omar`, `omar`, `hint` says "Type undo 2 times." Both `undo 2 times` and `undo 2` get `No rider is called "undo"`, which reads as if there were no such command.
3. **The table that `best` prints can be wider than 80 columns**, so its rows would wrap. It's 81 after following the hints to the end of `deal 51`, and reached 85 on the plans above. No other answer to those plans passed 79.

The first review's case 3, a bag that nobody can collect, needs no decision. The owner settled it in the ticket at 4d10bcf: "Nobody has to collect it."
