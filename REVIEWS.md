# Reviews

## 2027-01-07, at 2ec4879
No bug found.

### What was tried
All of it was typed into the built program. The model and the exhaustive search were written for this review, apart from the project's own.
- About 6,600 random plans, of which 2,400 were refused. In the rest, 20,000 crossings and 21,000 hints, with refused loads in between. Acceptance, refusals, "Stuck!", the hints' scores, the counts of undos and the verdicts all agreed with the model.
- All 300 deals: that they differ, their parties, their best scores, and that half of the first crossings lose.
- Every run of two to four letters at the start of each weekday, against its spaced letters. Only the words under 1 and 2 below differed.
- A sitting of 20,000 steps across 15 puzzles, with undos and refused plans. Every commute came back as it was left.
- A search for slow plans and slow hints. The slowest answer took 0.14 s.
- Invalid UTF-8, control characters, CRLF, huge numbers, lines of up to 12 MB, bad options, closed input, and the game piped into itself.

### For the owner to decide
These look deliberate, but a player could trip on them.
1. **Some runs don't get their letters' answer, though the ticket says that they do.** On Monday, `ca` asks whether it means the case or the case and Ada, though the case can't cross alone. `ac` and `c a` cross. The same goes for `do` on Tuesday and `ad` on Wednesday. Yet `omar ca` on Monday isn't asked about. It's refused as Ada, Omar and the case, where `omar case` crosses. NOTES.md has the question.
2. **`dog` isn't a run, but `bag` and `dogs` are.** On Wednesday, `dog` is just the dog, where `d o g` is three riders. The briefing calls the gymbag a "dry bag", but `bag` means the bike, Ada and the gymbag. After `plan 5 ada 15 bike omar 15 gymbag`, `omar bag` sends all four across without a question. `undo` takes it back.
3. **A commute can be perfect with a bag that nobody can collect.** Monday's best is `ac`, `a`, `ap`, `a`, `ao`. It leaves the case at block 1 and lands Ada at block 8, and she can walk back 2. SPEC.md has the bags get across before their landings slip past, and doesn't say whether they have to be picked up.
4. **"Type saturday to go back to it" stops being true after another plan or deal.** After `deal 1`, `ao`, `monday`, `deal`, typing `saturday` goes to puzzle 2, and nothing says how to get back to puzzle 1. Its commute is kept, but the player needs its number or its plan.
