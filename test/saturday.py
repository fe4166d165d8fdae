#!/usr/bin/env python3
# Plays the largest Saturday puzzles and every deal through the built program, and times each answer.
from player import Player

CAST = "a 15 c b o 15 g d p 15 l z 15 s"

player = Player()
play = player.play

assert play(f"plan 2 {CAST}").startswith("That commute can't be finished.")
assert "finish at block 15, in 9" in play(f"plan 3 {CAST}; hint")
assert "A perfect commute" in play("p b; p; a p z; a; o s l; p; a p g; p; p c d")
assert "finish at block 12, in 7" in play(f"plan 4 {CAST}; hint")
assert "My best" in play(f"plan 5 {CAST}; best")

# A hint in a lost commute searches again for each crossing that has to be undone.
assert "Type undo 8 times." in play("p; " * 16 + "hint")

# Its advice can be typed.
assert play("undo 8 times").count("Took back") == 8
assert "Crossing 1, from block 0" in play("restart")

# Every puzzle can be dealt, and following its hints makes a perfect commute, which best
# can list beside its own.
for number in range(1, 301):
    answer = play("deal")
    assert answer.startswith(f"Puzzle {number}.\n\nSATURDAY."), answer
    while "A perfect commute" not in answer:
        hint = play("hint")
        assert hint.startswith("Send "), hint
        answer = play(hint[len("Send ") : hint.index(".")])
        assert "stays where it is" not in answer, answer
    assert "My best" in play("best")

# After the last comes the first, which is still finished.
answer = play("deal")
assert answer.startswith("Puzzle 1.") and "A perfect commute" in answer, answer

player.leave()
