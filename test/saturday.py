#!/usr/bin/env python3
# Plays the largest Saturday puzzles through the built program, $PROGRAM, and times each answer.
import os
import subprocess
import time

CAST = "a 15 c b o 15 g d p 15 l z 15 s"
PROMPTS = ("Crossing ", "Stuck!", "Type best")

game = subprocess.Popen(
    [os.environ["PROGRAM"]], stdin=subprocess.PIPE, stdout=subprocess.PIPE, text=True
)


def read_answer():
    answer = ""
    for line in game.stdout:
        assert len(line.rstrip("\n")) < 80, line
        answer += line
        if line.startswith(PROMPTS):
            return answer
    raise AssertionError(f"the game has ended, after: {answer}")


def play(lines):
    """Plays lines that are separated by semicolons, and returns the answer to the last."""
    for line in lines.split(";"):
        began = time.monotonic()
        print(line, file=game.stdin, flush=True)
        answer = read_answer()
        seconds = time.monotonic() - began
        assert seconds < 2, f"{line[:60]} took {seconds:.1f} s"
    return answer


read_answer()

assert play(f"plan 2 {CAST}").startswith("That commute can't be finished.")
assert "finish at block 15, in 9" in play(f"plan 3 {CAST}; hint")
assert "A perfect commute" in play("p b; p; a p z; a; o s l; p; a p g; p; p c d")
assert "finish at block 12, in 7" in play(f"plan 4 {CAST}; hint")
assert "My best" in play(f"plan 5 {CAST}; best")

# A hint in a lost commute searches again for each crossing that has to be undone.
assert "Type undo 8 times." in play("p; " * 16 + "hint")

# Its advice can be typed, and a number of a megabyte is read to its end.
assert play("undo 8 times").count("Took back") == 8
assert play("undo " + "0" * 1_000_000 + "2").count("Took back") == 2
assert play("undo " + "9" * 1_000_000 + "x").startswith("Type undo alone")
assert "Crossing 1, from block 0" in play("undo " + "9" * 1_000_000)

# A megabyte of doubtful words is offered back with each rider once.
assert "these:\n  ada case satchel dog\n  ada omar case satchel dog\n" in play("ad cas do sa " * 80_000)

# A plan of a megabyte is read to its end.
assert play("plan 2 " + "ada 7 " * 170_000 + "zzz").startswith("A plan is 2 to 5 spaces")

# Every puzzle can be dealt, and following its hints makes a perfect commute, which best
# can list beside its own.
for number in range(1, 301):
    answer = play("deal")
    assert answer.startswith(f"Puzzle {number}.\n\nSATURDAY."), answer
    while "A perfect commute" not in answer:
        hint = play("hint")
        assert hint.startswith("Send "), hint
        answer = play(hint[len("Send ") : hint.index(".")])
        assert "stays where it is" not in answer, answer
    assert "My best" in play("best")

# After the last comes the first, which is still finished.
answer = play("deal")
assert answer.startswith("Puzzle 1.") and "A perfect commute" in answer, answer

game.stdin.close()
assert game.wait() == 0
