#!/usr/bin/env python3
# Types bytes that aren't text, and lines of a megabyte, into the built program. Each is read to its
# end, and answered in time.
from player import Player

CAST = "a 15 c b o 15 g d p 15 l z 15 s"

player = Player()
play = player.play

# Bytes that aren't text don't stop the game.
assert play("\udcff\udcfe").startswith("No rider is called")

# Names cross, unless the last word is unclear.
assert play("ada " * 250_000).startswith("Ada paddles across alone")
answer = play("friday; " + "ada " * 250_000 + "briefcase")
assert answer.startswith("There are two briefcases today") and "Crossing 1, " in answer, answer

# Runs cross, unless they could be names. Then the line is offered back with each rider once.
assert play("azsg " * 200_000).startswith("Ada paddles Zeke, the satchel and the gymbag across")
answer = play("monday; restart; " + "ca " * 330_000)
assert answer.startswith('"ca" could mean the case') and "Crossing 1, " in answer, answer
answer = play(f"plan 5 {CAST}; " + "ad cas do sa " * 80_000)
assert "these:\n  ada case satchel dog\n  ada omar case satchel dog\n" in answer, answer

# Undo's number may be of any size.
play("p; " * 8)
assert play("undo " + "0" * 1_000_000 + "2").count("Took back") == 2
assert play("undo " + "9" * 1_000_000 + "x").startswith("Type undo alone")
assert "Crossing 1, from block 0" in play("undo " + "9" * 1_000_000)

# A plan's last word can be its flaw.
assert play("plan 2 " + "ada 7 " * 170_000 + "zzz").startswith("A plan is 2 to 5 spaces")

player.leave()
