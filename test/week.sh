#!/bin/sh
# Plays the whole week through the built program, $PROGRAM. It runs in an empty folder.
set -eu

tr ';' '\n' > moves <<'END'
ada priya; ada; ada case; ada; ada omar; next
priya dog; priya; omar priya; omar; omar lunch; next
ada zeke gymbag; ada; ada bike; ada; ada omar dog; next
ada priya zeke; ada; omar bike; priya; ada satchel; ada; ada priya case; next
a p z s; p; o l b; a; a p c g; p; p d; quit
END
"$PROGRAM" < moves > out
test "$(grep -c 'A perfect commute' out)" = 5
test "$(grep -c '.\{80\}' out)" = 0

# A commute that's finished but could be better is told so.
printf '%s\n' 'p l' p 'o p' o 'o d' | "$PROGRAM" --day tuesday > out
grep -q 'with 1 block less drift' out

# Neither bytes that aren't text nor a line of a megabyte stop the game.
{ printf '\377\376\n'; yes ada | head -n 250000 | tr '\n' ' '; echo; } | "$PROGRAM" > out
grep -q "No rider is called" out
grep -q 'Ada paddles across alone' out
