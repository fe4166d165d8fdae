#!/bin/sh
# Plays the whole week through the built program, $PROGRAM. It runs in an empty folder.
set -eu

tr ';' '\n' > moves <<'END'
ada priya; ada; ada case; ada; ada omar; next
priya dog; priya; omar priya; omar; omar lunch; next
ada zeke gymbag; ada; ada bike; ada; ada omar dog; next
ada priya zeke; ada; omar bike; priya; ada satchel; ada; ada priya case; next
a p z s; p; o l b; a; a p c g; p; p d; quit
END
"$PROGRAM" < moves > out
test "$(grep -c 'A perfect commute' out)" = 5
test "$(grep -c '.\{80\}' out)" = 0

# A commute that's finished but could be better is told so.
printf '%s\n' 'p l' p 'o p' o 'o d' | "$PROGRAM" --day tuesday > out
grep -q 'with 1 block less drift' out

# All five days can be under way at once, and each is finished from where it was left.
tr ';' '\n' > moves <<'END'
a p; next; p d; next; a z g; next; a p z; next; a p z s; monday
a; a briefcase; a; a o; next
p; o p; o; o l; next
a; a b; a; a o d; next
a; o b; p; a s; a; a p c; next
p; o l b; a; a p c g; p; p d
END
"$PROGRAM" < moves > out
test "$(grep -c 'commute is kept' out)" = 5
test "$(grep -c 'A perfect commute' out)" = 5
test "$(grep -c '.\{80\}' out)" = 0
