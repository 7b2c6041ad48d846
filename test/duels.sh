#!/bin/sh
# Plays whole duels through the built program, $PROGRAM. It runs in an empty folder.
set -eu

expect_line() {
  grep -qE -- "$1" out || { echo "expected '$1', but the game ended:"; tail -20 out; exit 1; }
}

# Every move in turn, often enough to get through both acts.
for _ in 1 2 3 4 5 6 7 8 9 10 11 12 13 14 15 16 17; do
  for card in 1 2 3 4; do
    for puppet in a b c d e f; do echo "$card $puppet"; done
    echo "burn $card"
  done
  echo
done > moves

for options in --two-players '--level easy' '--level normal' '--level hard'; do
  "$PROGRAM" $options --seed 12 < moves > out
  expect_line '^The curtain falls(, and the duel goes to| on a draw)'
done

# The deepest search, which can't be beaten, even on the most extreme seeds.
for seed in 0 1 2 3 4 5 6 7 -9223372036854775808 9223372036854775807; do
  "$PROGRAM" --level perfect --seed "$seed" < moves > out
  expect_line '^The curtain falls(, and the duel goes to the computer| on a draw)'
done

# A game with no seed says which it had, and that seed repeats it.
"$PROGRAM" < moves > first
"$PROGRAM" --seed "$(sed -n 's/.*use --seed \(.*\)\.$/\1/p' first | head -n 1)" < moves > out
diff first out

# A huge line, and one that isn't text, are only mistakes.
{ head -c 20000000 /dev/zero | tr '\0' x; printf '\n\377\376\n'; cat moves; } | "$PROGRAM" --seed 1 > out
[ "$(grep -c "^I didn't follow that" out)" = 2 ]
expect_line '^The curtain falls(, and the duel goes to| on a draw)'

# A hint before every attempt. Only the turns count.
awk '{ print "hint"; print }' moves | "$PROGRAM" --two-players --seed 12 > out
expect_line '^Turns with a hint: Player One [1-8], Player Two [1-8]\.$'

# An oops after every attempt. The duel still ends, and each person undoes one move in each act.
awk '{ print; print "oops" }' moves | "$PROGRAM" --two-players --seed 12 > out
expect_line '^The curtain falls(, and the duel goes to| on a draw)'
[ "$(grep -c '^Red picks up' out)" = 2 ]
[ "$(grep -c '^Blue picks up' out)" = 2 ]

# A huge rehearsal is read to its end, and stops at its first refusal.
for last in '2 Bo' 'dance'; do
  printf 'try '; yes '3 Cy,' | head -n 2000000 | tr -d '\n'; echo "$last"
done | "$PROGRAM" --seed 12 > out
[ "$(grep -c '^That was only a rehearsal' out)" = 1 ]
[ "$(grep -c '^List the moves to rehearse' out)" = 1 ]

# Input that can't be read, such as a folder, is reported.
status=0
"$PROGRAM" --seed 1 < . > out 2> errors || status=$?
[ "$status" = 1 ]
grep -q '^puppets: ' errors
