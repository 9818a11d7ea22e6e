#!/bin/sh
# Runs the built program, whose build under --thorough uses real vector instructions.
set -e
here=$(dirname "$0")

# src/card.tests gets this same card a lane at a time.
"$PROGRAM" "$here/../plans/grey-crag.txt" --trials 333 > card
diff "$here/grey-crag.card" card

"$PROGRAM" "$here/../plans/escapes.txt" --trials 2000 > card
diff "$here/escapes.card" card

# This card came from playing every trial in full along each of the 364 ways.
"$PROGRAM" "$here/../plans/big-club.txt" > card
diff "$here/big-club.card" card

# Cores finish their jobs in any order, and the card mustn't show it.
STET_CORES=1 "$PROGRAM" "$here/../plans/big-club.txt" --trials 20001 --on-time 50 > card
STET_CORES=7 "$PROGRAM" "$here/../plans/big-club.txt" --trials 20001 --on-time 50 > again
cmp card again

# Prints a plan with this many walkers and sections, where the first few sections have shortcuts.
plan() {
  echo "bus 20:00"
  for i in $(seq "$1"); do echo "walker W$i, 4 km/h"; done
  echo "start J0, 6:00"
  for i in $(seq "$2"); do
    if [ "$i" -le "$3" ]; then echo "shortcut Lane $i, to J$i, 0.1 km"; fi
    echo "section J$i, 0.5 km, up 20 m"
  done
}

# A coachload, in the usual number of trials.
plan 50 30 3 > club.txt
"$PROGRAM" club.txt > card
grep -q "^The whole route is on time in 100% of trials.$" card
grep -q "^50 walkers, 100,000 trials, seed 1.$" card
"$PROGRAM" - < club.txt > again
cmp card again

# 13 shortcuts in a row make 8,192 ways, and one more would pass the limit.
plan 10 13 13 > maze.txt
"$PROGRAM" maze.txt --trials 500 > card
test "$(grep -c ': after ..:.. take Lane' card)" -eq 13

# 9,999 escapes and the planned route make 10,000 ways.
{
  plan 2 1 0
  for i in $(seq 9999); do echo "escape Gully $i, to Farm $i, 1 km, bus 19:00"; done
  echo "section Town, 9 km"
} > ridge.txt
"$PROGRAM" ridge.txt --trials 500 > card
test "$(grep -c '^  Be there by 19:00' card)" -eq 9999
