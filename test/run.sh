#!/bin/sh
# Plays the built program, $PROGRAM, in an empty folder.
set -eu

# Checks that the game in the file `out` made twelve different calls, and that the totals add up to
# what was dealt, since a swap or a sale only moves minutes from one player to another. No line may
# be wider than 80 columns.
check_game() {
  [ "$(grep -o 'Now serving ..' out | sort -u | wc -l)" -eq 12 ]
  [ "$(awk '$3 == "min" { total += $2 } END { print total }' out)" -eq 1340 ]
  [ "$(awk 'length > 80' out | wc -l)" -eq 0 ]
}

for seed in $(seq 1 40) -9223372036854775808 9223372036854775807; do
  yes 'yes
wait' | "$PROGRAM" --seed="$seed" > out
  check_game
done

# You buy all that you can, and say yes to everything.
for seed in $(seq 1 40); do
  yes 'yes
buy ada
buy boris
buy cleo
wait' | "$PROGRAM" --seed="$seed" > out
  check_game
  grep -q 'paid for' out
done

# Asking for a step 100,000 times buys it once.
{ yes 'buy ada' | head -n 100000; echo sit; } | "$PROGRAM" --seed 1 > out
check_game
[ "$(grep -c '^You pay' out)" -eq 1 ]

# Asking for the ledger 10,000 times before the first call never tells you what a swap saved.
{ echo '91 93'; yes ledger | head -n 10000; } | "$PROGRAM" --seed 1 > out
check_game
[ "$(grep -c "You gave Ada 91 for 93. The saving isn't known yet." out)" -eq 10000 ]
[ "$(grep -c 'You gave Ada 91 for 93. You saved 30 min.' out)" -eq 1 ]

# The same seed and the same lines give the same game.
echo '45 87' | "$PROGRAM" --seed 3 > out
echo '45 87' | "$PROGRAM" --seed 3 | cmp - out
grep -q 'You win!' out

# Every possible offer is made before each call.
awk 'BEGIN {
  for (call = 0; call < 12; call++) {
    for (given = 0; given < 100; given++) for (wanted = 0; wanted < 100; wanted++) print given, wanted
    print "no\nno\nno\nwait"
  }
}' | "$PROGRAM" --seed 2 > out
check_game
[ "$(grep -c ' gave ' out)" -eq "$(grep -c 'Deal!' out)" ]

# A line of ten megabytes is just a line that makes no sense.
head -c 10000000 /dev/zero | tr '\0' 7 | "$PROGRAM" --seed 3 > out
check_game
