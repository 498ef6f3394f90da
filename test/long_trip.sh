#!/bin/sh
# A trip far longer than any real one: 200 days, with 1,400 lines and 300 species in the rules.
set -eu

{
  echo 'species walleye: daily 4, possession 8'
  for n in $(seq 299); do echo "species fish $n: daily 2, possession 4, slot 10-12"; done
} > rules

for day in $(seq 200); do
  for n in 1 2 3 4 5; do echo "walleye 1$n kept"; done
  echo 'ate 4 walleye'
  echo 'next day'
done > lines

code=0
"$PROGRAM" rules trip < lines > out || code=$?
[ "$code" = 1 ]
[ "$(grep -c '^Logged' out)" = 1200 ]
[ "$(grep -c '^Refused: the daily limit for walleye is 4' out)" = 200 ]

echo 'fix 1 walleye 16 kept' | "$PROGRAM" rules trip > out
grep -q '^Day 201' out

# A fish that's inserted at the start stays in the cooler for the whole trip.
printf '%s\n' 'insert 1 next day' 'insert 1 walleye 15 kept' | "$PROGRAM" rules trip > out
grep -q '^Day 202' out
grep -q '^  walleye  *today 0 of 4, 4 left  possession 1 of 8' out

# A cooler far fuller than any real one: 10,000 fish, each of its own length, under 100 size limits.
{
  echo 'species carp: no limit'
  for n in $(seq 100); do echo "size carp over ${n}00: possession $((10000 - n * 100))"; done
} > rules

fish=$(seq 10000 -1 1 | sed 's/.*/{"caught":{"species":"carp","length":&,"fate":"kept"}}/')
echo "{\"entries\":[$(echo "$fish" | paste -sd , -)]}" > trip

code=0
printf '%s\n' 'ate 100 carp' 'carp 9950 kept' 'gave carp 10000' 'carp 9950 kept' cooler |
  "$PROGRAM" rules trip > out || code=$?
[ "$code" = 1 ]
[ "$(grep -c '^Logged' out)" = 3 ]
grep -q '^Refused: the possession limit for carp over 100 is 9900' out
{ seq 101 9950; seq 9950 9999; } | paste -sd , - | sed 's/,/, /g; s/^/  carp: /' > expected
tail -n 1 out | cmp expected -

# The first two are lawful where they go, but spoil an entry that's thousands further on.
code=0
printf '%s\n' 'insert 2 ate 1 carp' 'insert 1 carp 200 kept' 'insert 1 carp 50 kept' |
  "$PROGRAM" rules trip > out || code=$?
[ "$code" = 1 ]
grep -q '^Refused: #10002, gave carp 10000, would break a rule: you have no carp of 10000' out
grep -q '^Refused: #9900, carp 101 kept, would break a rule: the possession limit' out
grep -q '^Inserted #1: carp 50 kept' out
