#!/bin/sh
# A trip far longer than any real one: 200 days, with 1,400 lines and 300 species in the rules.
set -eu

{
  echo 'species walleye: daily 4, possession 8'
  for n in $(seq 299); do echo "species fish $n: daily 2, possession 4, slot 10-12"; done
} > rules

for day in $(seq 200); do
  for n in 1 2 3 4 5; do echo "walleye 1$n kept"; done
  echo 'ate 4 walleye'
  echo 'next day'
done > lines

code=0
"$PROGRAM" rules trip < lines > out || code=$?
[ "$code" = 1 ]
[ "$(grep -c '^Logged' out)" = 1200 ]
[ "$(grep -c '^Refused: the daily limit for walleye is 4' out)" = 200 ]

echo 'fix 1 walleye 16 kept' | "$PROGRAM" rules trip > out
grep -q '^Day 201' out
