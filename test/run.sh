#!/bin/sh
# Runs the built program, $PROGRAM, in an empty folder.
set -eu

echo 'species walleye: daily 3, possession 6, slot 19.5-28' > rules
"$PROGRAM" --help | grep -q usage

# Eight sessions race for a bag of three.
for n in 1 2 3 4 5 6 7 8; do
  echo "walleye 1$n kept" | "$PROGRAM" rules trip > "out$n" &
done
wait
[ "$(cat out? | grep -c '^Logged')" = 3 ]
[ "$(cat out? | grep -c '^Refused: the daily limit for walleye is 3')" = 5 ]
echo status | "$PROGRAM" rules trip | grep -q 'today 3 of 3, 0 left'

# Output that isn't going to a terminal skips the pager.
echo ledger | PAGER=false "$PROGRAM" rules trip > out 2> err
grep -q '#3  walleye 1. kept' out
[ ! -s err ]

# A real link that leads to no file stops the program, and works once its trip is there.
mkdir drive
ln -s drive/trip link
code=0
echo 'next day' | "$PROGRAM" rules link > out 2> err || code=$?
[ "$code" = 2 ]
grep -q 'symbolic link that leads to no file' err
[ ! -s out ]
[ -z "$(ls -A drive)" ]
cp trip drive/trip
echo 'next day' | "$PROGRAM" rules link | grep -q '^Logged #4'
[ -L link ]
