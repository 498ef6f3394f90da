#!/bin/sh
# Runs real pagers on a real terminal, which util-linux's `script` provides.
set -eu

# A background job ignores Ctrl-C, and so would a pager that it started.
at_terminal() {
  TERM=xterm SHELL=/bin/sh env --default-signal=INT script -qec "$1" /dev/null < /dev/null
}

if ! at_terminal true > /dev/null 2>&1; then
  echo "this needs GNU env and util-linux's script, to make a terminal" > "$SKIP_FILE"
  exit 0
fi

# The ledger is longer than a pipe holds, so a pager that quits early leaves some of it unwritten.
echo 'species carp: no limit' > rules
fish='{"caught":{"species":"carp","length":20.000,"fate":"kept"}}'
echo "{\"entries\":[$(yes "$fish" | head -n 10000 | paste -sd , -)]}" > saved
cp saved trip
echo ledger | "$PROGRAM" rules trip > ledger
[ "$(grep -c 'carp 20 kept' ledger)" = 10000 ]

echo 'carp 21 kept' | "$PROGRAM" rules trip > answer
grep -q '^Logged #10001: carp 21 kept' answer

# Asks for the ledger and then logs a fish, with $1 as the pager. The screen is left in `shown`.
session() {
  cp saved trip
  printf 'ledger\ncarp 21 kept\n' > lines
  export PAGER="$1"
  at_terminal 'exec "$PROGRAM" rules trip < lines' > raw
  tr -d '\r' < raw > shown
}

session 'cat > paged'
cmp ledger paged
cmp answer shown

# Quitting early isn't a failure.
session 'head -n 1 > paged'
[ "$(cat paged)" = 'Day 1' ]
cmp answer shown

# These are missing, fail, get killed, and get Ctrl-C. Each is reported, and the ledger is printed.
for pager in 'no-such-pager 2> /dev/null' false 'kill -KILL $$' 'kill -INT 0'; do
  session "$pager"
  head -n 1 shown | grep -q '^catch-ledger: '
  cat ledger answer > expected
  tail -n +2 shown | cmp expected -
done
