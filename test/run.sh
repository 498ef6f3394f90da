#!/bin/sh
# Runs the built program, $PROGRAM, in an empty folder.
set -eu

echo 'species walleye: daily 1, possession 2, slot 19.5-28' > rules
"$PROGRAM" rules < /dev/null
"$PROGRAM" --help | grep -q usage
