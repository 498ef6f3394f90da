# Catch limit ledger

Logs a fishing trip's catches, a line at a time, against daily, possession and aggregate limits and
protected slots. It answers each entry with what remains, and refuses one that would break a rule.

## Running it
Build it with `stet release -o out/catch-ledger`. Then name the season's rules, and a file for the
trip. That's saved after each accepted line, so run the same command to carry on later.

    $ out/catch-ledger example-rules.txt trip.json
    …
    > walleye 17.5 kept
    Logged #1: walleye 17.5 kept
      walleye         today 1 of 4, 3 left  possession 1 of 8, 7 left    may keep 3
      walleye/sauger  today 1 of 6, 5 left  possession 1 of 12, 11 left
    > walleye 22 kept
    Refused: the slot protects walleye from 19.5 to 28.
      walleye         today 1 of 4, 3 left  possession 1 of 8, 7 left    may keep 3
      walleye/sauger  today 1 of 6, 5 left  possession 1 of 12, 11 left

"May keep" is how many more you can keep today, under all of that species' limits together.

| Type | To |
|-|-|
| `walleye 17.5 kept`, `lake trout 22 released` | log a catch |
| `ate 1 walleye`, `gave 1 walleye` | take fish out of possession |
| `next day` | start a new day's bag, with the cooler carried over |
| `fix 1 sauger 14 kept` | put another entry in place of #1. `fix 1` alone brings it back to edit |
| `delete 2` | take #2 out of the ledger. Later entries move up |
| `status` | see what remains under every rule |
| `ledger` | see the whole trip, in your pager |
| `help`, `quit` or Ctrl-D | list these, or stop |

The Up key recalls earlier lines. A recalled catch is logged as a new fish, so use `fix` to change
one that was accepted. Lines can also be piped in, and then the exit code is 1 if any was refused.
It's 2 if the rules or the trip can't be read, or the trip can't be saved.

## The rules file
    species walleye: daily 4, possession 8, slot 19.5-28
    species sauger: daily 6, possession 12
    group walleye/sauger = walleye + sauger: daily 6, possession 12
    species carp: no limit  # a comment

A limit that's left out doesn't apply. A species may have several slots, each of which includes both
of its ends, and may be in several groups, which come after it. Lengths are in any one unit, with up
to three decimals. Capitals don't matter, here or in what you type.

## What's proved
These hold for any rules and entries, once they've been read from text, and after corrections too.
- At no point in the trip is a species or a group over its daily or possession limit.
- No fish inside a protected slot is in the ledger as kept.
- Possession is the fish kept, less those eaten or given away, and is never below zero.
- A refused entry or correction leaves the ledger unchanged, and an accepted one changes just that
  entry.
- A new entry is refused only if it would break a rule, or names a species that the rules don't.
- The number worked out for "may keep" is the most that the limits allow.

Only tested are reading the rules and your lines, printing the answers (including which rule a
refusal names), that a lawful correction is accepted, the prompt, and saving. The tests compare whole
sessions with a slow model, cut the power during a save, and run several sessions on one trip at
once. The pager has only been tried by hand. A saved trip is checked against the rules whenever it's
read.

The claims are in src/ledger.stet, and src/law.stet defines their terms.
