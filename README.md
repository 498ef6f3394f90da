# Catch limit ledger

Logs a fishing trip's catches, a line at a time, against daily, possession, aggregate and size
limits and protected slots. It answers each entry with what remains, and refuses one that would
break a rule.

## Running it
Build it with `stet release -o out/catch-ledger`. Then name the season's rules, and a file for the
trip. That's saved after each accepted line, so run the same command to carry on later.

    $ out/catch-ledger example-rules.txt trip.json
    …
    > walleye 17.5 kept
    Logged #1: walleye 17.5 kept
      walleye         today 1 of 4, 3 left  possession 1 of 8, 7 left    may keep 3
      walleye/sauger  today 1 of 6, 5 left  possession 1 of 12, 11 left
    > walleye 22 kept
    Refused: the slot protects walleye from 19.5 to 28.
      walleye         today 1 of 4, 3 left  possession 1 of 8, 7 left    may keep 3
      walleye/sauger  today 1 of 6, 5 left  possession 1 of 12, 11 left

"May keep" is how many more you can keep today, under all of that species' limits together. A size
limit is left out of it unless slots protect every length up to and including that size.

| Type | To |
|-|-|
| `walleye 17.5 kept`, `lake trout 22 released` | log a catch |
| `ate 1 walleye`, `gave 1 walleye` | take that many fish out of the cooler |
| `ate walleye 29`, `gave walleye 29` | take out one fish of exactly that length |
| `next day` | start a new day's bag, with the cooler carried over |
| `fix 1 sauger 14 kept` | put another entry in place of #1. `fix 1` alone brings it back to edit |
| `insert 3 walleye 17 kept` | put a forgotten entry just before #3. Later entries move down |
| `delete 2` | take #2 out of the ledger. Later entries move up |
| `status` | see what remains under every rule |
| `cooler` | see the length of every fish that you hold |
| `ledger` | see the whole trip, in your pager |
| `help`, `quit` or Ctrl-D | list these, or stop |

A count doesn't say which fish went, so it takes the shortest of that species that are in the cooler
at that point of the trip. If it was another one, `fix` can name the fish instead, as in
`fix 3 ate walleye 29`.

Any entry can be inserted, even `next day`. It counts, and is checked, as if you'd typed it at that
point, so a full bag today doesn't stop you from adding yesterday's fish. It's also refused if a
later entry would then break a rule. The answer names that entry, so that you can correct it first.

The Up key recalls earlier lines. A recalled catch is logged as a new fish, so use `fix` to change
one that was accepted. Lines can also be piped in, and then the exit code is 1 if any was refused.
It's 2 if the rules or the trip can't be read, the trip can't be saved, or an answer can't be
printed. The last line may still have been logged, so look at the ledger before you repeat it.

The trip's name may be a symbolic link. If that leads to no file, as when its drive isn't plugged
in, the program stops with exit code 2 and creates nothing. So start a new trip by its real name.

If the entries that a session last read or saved are no longer the beginning of the saved trip, its
next answer that uses the trip begins with this line:

    Warning: earlier entries have changed outside this session. Check the ledger.

An older copy may have replaced the file, or another session may have fixed, deleted or inserted an
entry. Your line is still handled, on the trip as it's saved. The warning comes once for each such
change, and doesn't affect the exit code. Entries that were only added at the end never bring it.
A change that's made between sessions goes unnoticed.

## The rules file
    species walleye: daily 4, possession 8, slot 19.5-28
    species sauger: daily 6, possession 12
    group walleye/sauger = walleye + sauger: daily 6, possession 12
    size walleye over 28: daily 1, possession 2
    species carp: no limit  # a comment

A limit that's left out doesn't apply. A species may have several slots, each of which includes both
of its ends, and may be in several groups, which come after it. Lengths are in any one unit, with up
to three decimals. Capitals don't matter, here or in what you type. In any name, even a saved one,
’ and ‘ count as `'`, and are shown that way.

A size line limits the kept fish of a species or a group, from an earlier line, that are longer than
its length, so a fish of exactly 28 doesn't count above. A name may have several. A fish counts
toward each one that it exceeds, and toward all of its other limits, and slots still apply.

A species whose name ends with `over` and a length that a catch could have, as in
`species walleye over 28`, is a mistake, since `size` was meant. It stops the program even for a
saved trip. A group may have such a name. Other slips can't be told from what's meant, so check the
file against the regulations. A slot that's left out protects nothing, and `species walleye, sauger`
is one species with a comma in its name, which limits neither fish.

## Known limits
- A forgotten fish and the meal that it became can't be inserted in either order if possession has
  been full since. The way round is to fix a later catch to `released`, insert both, and fix it back.
- A trip with two hard links becomes two trips at the first save.
- The prompt drops a typed byte that isn't UTF-8, so on a Latin-1 terminal `19½` is logged as 19.
- A trip whose folder is missing, or is a broken link, shows day 1, and its first entry stops the
  program with exit code 2.

## What's proved
These hold for any rules and entries, however the trip has been changed or reopened. "The rules" are
those that the session started with, since an open session doesn't notice an edit to their file.

**Every trip is lawful.**
- At no point in the trip is a species, a group or a size over its daily or possession limit.
- No fish inside a protected slot is in the ledger as kept.
- Possession is the fish kept, less those eaten or given away, and is never below zero.
- The cooler holds exactly the fish that were kept, less those eaten or given away. A count takes
  the shortest of its species, and a named length takes a fish that's there.
- Every possession count is the number of fish in the cooler that count toward that limit.
- The ledger has only species that the rules name.

**A change does just what you asked.** A change is a new entry, a fix, a deletion or an insertion.
- A change is accepted exactly when the whole trip would still be lawful. The latest entry can
  always be deleted.
- A refused change leaves the ledger as it was.
- An accepted change adds, replaces or removes just that entry. The others stay, in their order.
- Deleting an entry right after you insert it is never refused, and brings back the same entries,
  counts and cooler.

**The reasons and numbers are true.**
- A refusal picks a rule that the entry would really break, with its true limit, slot, length or
  count.
- A refused fix, deletion or insertion blames the first entry that would break a rule, by the number
  that it has now. If that's the inserted entry itself, it's by the number that it would have had.
- "May keep" is the most that the limits allow, if each fish is the shortest that no slot protects.
  There may be less room for longer fish.

**A saved trip reads back.**
- The text that's made to save a trip reads back, under the same rules, as the same entries, counts
  and cooler.
- A saved trip's entries are accepted exactly when they're lawful. If they aren't, the first one to
  break a rule is blamed.
- Opening a saved trip notices exactly when the entries that the session remembers are no longer its
  beginning. Remembering what the session has saved, and printing the warning, are only tested.

The compiler also checks that the program writes files only through the function that saves the trip.
That doesn't cover what your pager does.

The proofs start after the text is read, and stop before an answer is worded or a file is touched.
They're about calls that finish, so they don't rule out a crash. The claims are in src/ledger.stet,
src/cooler.stet, src/trip_file.stet and src/main.stet, and in src/law.stet, which defines their
terms.

## What's checked at run time
A saved trip is checked against the rules whenever it's read, which is for every line that uses it.

## What's only tested
- **Reading the rules.** Drawn seasons, in various layouts, have to be read as written, and refused
  if a bad term is put anywhere in them. A drawn size limit has to be in force or refused, whichever
  word begins its line. Size lines also have examples, and the model's drawn seasons.
- **Reading your lines, acting on them and wording the answers,** including which entry a typed
  number means, the day's number, what's left of each limit, the cooler's list, and that the first
  of several broken rules is named. A slow model (src/model.tests) gives the answer to every line of
  drawn trips, in drawn seasons with overlapping groups, size limits, several slots and omitted
  limits.
- **Line endings.** Drawn lines, some with bad bytes, have to be answered and saved under any
  endings as they are under LF, whether they're piped in at once or in pieces.
- **Saving.** The tests cut the power during a save and just after an answer, spoil or remove the
  file during a session, and run several sessions on one trip at once. They also try chains of
  symbolic links, which lead to a trip or nowhere.
- **Warning of changed entries.** Two open sessions take drawn turns, while earlier versions of the
  file are put back. Each has to warn just when it should, and otherwise act as a new session does.
- **Matching names,** in the rules, your lines and a saved trip, despite capitals, odd spaces, curly
  apostrophes and invisible characters.
- **The prompt and the pager,** on a simulated terminal. test/pager.sh also runs real commands as
  the pager, which quit early, are missing, fail or are killed. It's skipped without GNU `env` and
  util-linux's `script`. Scrolling in `less` itself has only been tried by hand.
