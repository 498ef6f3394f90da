# Catch limit ledger

This is a terminal program that keeps an angler within the limits on a fishing trip of several days.
You give it the season's rules, and then type each catch as a line. It answers with what remains for
the day and in possession. If keeping a fish would break a limit, or the fish is in a protected
slot, it refuses the line and says which rule.

## Running it
Build the program once, from this folder:

    stet release -o out/catch-ledger

Then run it with two files: the season's rules, and a file for the trip. The trip's file is created
at the first entry and saved after every accepted line, so run the same command to carry on later.
In this session, the lines that begin with `>` are the ones that you type.

    $ out/catch-ledger example-rules.txt trip.json
    Day 1
      walleye         today 0 of 4, 4 left  possession 0 of 8, 8 left    may keep 4
      sauger          today 0 of 6, 6 left  possession 0 of 12, 12 left  may keep 6
      walleye/sauger  today 0 of 6, 6 left  possession 0 of 12, 12 left
      northern pike   today 0 of 3, 3 left  possession 0 of 3, 3 left    may keep 3
      lake trout      today 0 of 2, 2 left  possession 0 of 4, 4 left    may keep 2
      sturgeon        today 0 of 0, 0 left  possession 0, no limit       may keep 0
      carp            today 0, no limit     possession 0, no limit
    Type a catch, or 'help'.
    > walleye 17.5 kept
    Logged #1: walleye 17.5 kept
      walleye         today 1 of 4, 3 left  possession 1 of 8, 7 left    may keep 3
      walleye/sauger  today 1 of 6, 5 left  possession 1 of 12, 11 left
    > walleye 22 kept
    Refused: the slot protects walleye from 19.5 to 28.
      walleye         today 1 of 4, 3 left  possession 1 of 8, 7 left    may keep 3
      walleye/sauger  today 1 of 6, 5 left  possession 1 of 12, 11 left
    > ate 1 walleye
    Logged #2: ate 1 walleye
      walleye         today 1 of 4, 3 left  possession 0 of 8, 8 left    may keep 3
      walleye/sauger  today 1 of 6, 5 left  possession 0 of 12, 12 left
    > quit

"May keep" is how many more of that species you can keep today, under all of its limits together.
Eating a fish or giving it away makes room in possession, but not in the day's bag.

## What you can type
| Type | To |
|-|-|
| `walleye 17.5 kept`, `lake trout 22 released` | log a catch |
| `ate 1 walleye`, `gave 1 walleye` | take that many fish out of the cooler |
| `ate walleye 29`, `gave walleye 29` | take out one fish of exactly that length |
| `next day` | start a new day's bag, with the cooler carried over |
| `fix 1 sauger 14 kept` | put another entry in place of #1 |
| `fix 1` | bring #1 back, to edit it |
| `insert 3 walleye 17 kept` | put a forgotten entry just before #3, and move the later ones down |
| `delete 2` | take #2 out of the ledger, and move the later ones up |
| `status` | see what remains under every rule |
| `cooler` | see the length of every fish that you hold |
| `ledger` | see the whole trip, in your pager |
| `help` | list these lines |
| `quit` or Ctrl-D | stop |

A count doesn't say which fish went, so it takes the shortest of that species that are in the cooler
at that point of the trip. If it was another one, `fix` can name the fish instead, as in
`fix 3 ate walleye 29`.

The Up key recalls earlier lines. A recalled catch is logged as a new fish, so use `fix` to change
one that was accepted.

You can insert any kind of entry, even `next day`. It counts, and is checked, as if you'd typed it
at that point, so a full bag today doesn't stop you from adding yesterday's fish. A fix, an
insertion or a deletion is refused if any entry would then break a rule, even on an earlier day. The
answer names the first such entry.

## Writing the rules
The rules file has a line for each species, each group of species and each size limit:

    species walleye: daily 4, possession 8, slot 19.5-28
    species sauger: daily 6, possession 12
    group walleye/sauger = walleye + sauger: daily 6, possession 12
    size walleye over 28: daily 1, possession 2
    species carp: no limit  # a comment

A limit that's left out doesn't apply. Lengths are in any one unit, with up to three decimals.
Capitals don't matter, here or in what you type.

A species may have several slots. A slot protects the fish at both of its ends, so if 20 and 24 are
legal, write `slot 20.001-23.999`. A species may also be in several groups, which come after it.

A size line limits the kept fish of a species or a group, from an earlier line, that are longer than
its length. So in the example, a fish of exactly 28 doesn't count toward it. A species or a group
may have several size lines. A fish counts toward each one that it exceeds, and toward all of its
other limits, and slots still apply. "May keep" leaves a size limit out, unless slots protect every
length up to and including that size.

Check the file against the regulations, since the program can't tell most slips from what you meant.
A slot that's left out protects nothing, and `species walleye, sauger` is one species with a comma
in its name, which limits neither fish.

## Rare cases and limits
**Piped lines and exit codes.** You can pipe lines in, and then the exit code is 1 if any was
refused. The exit code is 2 if the rules or the trip can't be read, the trip can't be saved, or an
answer can't be printed. The last line may still have been logged, so look at the ledger before you
repeat it.

**Changes from outside a session.** Several sessions may share a trip. If the entries that a session
last read or saved are no longer the beginning of the saved trip, its next answer that uses the trip
begins with this line:

    Warning: earlier entries have changed outside this session. Check the ledger.

An older copy may have replaced the file, or another session may have fixed, deleted or inserted an
entry. Your line is still handled, on the trip as it's saved. The warning comes once for each such
change, and doesn't affect the exit code. Entries that were only added at the end never bring it.
A change that's made between sessions goes unnoticed.

**Editing the rules during a trip.** One set of rules covers the whole trip. If an earlier entry
breaks the edited rules, the trip won't open until you correct that entry under the old ones. A
session that's already open keeps the rules that it started with, so it can still accept a fish that
the edited rules forbid.

**Links and folders.** The trip's name may be a symbolic link. If that leads to no file, as when its
drive isn't plugged in, the program stops with exit code 2 and creates nothing. So start a new trip
by its real name. A trip whose folder is missing, or is a broken link, shows day 1, and its first
entry stops the program with exit code 2. A trip with two hard links becomes two trips at the first
save.

**A forgotten fish that was also eaten.** A forgotten fish and the meal that it became can't be
inserted in either order if possession has been full since. The way round is to fix a later catch to
`released`, insert both, and fix it back.

**Terminals that don't use UTF-8.** The prompt drops a typed byte that isn't UTF-8, so on a Latin-1
terminal `19½` is logged as 19.

**Unusual names.** In any name, even a saved one, ’ and ‘ count as `'`, and are shown that way. A
species whose name ends with `over` and a length that a catch could have, as in
`species walleye over 28`, is a mistake, since `size` was meant. It stops the program even for a
saved trip. A group may have such a name.

## What's proved
These hold for any rules and entries, however the trip has been changed or reopened. "The rules" are
those that the session started with.

**Every trip is lawful.**
- At no point in the trip is a species, a group or a size over its daily or possession limit.
- No fish inside a protected slot is in the ledger as kept.
- Possession is the fish kept, less those eaten or given away, and is never below zero.
- The cooler holds exactly the fish that were kept, less those eaten or given away. A count takes
  the shortest of its species, and a named length takes a fish that's there.
- Every possession count is the number of fish in the cooler that count toward that limit.
- The ledger has only species that the rules name.

**A change does just what you asked.** A change is a new entry, a fix, a deletion or an insertion.
- A change is accepted exactly when the whole trip would still be lawful. The latest entry can
  always be deleted.
- A refused change leaves the ledger as it was.
- An accepted change adds, replaces or removes just that entry. The others stay, in their order.
- Deleting an entry right after you insert it is never refused, and brings back the same entries,
  counts and cooler.

**The reasons and numbers are true.**
- A refusal picks a rule that the entry would really break, with its true limit, slot, length or
  count.
- A refused fix, deletion or insertion blames the first entry that would break a rule, by the number
  that it has now. If that's the inserted entry itself, it's by the number that it would have had.
- "May keep" is the most that the limits allow, if each fish is the shortest that no slot protects.
  There may be less room for longer fish.

**A saved trip reads back.**
- The text that's made to save a trip reads back, under the same rules, as the same entries, counts
  and cooler.
- A saved trip's entries are accepted exactly when they're lawful. If they aren't, the first one to
  break a rule is blamed.
- Opening a saved trip notices exactly when the entries that the session remembers are no longer its
  beginning. Remembering what the session has saved, and printing the warning, are only tested.

The compiler also checks that the program writes files only through the function that saves the
trip. That doesn't cover what your pager does.

The proofs start after the text is read, and stop before an answer is worded or a file is touched.
They're about calls that finish, so they don't rule out a crash.

A saved trip is also checked against the rules whenever it's read, which is for every line that
uses it.

## What's only tested
Some tests use drawn inputs, which are made up at random.

- **Reading the rules is only tested.** Drawn seasons, in various layouts, have to be read as
  written, and refused if a bad term is put anywhere in them. A drawn size limit has to be in force
  or refused, whichever word begins its line.
- **Reading your lines, acting on them and wording the answers are only tested.** That includes
  which entry a typed number means, the day's number, what's left of each limit, the cooler's list,
  and which of several broken rules is named. A slow model gives the answer to every line of drawn
  trips, in drawn seasons with overlapping groups, size limits, several slots and omitted limits.
- **Line endings are tested with drawn lines,** some with bad bytes. They have to be answered and
  saved under any endings as they are under LF, whether they're piped in at once or in pieces.
- **Saving is tested under faults.** The tests cut the power during a save and just after an answer,
  spoil or remove the file during a session, and run several sessions on one trip at once. They also
  try chains of symbolic links, which lead to a trip or nowhere.
- **The warning is tested with two open sessions.** They take drawn turns, while earlier versions of
  the file are put back. Each has to warn just when it should, and otherwise act as a new session
  does.
- **Names are tested in the rules, your lines and a saved trip.** They have to match despite
  capitals, odd spaces, curly apostrophes and invisible characters.
- **The prompt and the pager are tested on a simulated terminal.** test/pager.sh also runs real
  commands as the pager, which quit early, are missing, fail or are killed. It's skipped without GNU
  `env` and util-linux's `script`. Scrolling in `less` itself has only been tried by hand.

## Working on it
To check a change, run `stet prove --thorough` and then `stet test --thorough --scripts`. NOTES.md
has the rules that must always hold, and the finer ones that this page leaves out.

- src/session.stet answers a line. It reads it with command.stet, gets the trip from trip_file.stet,
  asks ledger.stet to make the change, and has report.stet word the answer.
- A claim about one call stands on that function. src/guarantees.stet has the rules about whole
  trips, law.stet defines the terms that the claims use, and steps.stet has their lemmas.
- src/end_to_end/ has the tests that run the whole program, with a file for each subject.
  src/model.tests is the slow model, and drawn.tests draws its trips and seasons.
