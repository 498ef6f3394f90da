# Reviews

## 2027-01-07, a second look
**One small bug was found.** It needs piped lines that end in a bare CR, and harms no saved entry.

### The bug
**Piped lines that end in a bare CR aren't always taken one at a time.** With a new trip:

    printf 'walleye 15 kept\rwalleye 17\275 kept\rwalleye 16 kept\r' |
      tmp/main example-rules.txt trip.json

The byte `\275` is ½ in Latin-1, and isn't UTF-8.
- **The right answer** is to log the 15, refuse the second line, and log the 16. NOTES.md says that
  a line ends at a bare CR, and that a fish that may be kept is never refused. The program does just
  that if the same lines end in LF.
- **The program** printed only `Refused: that line isn't UTF-8 text.`, exited with 1, and saved
  nothing. So two lawful fish were dropped, and the answer spoke of one line.
- **Also,** `walleye 15 kept` and a CR, sent down a pipe that stayed open, was neither answered nor
  saved in 3 s. It was logged when the pipe closed.

### What else was tried
- Ending a session: 450 sessions, three to a trip, killed by a signal while logging. All 20,021
  fish that were answered were in the file under their numbers, and every trip opened again. A
  hang-up or SIGTERM with `delete 1` half typed changed nothing.
- The terminal: Ctrl-Z and `fg` at the prompt and in `less`, Ctrl-C and Ctrl-\ in `less`, searching
  the history, pasted spreadsheet rows, sizes from 0 by 0 up, TERM dumb or unset, and redirected or
  closed streams. `more` hangs after Ctrl-Z and `fg`, but it does so under `git log` too.
- The trip's path: a folder, a missing folder, chains and loops of links, a 255-byte name and one
  that isn't UTF-8. Also a save over a file size limit, kept permissions, and values edited by hand.
- The rules: cut short at every byte, doubled, in UTF-16, with a byte-order mark, and from a pipe.
- 4,000 drawn names that mix combining, cased and invisible characters. Each could be typed composed
  or decomposed, and typing the ledger's lines again gave the same file.
- 1,000 species, all in one group, with 1,005 size limits and a year's trip. A line took 0.2 s at
  most. The 14 given cases also pass on the built program.

### For the owner to decide
These aren't bugs, since the spec leaves them open or README.md or NOTES.md allows them. Each was
seen, and could hurt an angler.

1. **A slip in the rules can turn a limit off with no warning.**
   - `species walleye over 28: daily 1`, written for `size …`, makes a new species. A 29 and a 30
     are both logged, while `status` shows a row `walleye over 28` that stays at "today 0 of 1".
     `species walleye, sauger: daily 1`, meant as a group, limits neither fish.
   - If the walleye's line is cut off before its slot, `walleye 22 kept` is logged. Neither `status`
     nor `ledger` shows slots, so nothing looks amiss. Should a session list them when it starts?
2. **A symbolic link whose target is away opens as a new trip.** With the trip on a drive that isn't
   plugged in, `status` shows day 1 and "may keep 4". If the target's folder is there, the next fish
   is `Logged #1`. This adds to the second case in the review below.
3. **A name with a curly apostrophe can't be typed with a straight one.** Under
   `species omble d’Amérique: daily 4`, as pasted from a web page, `omble d'Amérique 12 kept` is
   refused, since "the rules have no species 'omble d'amérique'". The two look almost the same.
4. **The prompt drops a typed byte that isn't UTF-8,** where a paste or a pipe refuses the line. If
   the terminal sends Latin-1, `walleye 19½ kept` shows and is logged as `walleye 19 kept`, though
   19.5 is in the slot of example-rules.txt.

## 2027-01-07, after `insert` was added
**No bug was found.**

### What was tried
- 48,000 drawn lines in 600 drawn seasons, each over two sessions, against a separate model that
  wasn't committed. They had every kind of entry, `insert`, `fix`, `delete`, `cooler` and `ledger`,
  overlapping groups and size limits, lengths at the ends of slots, and species named like commands.
  Every answer agreed. About 4,400 insertions went in, and 850 were refused for a later entry.
- Odd text: the largest lengths, counts and entry numbers, superscript and full-width digits, one
  command inside another, bad UTF-8, mixed line endings, and names with 4,500 accented or cased
  characters. Also the program piped into itself.
- The trip's file cut short at every byte, doubled, with repeated or unknown keys, swapped with the
  rules, reached through links, and replaced or removed during a session. Also a full standard
  output, and eight sessions inserting at once, half of them through a symbolic link.
- A real terminal with `less`: recalling, `fix N`, Ctrl-C, pastes, and 600 lines typed ahead.
- A 3,500-line trip, which took 4 s to enter. An insertion at its start was answered at once.

### For the owner to decide
These aren't bugs, since the spec leaves them open or README.md or NOTES.md allows them. Each was
seen, and could hurt an angler. All but the third and fourth use example-rules.txt.

1. **A forgotten fish and the supper that it became can't be inserted in either order,** if
   possession has been full since. Type `next day`, and keep northern pike of 20, 21 and 22. Then
   `insert 1 northern pike 25 kept` is refused, blaming #4 for the possession limit, and
   `insert 1 ate 1 northern pike` is refused, since none was held. The trip with both is lawful, and
   #4 is true, though README.md says to correct it first. The way round is to fix #4 to `released`,
   insert both, and fix it back. Should several entries be able to go in together? This bears on the
   open question in NOTES.md.
2. **Fish can drop out of the count with no warning, so that "may keep" is too high.**
   - A mistyped trip name shows day 1 and an empty cooler.
   - If an older copy replaces the trip's file during a session, as a sync tool might do, the
     session carries on from it. After `Logged #2: walleye 16 kept`, the next fish was `Logged #2`
     too, and the 16 was gone. A file that's removed does stop the session.
   - A trip with two hard links becomes two trips at the first save. Symbolic links are fine.
3. **Editing the rules during a session can lock the trip.** With one walleye kept, change
   `daily 4` to `daily 1`. The open session still logs a second, and says "may keep 2". The next
   session exits with 2, even for `delete 2`, until the old rules are put back. Should a session
   notice the edit?
4. **"May keep" can count on fish that hardly exist.** Keep a walleye of 16 under
   `species walleye: daily 4, slot 0-14.99` and `size walleye over 15: daily 1`. The answer says
   "may keep 3", though only a fish from 14.991 to 15 could be kept. The size limit's own row does
   say "0 left".
5. **A number can mean another entry after a second session inserts.** With walleye of 15, 16 and 17
   listed in one session, `insert 1 next day` in another makes the first one's `delete 3` take
   the 16. The answer says what was deleted, but nothing asks first.
