# Reviews

## 2027-01-07, after `insert` was added
**No bug was found.**

### What was tried
- 48,000 drawn lines in 600 drawn seasons, each over two sessions, against a separate model that
  wasn't committed. They had every kind of entry, `insert`, `fix`, `delete`, `cooler` and `ledger`,
  overlapping groups and size limits, lengths at the ends of slots, and species named like commands.
  Every answer agreed. About 4,400 insertions went in, and 850 were refused for a later entry.
- Odd text: the largest lengths, counts and entry numbers, superscript and full-width digits, one
  command inside another, bad UTF-8, mixed line endings, and names with 4,500 accented or cased
  characters. Also the program piped into itself.
- The trip's file cut short at every byte, doubled, with repeated or unknown keys, swapped with the
  rules, reached through links, and replaced or removed during a session. Also a full standard
  output, and eight sessions inserting at once, half of them through a symbolic link.
- A real terminal with `less`: recalling, `fix N`, Ctrl-C, pastes, and 600 lines typed ahead.
- A 3,500-line trip, which took 4 s to enter. An insertion at its start was answered at once.

### For the owner to decide
These aren't bugs, since the spec leaves them open or README.md or NOTES.md allows them. Each was
seen, and could hurt an angler. All but the third and fourth use example-rules.txt.

1. **A forgotten fish and the supper that it became can't be inserted in either order,** if
   possession has been full since. Type `next day`, and keep northern pike of 20, 21 and 22. Then
   `insert 1 northern pike 25 kept` is refused, blaming #4 for the possession limit, and
   `insert 1 ate 1 northern pike` is refused, since none was held. The trip with both is lawful, and
   #4 is true, though README.md says to correct it first. The way round is to fix #4 to `released`,
   insert both, and fix it back. Should several entries be able to go in together? This bears on the
   open question in NOTES.md.
2. **Fish can drop out of the count with no warning, so that "may keep" is too high.**
   - A mistyped trip name shows day 1 and an empty cooler.
   - If an older copy replaces the trip's file during a session, as a sync tool might do, the
     session carries on from it. After `Logged #2: walleye 16 kept`, the next fish was `Logged #2`
     too, and the 16 was gone. A file that's removed does stop the session.
   - A trip with two hard links becomes two trips at the first save. Symbolic links are fine.
3. **Editing the rules during a session can lock the trip.** With one walleye kept, change
   `daily 4` to `daily 1`. The open session still logs a second, and says "may keep 2". The next
   session exits with 2, even for `delete 2`, until the old rules are put back. Should a session
   notice the edit?
4. **"May keep" can count on fish that hardly exist.** Keep a walleye of 16 under
   `species walleye: daily 4, slot 0-14.99` and `size walleye over 15: daily 1`. The answer says
   "may keep 3", though only a fish from 14.991 to 15 could be kept. The size limit's own row does
   say "0 left".
5. **A number can mean another entry after a second session inserts.** With walleye of 15, 16 and 17
   listed in one session, `insert 1 next day` in another makes the first one's `delete 3` take
   the 16. The answer says what was deleted, but nothing asks first.
