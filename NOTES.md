# Notes

## What must always hold
1. I'm never over a daily or possession limit, for a species, a group or a size, after any line.
2. A fish inside a protected slot is never logged as kept.
3. A line that's refused changes nothing in my ledger.
4. The cooler holds exactly the fish that I kept, less those eaten or given away. Every possession
   count agrees with it, and is never below zero.
5. A fish that I may keep is never refused, and I'm never told that I have more room than I do.
6. A line that was accepted is still in my ledger tomorrow.
7. An insertion adds just that one entry, and all the others are still there, unchanged and in the
   same order. Deleting it straight away leaves the trip as it was.
8. A session never carries on without an entry that it has seen, unless I removed or changed it
   there, or it warns me.
9. Piped lines get the same answers, and save the same trip, whichever line ending they have.

## Other rules
### Entries and answers
- A day ends when the angler says so. The clock isn't used, so a catch can be typed in after
  midnight.
- A released fish counts toward nothing, whatever its length.
- A species that the rules don't name is refused, even if it was released, so that a misspelling
  can't get around a limit.
- If an entry breaks several rules, the first in the rules is named: its slot, then its daily limit,
  then possession.
- An insertion goes before an entry that's in the ledger, so nothing can be inserted after the last.
- A size limit has a row whenever its species or group has one, whatever the fish's length.
- For "may keep", lengths go up by 0.001 from 0.001, so the slots 0.001-10 and 10.001-20 leave no
  gap.
- If the pager fails, the ledger is printed without it, and the session goes on.

### Lines and names
- A line, in the rules or typed, ends at any of Unicode's line endings, such as a bare CR. A piped
  line is answered as soon as its ending arrives.
- A piped or pasted line that isn't UTF-8 is refused, and the lines around it aren't affected.
- In a name, whether it's in the rules, typed or saved, capitals don't matter, and any run of spaces
  counts as one space, even the no-break kind. Invisible characters, such as a soft hyphen, are
  ignored, but marks that change the direction of text are refused.
- Names are shown as they're compared, so Weißfisch is shown as weissfisch. Turkish İ and ı aren't
  paired with i and I, so they have to be typed as the rules have them.
- The rules can't name a species that begins with the word `fix`, or ends with `kept` or `released`,
  since a line about it would be misread.
- A species may begin with the word `insert`, and a line that's a catch of it is never an insertion.
  If one is called `insert 3 pike`, then `insert #3 pike 20 kept` inserts a pike.
- A whole number right after `ate` or `gave` is always a count, so a species whose name begins with
  one can only be taken out by count.
- A size line is a mistake if its length couldn't be a catch's (as 0 can't), if it has a slot, or if
  an earlier size line has its name and length. A group of the same name doesn't clash with it.

### The trip's file
- Any name that has no file, and isn't a symbolic link, is a new trip. So a mistyped name shows
  day 1 and an empty cooler, with no warning.
- A trip's file that's damaged, or that breaks the rules, is left alone.
- If the trip's file is moved or deleted during a session, the session stops at the next line that
  needs it, and doesn't start a new trip.
- Each line applies to the trip as it's saved at that moment. So if another session has just
  renumbered the entries, `fix 3` or `delete 3` hits what's now #3, and says what that was.
  `insert 3` goes before it.
- A session has seen the trip from the moment that it starts, and again at each line that uses it,
  even one that's refused. `help` and a line that can't be read don't use it, so a warning of
  changed entries waits for the next line that does. It comes before "there's no entry" too.
