# Notes

## What must always hold
1. I'm never over a daily or possession limit, for a species, a group or a size, after any line.
2. A fish inside a protected slot is never logged as kept.
3. A line that's refused changes nothing in my ledger.
4. What I have in possession is what I kept, less what I ate or gave away, and is never below zero.
5. A fish that I may keep is never refused, and I'm never told that I have more room than I do.
6. A line that was accepted is still in my ledger tomorrow.
7. The cooler holds exactly the fish that I kept, less those eaten or given away, and every
   possession count agrees with it.
8. An insertion adds just that one entry. All the others are still there, unchanged and in the same
   order.
9. Deleting the entry that I've just inserted leaves the trip as it was.
10. A session never carries on without an entry that it has seen, unless I removed or changed it
    there, or it warns me.
11. Piped lines get the same answers, and save the same trip, whichever line ending they have.

## Other rules
- A fish at the very end of a slot is inside it: a slot of 20-24 protects fish of 20 and of 24.
  Where the ends are legal, write 20.001-23.999.
- A day ends when the angler says so. The clock isn't used, so a catch can be typed in after
  midnight. A forgotten `next day` can be inserted, and splits the day there.
- An inserted entry counts, and is checked, as if it had been typed at that point of the trip. It
  goes before an entry that's in the ledger, so nothing can be inserted after the last.
- An insertion that would make a later entry break a rule is refused too. The answer names the first
  entry that would break one: the new one by the number that was typed, or a later one by the number
  that it has now.
- One set of rules covers the whole trip. If the rules are edited so that an earlier entry breaks
  them, the trip can't be opened until that entry is corrected under the old rules. A session that's
  already open keeps the rules that it started with, so it can still accept a fish that the edited
  rules forbid.
- Any name that has no file, and isn't a symbolic link, is a new trip. So a mistyped name shows
  day 1 and an empty cooler, with no warning.
- A deletion or an insertion renumbers the later entries. If another session has just made one,
  `fix 3` or `delete 3` hits what's now #3, and says what that was. `insert 3` goes before it.
- A size line is a mistake if its name isn't a species or a group on an earlier line, if its length
  couldn't be a catch's (as 0 can't), if it has a slot, or if an earlier one has its name and
  length. A group that happens to be called `walleye over 28` doesn't clash with it.
- A size limit has a row whenever its species or group has one, whatever the fish's length.
- If an entry breaks several rules, the first in the rules is named: its slot, then its daily limit,
  then possession.
- A size limit counts toward "may keep" only if slots protect every length up to and including that
  size. Lengths go up by 0.001 from 0.001, so the slots 0.001-10 and 10.001-20 leave no gap.
- A whole number right after `ate` or `gave` is always a count, so a species whose name begins with
  one can only be taken out by count.
- Eating a fish or giving it away makes room in possession, but not in the day's bag.
- A released fish counts toward nothing, whatever its length.
- A species that the rules don't name is refused, even if it was released, so that a misspelling
  can't get around a limit.
- A line, in the rules or typed, ends at any of Unicode's line endings, such as a bare CR. A
  piped line is answered as soon as its ending arrives. A piped or pasted line that isn't UTF-8 is
  refused, and the lines around it aren't affected.
- Any run of spaces in a name counts as one space, even the no-break kind. Invisible characters,
  such as a soft hyphen, are ignored, but marks that change the direction of text are refused.
- Names are shown as they're compared, so Weißfisch is shown as weissfisch. Turkish İ and ı aren't
  paired with i and I, so they have to be typed as the rules have them.
- The rules can't name a species that begins with the word `fix`, or ends with `kept` or `released`,
  since a line about it would be misread.
- A species may begin with the word `insert`, and a line that's a catch of it is never an insertion.
  If one is called `insert 3 pike`, then `insert #3 pike 20 kept` inserts a pike.
- A name in the trip's file is read as if it were typed, so its capitals, spaces and curly
  apostrophes don't matter.
- A trip file that's damaged, or that breaks the rules, is left alone.
- If the trip's file is moved or deleted during a session, the session stops at the next line that
  needs it, and doesn't start a new trip.
- A correction or an insertion is refused if the trip would then break a rule at any point, even on
  an earlier day.
- Several sessions may share a trip. Each line applies to the trip as it's saved at that moment.
- A session has seen the trip from the moment that it starts, and again at each line that uses it,
  even one that's refused. `help` and a line that can't be read don't use it, so a warning of
  changed entries waits for the next line that does. It comes before "there's no entry" too.
- If the pager fails, the ledger is printed without it, and the session goes on.
