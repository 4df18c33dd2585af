# Reviews

## 2027-01-08, of 15a86fe (marks for yesterday)
**Tried** in scenes: marks for today and yesterday in both orders, with edits and take-backs between; refused weekdays at both ends of the range; a page left open past midnight; lost replies, double presses and odd addresses; and Today and the history on a 360-pixel phone. **Tried** on the built server: a visitor, someone who hasn't moved in, forged turns, 12 callers marking at once, two organizers moving each other out, dates at the limits, a kill and restart, a data file cut short (it refuses to start), and 2,000 chores (the board took 57 ms). Only what's below went wrong.

### Bugs, worst first
Each starts on Monday, March 1, 2027, and Ann is the organizer. "Bins" is every Tuesday, and "Plants" every Monday and Tuesday. Both are worth 2, and are skipped if missed.

1. **Two housemates are paid for one turn.**
   - Input: Bins is due March 2, and nobody marks it. On March 3, Ann wants it done after all, so she edits it to "It stays due until it's done", due March 2. It shows "1 day late", and Bo presses "I did it". Cy then opens Today.
   - Right: Bo has the March 2 turn, so Cy isn't offered it, and is refused. NOTES.md says that a chore that an edit has made late is "marked like any late chore", and "pays once". If Bo presses "I did it yesterday" instead, a second mark is refused.
   - Seen: Cy is shown "Skipped yesterday" and "I did it yesterday", and the mark is accepted. Bo and Cy each have 2 points.
2. **Taking back a skipped turn's mark loses the organizer's date, though a later mark is left.**
   - Input: Plants is missed on March 1. On March 2 it's marked for today, and then for yesterday. Ann sets it due March 22. The mark for yesterday is taken back.
   - Right: it's still due March 22. NOTES.md only restores the old date "if the chore has no later mark left", and a skipped turn's mark "counts as earlier than today's, whichever was entered first". With the two marks entered the other way round, it does stay March 22.
   - Seen: it's due March 8, and nobody is told.
3. **The order of two take-backs changes the due date.**
   - Input: Plants is first due March 2, and is marked that day. March 8 is missed. On March 9 it's marked for today, and then for yesterday. Ann edits it to stay due if missed. The marks of March 2 and March 9 are then taken back.
   - Right: it's due March 9, since the March 8 mark stands. NOTES.md says "Taking back several gives the same date in any order."
   - Seen: it's due March 9 if March 9's mark goes first. If March 2's goes first, it's due March 2, a week late and before the mark that's left.
4. **A saved mark is reported as perhaps not saved.**
   - Input: press "Done", see "You earned 2 points", and reload 3 seconds later, while Undo is still offered. This was seen in Chromium too.
   - Right: no warning, since the server had confirmed the mark. There's none once Undo has gone.
   - Seen: "Your last change may not have been saved before you left. Please check." The mark is saved.

### For the owner to decide
README.md or NOTES.md allows each of these, or doesn't rule it out. Each was seen.
- **A chore can be dodged without trace.** Bo is handed a chore, and enters a trip for today, so it goes to Ann. He can then remove the trip, and nothing shows that it was there.
- **A wrong mark can cost someone else their turn.** Bo marks Monday's Plants by mistake, and takes that back after Tuesday's has been marked. Whoever did water them on Monday isn't offered "I did it yesterday".
- **A chore that's every 2 days can pay twice in one sitting.** On the day that it's due, one person marks it for yesterday, and then presses "Did it early". That works even on the day that it's added.
- **Marking can take a second press.** If Today is left open overnight while Plants skips from Monday to Tuesday, the first press is refused as "changed since you opened it", though the page shows Tuesday. And if Bo marks the skipped turn just before Ann marks today's, she's told "Bo has already marked “Plants” done, and got the points", though today's turn is still open.
- **Just after midnight, "yesterday" can be the date that's on the screen,** until the page catches up, within a minute. The mark is accepted with that date.
- **Setting the server's clock back reopens settled marks,** which can then be taken back.
- **A housemate can take a name that looks like another's,** such as "Аnn" with a Cyrillic А.
