# Reviews

## 2027-01-08, of 15a86fe (marks for yesterday)
**Tried** in scenes: marks for today and yesterday in both orders, with edits and take-backs between; refused weekdays at both ends of the range; a page left open past midnight; lost replies, double presses and odd addresses; and Today and the history on a 360-pixel phone. **Tried** on the built server: a visitor, someone who hasn't moved in, forged turns, 12 callers marking at once, two organizers moving each other out, dates at the limits, a kill and restart, a data file cut short (it refuses to start), and 2,000 chores (the board took 57 ms). Only what's below went wrong.

### Bugs, worst first
Each starts on Monday, March 1, 2027, and Ann is the organizer. "Bins" is every Tuesday, and "Plants" every Monday and Tuesday. Both are worth 2, and are skipped if missed.

1. **Two housemates are paid for one turn.**
   - Input: Bins is due March 2, and nobody marks it. On March 3, Ann wants it done after all, so she edits it to "It stays due until it's done", due March 2. It shows "1 day late", and Bo presses "I did it". Cy then opens Today.
   - Right: Bo has the March 2 turn, so Cy isn't offered it, and is refused. NOTES.md says that a chore that an edit has made late is "marked like any late chore", and "pays once". If Bo presses "I did it yesterday" instead, a second mark is refused.
   - Seen: Cy is shown "Skipped yesterday" and "I did it yesterday", and the mark is accepted. Bo and Cy each have 2 points.
2. **Taking back a skipped turn's mark loses the organizer's date, though a later mark is left.**
   - Input: Plants is missed on March 1. On March 2 it's marked for today, and then for yesterday. Ann sets it due March 22. The mark for yesterday is taken back.
   - Right: it's still due March 22. NOTES.md only restores the old date "if the chore has no later mark left", and a skipped turn's mark "counts as earlier than today's, whichever was entered first". With the two marks entered the other way round, it does stay March 22.
   - Seen: it's due March 8, and nobody is told.
3. **The order of two take-backs changes the due date.**
   - Input: Plants is first due March 2, and is marked that day. March 8 is missed. On March 9 it's marked for today, and then for yesterday. Ann edits it to stay due if missed. The marks of March 2 and March 9 are then taken back.
   - Right: it's due March 9, since the March 8 mark stands. NOTES.md says "Taking back several gives the same date in any order."
   - Seen: it's due March 9 if March 9's mark goes first. If March 2's goes first, it's due March 2, a week late and before the mark that's left.
4. **A saved mark is reported as perhaps not saved.**
   - Input: press "Done", see "You earned 2 points", and reload 3 seconds later, while Undo is still offered. This was seen in Chromium too.
   - Right: no warning, since the server had confirmed the mark. There's none once Undo has gone.
   - Seen: "Your last change may not have been saved before you left. Please check." The mark is saved.

### For the owner to decide
README.md or NOTES.md allows each of these, or doesn't rule it out. Each was seen.
- **A chore can be dodged without trace.** Bo is handed a chore, and enters a trip for today, so it goes to Ann. He can then remove the trip, and nothing shows that it was there.
- **A wrong mark can cost someone else their turn.** Bo marks Monday's Plants by mistake, and takes that back after Tuesday's has been marked. Whoever did water them on Monday isn't offered "I did it yesterday".
- **A chore that's every 2 days can pay twice in one sitting.** On the day that it's due, one person marks it for yesterday, and then presses "Did it early". That works even on the day that it's added.
- **Marking can take a second press.** If Today is left open overnight while Plants skips from Monday to Tuesday, the first press is refused as "changed since you opened it", though the page shows Tuesday. And if Bo marks the skipped turn just before Ann marks today's, she's told "Bo has already marked “Plants” done, and got the points", though today's turn is still open.
- **Just after midnight, "yesterday" can be the date that's on the screen,** until the page catches up, within a minute. The mark is accepted with that date.
- **Setting the server's clock back reopens settled marks,** which can then be taken back.
- **A housemate can take a name that looks like another's,** such as "Аnn" with a Cyrillic А.

## 2027-01-08, of 739aa1d (accounts, trips and the other screens)
This looked where the review above didn't. The code hasn't changed since then, so its four bugs are still open.

**Tried** in scenes: invitations that are repeated, expire, have odd addresses, or wait 30 hours for the mail relay; one trip edited in two tabs, and a chore edited while it's marked; moving out and back in with a page open; a page that's offline at midnight or outlives a restart; browsers in far time zones; and the history's pages, months and search. **Tried** on the built server: odd names, each form of SITE_URL, restarts with other ADMIN_EMAILs, two organizers demoting each other at once, and 41 housemates with 300 due chores and 3,730 trips (Today opened in 0.7 s). **Tried** in Chromium: an invitation from its link to moving in, over plain HTTP as nas.lan; Back after signing out; double clicks and taps; a press just as someone else's mark moves the list; all 598 time zone names; and Away, Chores, Figures, House and "Why?" on a phone, with long names. **Not tried:** out/backup, since `stet deploy docker` needs a tool that wasn't installed.

I saw no lost data, wrong points or wrong choice of housemate. Both bugs are minor, and are in what a screen shows.

### Bugs, worst first
5. **On a phone, a trip that was entered late loses its dates.**
   - Input: on March 20, 2027, Bo enters a trip for March 10 to 14, and opens Away on a screen that's 360 pixels wide.
   - Right: "Mar 10 to Mar 14 · 5 days". NOTES.md says that a housemate sees "everyone's days away", and this line is the only place where the screen shows them in words.
   - Seen: "Mar 10 to …", beside the whole of "Entered late, Mar 20". At 390 pixels, a late trip from last year reads "Dec 27, 2026 to …".
6. **Searching the history for a day can give the whole month.**
   - Input: Dishes is worth 2, and is marked every day from March 1 to 20, 2027. On Figures, search for "Mar 7", which is how the Day column begins that date.
   - Right: the mark of March 7, and perhaps March 17's. "Mar 12" does give "1 chore, worth 2 points".
   - Seen: every mark, and "20 chores, worth 40 points". "Mar 2", "Mar 3" and "Mar 20" do the same.

### For the owner to decide
README.md or NOTES.md allows each of these, or doesn't rule it out. Each was seen.
- **An organizer who is moved out can come back through their own invitation.** Bo invites a second address, and Ann moves him out. Three days later its link still works, and the new account moves in and sees when Ann will be away. Ann can withdraw it first, but isn't told who sent it.
- **Making a chore less frequent lets it pay again at once.** Bo does a weekly chore for 6 points, and Ann changes it to every 14 days. It stays due in 7, so he's offered "Did it early" that same day, and has 12.
- **Shortening a trip leaves no trace either.** Bo is away from March 2 to 15, so he can't be handed anything. On March 16 he cuts that to one day. He gets 13 days at home back, and the trip has no badge.
- **A slip in the time zone can't be undone.** On Monday at 11:00 UTC, Ann picks Pacific/Kiritimati and changes straight back. It's Tuesday in the house from then, and Monday's bins have been skipped.
- **Moving out the wrong person can't be undone after the next day.** Bo is moved out on March 3 and is back on March 6. March 4 and 5 count as days away, though he was home, and nobody can edit them.
- **An invitation that has expired still reads "Invited",** and its menu only offers to withdraw it. Filling in the form again does send a new one.
- **SMTP=log stops working once other machines can reach the server,** as with README.md's settings for a local network. Every invitation is then refused with "This site can't send email yet", so a house with no mail relay can't add anyone. README.md offers SMTP=log for a built server without saying so.
