# Fair Share

A chore list for one shared house. Each due chore goes to whoever is home and has earned the fewest points per day at home, and everyone can see the figures. An organizer lists the chores and invites the housemates, who mark chores done and enter their days away. A chore either counts from the day that it's done, or keeps to set days of the week, and can then be skipped if it's missed. Someone who forgot to mark a chore can say that they did it yesterday. NOTES.md has the rules in full.

    ADMIN_EMAIL=you@example.com ADMIN_PASSWORD=a-long-password stet run --watch

Open http://127.0.0.1:8081, sign in with those two settings, and set up the house. The server starts without them too, but has no organizer until it's given them. `stet run` prints each invitation's link in the terminal, while a built server needs the mail settings below, or SMTP=log. `stet run` and the tests need Node 22.15 or later.

Moving someone out withdraws the open invitations that they were the last to send. That has two limits. An invitation that has been accepted stays, even if its owner hasn't moved in. So does one that was sent before the app began to save senders, in January 2027, unless it has been sent again since. So after moving out an organizer, look on the House screen for anyone that you don't know.

## What's proved, and what's tested
`stet prove --thorough` proves the five lists below. Each proof is about calls that don't panic, and takes the word of Stet's libraries for what's stored and who is signed in. A *mark* says that someone did a chore, and a *turn* is one time that the chore comes around.

**Set days** (share/set_days.stet, share/chore.stet, src/chores.stet):
- A chore's set days are just its chosen weekdays, in every so many weeks, counted both ways from the Monday of its due date's week.
- If it's skipped when missed, and its saved date has passed, it's due on the first set day from today on. Any other chore is due on its saved date. The chore list has each saved chore with that date, and that's the due date in the lists below.

**Today's board,** as the server returns it from the saved chores, trips, moves and points (src/board.stet, src/facts.stet):
- It has figures for just those who live here, once each, with their own points. The Figures screen is sent the same ones.
- Someone is away exactly when one of their trips, or a gap between moving out and back in, covers today. Their days at home are exactly the days from moving in until today that none of those covers.
- Each chore that's due appears exactly once, however late it is, with the longest overdue first and then the biggest. All the others are listed as coming, soonest first. One that's skipped if missed is never overdue.
- Each goes to someone who lives here and isn't away, and nobody at home has fewer points per day at home. A tie goes to whoever has more days at home, and then to the lowest id. A chore only waits if nobody is home.
- The figures that come with a chore are the ones that it was chosen by. In a house that spreads chores out, they add just the points of the earlier chores that each person took. Otherwise they add nothing.
- Once the house is set up, every housemate gets a board, and any two who ask at the same moment get the same choices and figures.
- The function that puts people in line for the screens loses nobody, orders them by the same rule with those away last, and starts with whoever is chosen.

**Every change that the server can save** (src/state.stet, src/rules.stet), which is also checked as it's made:
- If two housemates mark a chore from the same board, only one gets the points. That a turn pays only once, whatever is marked and taken back around it, is only tested.
- A chore can't be marked for today more than half of its days early. For one on set days, those are the days to its due date from the set day before, or from its latest mark if that's later.
- A chore is next due counting from the day that it's done. One on set days is next due on the first of them after both that day and its due date. Neither applies to a mark for a skipped turn (below).
- A chore on set days is always due on a chosen weekday. Marking it, or taking that back, never changes its set days or moves it into the other weeks.
- You only earn points for yourself. A mark for today earns what the chore is worth, and one for yesterday what it was worth then (below). Your total is the sum of your marks.
- A mark remembers its chore's title and when it was due. Taking back the mark that was entered last restores that date, or the one that it has inherited, even if an organizer has set another since. If that date is no longer a set day, the chore gets the next one.
- Taking back any other mark passes its date on to the mark that was entered next. If that one is for a turn that was skipped on an earlier day, the mark after it, or else the chore, gets a date that's after the skipped turn.
- The exception to both is a skipped turn's mark, if the mark that was entered before it is from a later day. Taking it back passes nothing on, and leaves the chore due when it was. So does taking back any mark, while one that was entered after it stands and isn't for an earlier skipped turn.
- A mark changes in no other way, except that marking a skipped turn can set the date that one of today's marks has inherited to today.
- Only you or an organizer can take back your mark, and only you can change your trips. Either takes living here, and neither can be changed for a day that's more than 14 days before today.
- A trip that's given a day before today is saved as entered late today, and no other becomes late. An edit keeps that date just if the trip still begins before it.
- Once the house is set up, no change sets its date back, not even a new time zone.
- You move yourself in, and are moved out, as of today. A newcomer has no gaps, and moving back in adds just the days in between.
- Only an organizer who lives here can add, remove or edit a chore, move someone out, or change the settings.
- An invitation is only saved under the organizer who makes that change, and nobody is moved out with one still saved under them. That last part is checked on every call. Withdrawing the account behind it is only tested.

**Marks for yesterday** (src/state.stet, src/rules.stet, src/marks.stet):
- A chore can be marked for yesterday just when it has no mark dated yesterday, nor one from today that was made while it was late, and either it's due or late, or its turn yesterday was skipped. The board names just those chores, each with what the mark would earn.
- No change alters what a chore was worth yesterday, unless it was added today. One that was added today, or that has no old points from an edit today, earns what it's worth now.
- No mark, take-back or edit loses a turn that was skipped yesterday. If an edit or a take-back gives the chore a past date, yesterday's turn can become a skipped one.
- A mark for yesterday is dated yesterday, and any other is dated today. The history that the server sends gives each mark that date, and flags just the marks for yesterday as entered late.
- A mark for a skipped turn leaves the chore due when it was, unless an edit has made it late. No mark leaves a chore overdue.

**Who is answered, and who is refused** (src/privacy.stet, src/access.stet, src/marks.stet):
- Someone who doesn't live here is refused the board, the figures, the chores, the trips and the history, in the same words whatever is saved. Of what's saved, `house.me` tells them only the settings and their own name. A new query is only tested until it's listed in src/privacy.stet.
- The two functions that list the accounts and give permission to change them refuse an organizer who doesn't live here. The compiler checks that the library's calls for those are made nowhere else, that only one function sends invitations, and that, apart from the rules, only one function can read a saved trip.
- A housemate's mark is accepted, and earns its points, just when the chore is as they saw it, nobody has marked it first, and the rules above allow a mark for that day. Straight after a mark for today, nobody can mark that chore for today again.

The rest is only tested, by `stet test --thorough --scripts`, which also compares the server with a plain model of the house (src/model.tests). That includes:
- Working out today's date from the house's time zone. The proofs take that date as given, and setting the server's clock back reopens settled days.
- That taking back several marks gives the same due date in any order, and whichever of today's mark and a skipped turn's was entered first. Only each step is proved, and src/turns.tests tries every order on histories that it draws.
- That no turn is paid twice, unless an organizer has made it due again in between.
- That an invitation's link stops working when its last sender is moved out, and that the others still work.
- That, unless it's edited, a chore never holds two marks from one day, even when marks are taken back in between.
- That an edit starts from the date that's shown, and that editing a title, a note or points doesn't move a chore.
- That the search for a set day always ends.
- That the lowest id belongs to whoever was invited first.
- That the other changes which should be allowed are accepted, and save what was asked for, and what each refusal says.
- That trips don't overlap, dates are within reach, and titles and names aren't repeated.
- Which marks are in the history and "Done today", and in what order, and what's in the calendar of trips.
- That a chore's latest mark is found by date, when one for yesterday was entered after today's.
- That visitors are refused, that someone who is moved out loses their role and can't sign in or be given one until they're let back in, and that a refused change gives away no trip or email address.
- Everything on the screens, and what happens with races, lost replies, restarts and pages that are left.

## Finding your way
- share/ has the plain types and the arithmetic. Start with rota.stet, standing.stet, days.stet and chore.stet.
- src/ is the server. state.stet has what's saved, rule_list.stet has the rules for changing it, and access.stet says who may see and do what. facts.stet and privacy.stet are only for the proofs.
- site/ is the page, which starts in site/src/app.stet.

The page uses Stet's look, data tables, dialogs, toasts, menus, tooltips and combobox. The calendar and the bars are drawings and not tables, so they're plain CSS. Today's chores, the trips and the people are lists with nothing to sort by, so they leave out extra/data_table. The screens are links and not widgets/tabs, so that each has an address. A chore's weekdays are checkboxes and not the combobox's MultiSelect, since all seven fit on a phone and need no typing. "I did it yesterday" is a button and not in a menu, where it would be the only item.

## Data from before January 2027
A chore didn't use to save when it was added, or its old points. So on the day of that upgrade, a mark for yesterday goes by the points that the chore had when the new server started. Once it has saved anything new, the older server can't open the data.

## Putting it online
For a hosting service, run `stet release --verify --target x86_64-linux-gnu` and then `stet deploy docker`, which adds a Dockerfile and out/backup. Ship everything in out/, and give it these settings. `stet doc DEPLOY BACKUPS` has the rest.
- HOST=0.0.0.0 serves other machines, and PORT is 8080 by default. HOSTS lists the names that people call it by, separated by commas, such as notes.example.com or a router's nas.lan or nas.fritz.box. The server refuses any other, apart from an address or a local name such as localhost.
- STET_BEHIND_PROXY=https says that a proxy in front of it handles TLS. With no proxy, as on a local network, set it to `none`. Passwords and cookies then travel unencrypted.
- DATA is the folder that it saves in, which has to be on a disk that lasts. After the first start, set DATA_THERE=1, so that it won't start empty if that disk is missing. Back it up with `out/backup --from FOLDER --to NEW_FOLDER`, and never with cp.
- ADMIN_EMAIL and ADMIN_PASSWORD add the first organizer. Use an address that's yours, since its mail can reset the password. If no organizer can sign in, a new address adds another, who has to move in before they can do anything. Organizers can demote each other, and move each other out.
- SMTP is the mail relay's HOST:PORT, and SMTP_LOGIN is user:password@HOST if it needs a login. MAIL_FROM is the sender's address, and SITE_URL is where a mail's links lead.
