# Fair Share

Fair Share is a chore list for one shared house, so that the cleaning gets done without a weekly argument. An organizer lists the chores, each with its effort points and how often it comes around. Housemates mark chores done, and enter the days that they'll be away. Each due chore goes to whoever is home and has earned the fewest points per day at home, and everyone can see the figures behind that choice. NOTES.md has the rules in full.

## Trying it
You need Stet, and Node 22.15 or later. Start the server from this folder:

    ADMIN_EMAIL=ann@example.com ADMIN_PASSWORD=a-long-password stet run

Those two settings make Ann the first organizer. The server is up once it prints `ready 8080`, and it saves everything in the folder data/.

1. Open http://127.0.0.1:8080, and sign in as ann@example.com with the password `a-long-password`.
2. Type "Ann" as your name and "Elm Street" as the house's, and press **Set up the house**.
3. Go to **House**, type "Bo" and bo@example.com under "Invite a housemate", and press **Send invitation**. No mail is sent while you're trying it out. The terminal prints the link instead, on a line that has `/reset#` in it.
4. Open that link in a private window, so that Ann stays signed in. Choose a password for Bo, sign in with it, and press **Move in today**.
5. As Ann, go to **Chores** and press **Add a chore**. Pick the idea **Clean the bathroom**, and press **Add chore**.
6. Go to **Today**. The bathroom is Ann's, since nobody has any points and she was here first. Press **Done**, and the page says "You earned 6 points for “Clean the bathroom”." The next chore that's due will go to Bo.

To let your housemates in from their own phones, see "Putting it online" below.

## What's proved
`stet prove --thorough` proves these promises about what the server saves and sends. A *mark* says that someone did a chore, and a *turn* is one time that a chore comes around.

- **The choice is fair.** A due chore goes to whoever is home and has the fewest points per day at home, and only waits if nobody is home. In a house that spreads chores out, those that were just handed out count too.
- **Being away doesn't count against you.** Nobody is handed a chore while they're away. Your days at home are just the days since you moved in, less your trips and any time that you were moved out.
- **A neglected chore appears once,** however late it is. One that's skipped if missed is never overdue.
- **Everyone sees the same thing.** Housemates who ask at the same moment get the same choices, with the figures that those were made from.
- **If two of you mark a chore at once, only one gets the points.** That's when you both saw the same turn open. The first mark is accepted, so long as the chore hasn't changed and may be done that day.
- **Your points are the sum of your marks.** You only earn them for yourself, and get just what the chore is worth. An edit today doesn't change what a mark for yesterday earns, unless the chore was only added today.
- **Your record is yours.** Only you can change your trips, and only you or an organizer can take back your mark. Nobody can do either for a day that's more than 14 days ago.
- **Late entries are flagged.** That goes for a mark for yesterday, and for a trip that's given days that have passed.
- **Chores keep to their schedule.** A chore is next due its number of days after it's done, or on its next set day, unless the mark was for a skipped turn. It can't be marked for today more than half of its days early. One on set days is always due on one of them.
- **Yesterday can be marked just when it's still open.** The chore has to be due, late or skipped yesterday. It can't have a mark dated yesterday, or one that was made today while it was late.
- **Taking back a mark leaves the due date alone while a later mark stands.** Taking back the latest gives the chore the old date that the mark holds, or the first set day from then on.
- **Outsiders are refused** the chores, the figures, the trips and the history, in the same words whatever is saved. Only an organizer who lives here can change the chores or the settings, or move someone out.

The proofs are about calls that don't panic. They take today's date as given, and take the word of Stet's libraries for what's stored and who is signed in. One more rule is checked on every call: nobody is moved out with an invitation still saved under their name.

## What's only tested
`stet test --thorough --scripts` tests the rest, partly by comparing the server with a plain model of the house on drawn histories. That includes the following.

- Everything on the screens is only tested, as is what happens after a lost reply, a restart or a page that's left.
- So is working out today's date from the house's time zone.
- So are the rules that span several marks. Take-backs give the same due date in any order, no turn is paid twice unless an organizer makes it due again, and an unedited chore never holds two marks from one day. Finding a chore's latest mark by its date, which limits how early it can be done, is tested too.
- The tests show that visitors are refused, that only organizers see email addresses, and that moving someone out ends their role, their sign-in and the links that they sent.
- They show that other changes are accepted when they should be, and save what was asked for. They also cover what each refusal says, which marks the history lists, and that the last step of a tie goes to whoever was invited first.

Backing up with out/backup hasn't been tried at all.

## Known limits
Some things rest on trust between housemates.
- A trip that's removed or shortened leaves no trace, even if it had begun. So someone can dodge a chore by entering a trip for today, and removing it afterwards.
- A chore that's every 2 days can pay twice in one sitting, if it's marked for yesterday and then done early. Making a chore less frequent can also let it be done early again at once.

Some slips can't be undone.
- If an organizer picks a time zone where it's already tomorrow, the house's date moves on, and changing straight back doesn't undo that. Chores may be skipped as a result.
- If the wrong person is moved out and isn't back by the next day, the days in between count as days away, and nobody can edit them.
- A wrong mark can cost someone else a skipped turn. If Monday's mark is only taken back once Tuesday's has been made, whoever really did it on Monday isn't offered "I did it yesterday".
- Setting the server's clock back reopens days that were settled.

The screens have some rough edges.
- A press that's made while you're offline is lost, with no warning afterwards, if the page is closed before the connection is back. At most, there's a warning if it's closed in the 30 seconds for which it keeps trying.
- Marking can take a second press. That happens if Today was left open while a chore skipped to its next day. It also happens if someone marks the skipped turn just before you mark today's, when you're wrongly told that they got the points.
- For up to a minute after midnight, an open page still shows the old date, and "I did it yesterday" then means that date.
- On a narrow phone, a trip that was entered late has its dates cut short, as in "Mar 10 to …".
- Searching the history for a day can give the whole month. "Mar 7" does, though "Mar 12" doesn't.
- An invitation that has expired still reads "Invited". To send a new one, fill in the form again.

The rest concern whoever runs the server.
- SMTP=log, which prints mail in place of sending it, can't invite anyone once other machines can reach the server. A house on a network therefore needs a mail relay.
- Moving someone out doesn't withdraw an invitation that has been accepted, even if its owner hasn't moved in. Nor does it withdraw one that was last sent before January 2027, when the app began to save senders. So after moving out an organizer, look on the House screen for anyone that you don't know.
- Chores only began to save their old points in January 2027. On the day that older data is upgraded, a mark for yesterday goes by the points that the chore had when the new server started. Once that has saved anything, the older server can't open the data.

## Putting it online
For a hosting service, run `stet release --verify --target x86_64-linux-gnu` and then `stet deploy docker`, which adds a Dockerfile and out/backup. Ship everything in out/, and give it these settings. `stet doc DEPLOY BACKUPS` has the rest.
- HOST=0.0.0.0 serves other machines, and PORT is 8080 by default. HOSTS lists the names that people call it by, separated by commas, such as notes.example.com or a router's nas.lan or nas.fritz.box. The server refuses any other, apart from an address or a local name such as localhost.
- STET_BEHIND_PROXY=https says that a proxy in front of it handles TLS. With no proxy, as on a local network, set it to `none`. Passwords and cookies then travel unencrypted.
- DATA is the folder that it saves in, which has to be on a disk that lasts. After the first start, set DATA_THERE=1, so that it won't start empty if that disk is missing. Back it up with `out/backup --from FOLDER --to NEW_FOLDER`, and never with cp.
- ADMIN_EMAIL and ADMIN_PASSWORD add the first organizer. Use an address that's yours, since its mail can reset the password. If no organizer can sign in, a new address adds another, who has to move in before they can do anything. Organizers can demote each other, and move each other out.
- SMTP is the mail relay's HOST:PORT, and SMTP_LOGIN is user:password@HOST if it needs a login. MAIL_FROM is the sender's address, and SITE_URL is where a mail's links lead.

## Finding your way
AGENTS.md says how to work on the code. `stet run --watch` rebuilds it as you edit, and serves the page at http://127.0.0.1:8081.
- share/ has the plain types and the arithmetic. Start with rota.stet, standing.stet, days.stet and chore.stet.
- src/ is the server. state.stet has what's saved, rule_list.stet names the rules for changing it, and access.stet says who may see and do what.
- A mark is made in src/marks.stet, and yesterday.stet says whether it can be for yesterday. mark_order.stet explains taking one back, with an example.
- Each proved promise is a `claim` in the same file as its code, or a rule in src/rule_list.stet. facts.stet and privacy.stet are only for the proofs.
- site/ is the page, which starts in site/src/app.stet.

The page uses Stet's look, data tables, dialogs, toasts, menus, tooltips and combobox. The calendar and the bars are drawings and not tables, so they're plain CSS. Today's chores, the trips and the people are lists with nothing to sort by, so they leave out extra/data_table. The screens are links and not widgets/tabs, so that each has an address. A chore's weekdays are checkboxes and not the combobox's MultiSelect, since all seven fit on a phone and need no typing. "I did it yesterday" is a button and not in a menu, where it would be the only item.
