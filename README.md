# Fair Share

A chore list for one shared house. Each due chore goes to whoever is home and has earned the fewest points per day at home, and everyone can see the figures. An organizer lists the chores and invites the housemates, who mark chores done and enter their days away. NOTES.md has the rules in full.

    ADMIN_EMAIL=you@example.com ADMIN_PASSWORD=a-long-password stet run --watch

Open http://127.0.0.1:8081, sign in with those two settings, and set up the house. The server starts without them too, but has no organizer until it's given them. `stet run` prints each invitation's link in the terminal, while a built server needs the mail settings below, or SMTP=log. `stet run` and the tests need Node 22.15 or later.

## What's proved, and what's tested
`stet prove --thorough` proves these of the functions that hand out chores:
- Each chore that's due appears exactly once, however late it is.
- It goes to someone who isn't away, and nobody at home has fewer points per day at home. In a house that spreads chores out, those points include the ones just handed. It goes to nobody only if everyone is away. The figures that come with it are the ones that it was chosen by.
- Someone is away exactly when one of their trips covers today, and their days at home are exactly the days of their stay that no trip covers.

It proves these of every change that the server can save:
- Each time that a chore comes around, it holds at most one mark, so only one housemate has its points.
- You only earn points for yourself, and just what the chore is worth. Your total is the sum of your marks.
- Only you or an organizer can take back your mark, and only you can change your trips. Neither can be changed for a day that's settled.
- Only an organizer can add or remove a chore, change its points or how often it's due, move someone out, or change the settings.

The rest is only tested, by `stet test --thorough --scripts`. That includes:
- Gathering each housemate's points and trips for those functions, and working out today's date, the next due date and which days are settled.
- How ties are settled, and how handed chores are added to the points in a house that spreads them out.
- That a change which should be allowed is accepted, and what each refusal says.
- Who may see what. The compiler does check that, apart from the rules, only one function can read a saved trip.
- Everything on the screens, and what happens with races, lost replies and restarts.

## Finding your way
- share/ has the plain types and the arithmetic. Start with rota.stet, standing.stet and days.stet.
- src/ is the server. state.stet has what's saved and the rules for changing it, and access.stet says who may see and do what.
- site/ is the page, which starts in site/src/app.stet.

The page uses Stet's look, data tables, dialogs, toasts, menus, tooltips and combobox. The calendar and the bars are drawings and not tables, so they're plain CSS. Today's chores, the trips and the people are lists with nothing to sort by, so they leave out extra/data_table. The screens are links and not widgets/tabs, so that each has an address.

## Putting it online
For a hosting service, run `stet release --verify --target x86_64-linux-gnu` and then `stet deploy docker`, which adds a Dockerfile and out/backup. Ship everything in out/, and give it these settings. `stet doc DEPLOY BACKUPS` has the rest.
- HOST=0.0.0.0 serves other machines, and PORT is 8080 by default. HOSTS lists the names that people call it by, separated by commas, such as notes.example.com or a router's nas.lan or nas.fritz.box. The server refuses any other, apart from an address or a local name such as localhost.
- STET_BEHIND_PROXY=https says that a proxy in front of it handles TLS. With no proxy, as on a local network, set it to `none`. Passwords and cookies then travel unencrypted.
- DATA is the folder that it saves in, which has to be on a disk that lasts. After the first start, set DATA_THERE=1, so that it won't start empty if that disk is missing. Back it up with `out/backup --from FOLDER --to NEW_FOLDER`, and never with cp.
- ADMIN_EMAIL and ADMIN_PASSWORD add the first organizer. Use an address that's yours, since its mail can reset the password. If no organizer can sign in, a new address adds another, who has to move in before they can do anything. Organizers can demote each other, and move each other out.
- SMTP is the mail relay's HOST:PORT, and SMTP_LOGIN is user:password@HOST if it needs a login. MAIL_FROM is the sender's address, and SITE_URL is where a mail's links lead.
