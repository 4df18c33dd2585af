# Notes

## Rules that must always hold
Who may see and do what:
- A **visitor** can sign in or reset a password, and sees nothing of the house. Nobody gets an account without an invitation.
- Someone who is **invited** sees only the house's name and settings until they move in, even if they've been made an organizer.
- A **housemate** sees the chores, everyone's days away, what everyone has done, and the figures. They mark chores done, take back their own marks, and enter their own days away.
- An **organizer** is a housemate who also lists the chores, changes the house's settings, invites people, moves them out, makes other organizers, and can take back anyone's mark. Only organizers see email addresses.
- Someone who has **moved out** sees and does nothing.
- No invitation can be accepted after its sender has been moved out, apart from the old ones that README.md describes.

Handing out chores:
- A due chore goes to whoever is at home and has earned the fewest points per day at home.
- Nobody is handed a chore while they're away.
- Days away never count as days at home.
- A neglected chore appears only once, however late it is.
- A chore on set days is only ever due on one of them, whatever is marked, missed, taken back or edited.
- A chore that's skipped if missed is never overdue, whatever is marked or taken back, and skipping changes nobody's points.
- Taking back several marks gives the same due date in any order.
- Everyone sees the same choices, and the figures behind them.

Points:
- If two housemates mark the same chore done at once, only one gets the points.
- Unless an organizer edits it, no chore holds two marks made on the same day. A mark for yesterday counts as made yesterday.
- Everyone who lives here can tell which marks were entered a day late, and no other mark is shown that way.
- You only earn points for yourself, and you get just what the chore was worth when you did it. Nobody else is paid for that turn, unless an organizer then makes it due again.
- Your points are the sum of the chores that you've done.
- Only an organizer can add or remove a chore, or change what it's worth, how often it comes around, its set days or whether it's skipped.
- Nobody can change your days away but you.
- Apart from your trips, your only days away are those between moving out and moving back in.
- No change to the house sets its date back.
- Days away and chores done are settled after 14 days, and nobody can change them then.

## Other rules that you'd notice
The house and its people:
- A server holds one house. A day begins at midnight in the house's time zone, wherever you are. If an organizer picks a zone where the date is earlier, the house keeps its date until that zone catches up.
- The first organizer sets up the house, which moves them in, before they can invite anyone. Organizers live here, and are handed chores like anyone else.
- An invitation is approval enough, so whoever has one moves themselves in. If the name that they pick is refused, they learn that it's been used.
- No two chores can have the same title, and no two housemates, past or present, the same name. Capitals, extra spaces and invisible characters don't make one different. That only guards against slips, so a name can be made to look blank, or like another's, on purpose.
- Moving someone out ends their role as an organizer, and they can't be given a role while they're out. If they're let back in, they keep their points.
- Moving someone out also withdraws each unaccepted invitation that they were the last to send, and letting them back in doesn't restore it. The confirmation names those people first. If another has been invited since it opened, nothing is done, and the organizer is told to try again.
- A page only warns that a change may not have been saved if you left before the server had confirmed one. An offer of Undo doesn't count, and nor does a question that you hadn't answered.

Days at home, and who is next:
- Points and days at home count from moving in, and never fade, so a newcomer starts at zero. The day that you move in counts as a day at home, and so does today.
- Both ends of a trip count as days away, and your trips can't overlap. A date that you enter, for a trip or a chore, can be from 14 days ago to two years ahead.
- A trip is shown as entered late, with the date, when it's given a day that has already passed. That stays for as long as the trip begins before that date.
- Points per day are compared exactly, and not as they're rounded on the screen. A tie goes to whoever has spent more days at home, and then to whoever was invited first.
- Chores are handed out longest overdue first, and then biggest first. If everyone is away, they wait.
- With "Spread them out", each due chore counts toward its taker's points while the next is handed out. With "Go by points earned", they all go to one person, and are handed out again after each that's done. Setting up a house starts with "Spread them out" chosen.
- Being handed a chore doesn't reserve it. Whoever marks it done gets all its points, and no more for its being late. That holds even on a day that they're away, which stays a day away.

When a chore comes around:
- A chore either counts from the day that it's done, which is the default, or keeps to set days. An organizer can switch it either way. Switching back offers the number of days that it had, or 7 if it never had one.
- Changing or removing a chore leaves the points that it has already earned. Editing only its title, note or points never moves it.
- Set days are one or more weekdays, every 1 to 4 weeks. Weeks run Monday to Sunday, and are counted, forward and back, from the week of the chore's due date.
- A due date that isn't a chosen weekday is refused. The refusal names the next date that is one and can be entered, in whichever week, since the weeks would be counted from that date. If that would be over two years ahead, it says so instead.
- Once a chore on set days is done, it's next due on the first of them after both today and the date that it was due. It pays once, however many were missed.
- If it's missed, it stays due and shows how late it is, unless the organizer has chosen to skip it. Then, whenever its due date is past, even one that was just entered, it's due on the first set day from today on. Every screen shows that date, and any edit starts from it.
- A chore can be done early by up to half of its days, rounded down, so a weekly one by 3 days and a daily one not at all. On set days, those are the days to its due date from the later of two days: the set day before that date, and the day of its latest mark that stands, even one from before it had set days.
- The chore list gives set days in words, with "Every day" for all seven of every week, and sorts "How often" by the average days between turns. It says which chores are skipped if missed, and so does the Today screen for those that are due. The form shows the first three set days from the due date on.

"I did it yesterday":
- It's offered on the Today screen for a chore that's due or late, or whose turn yesterday was missed and skipped. Such a skipped chore is listed however many others are coming up. It's open to someone who was away yesterday or hadn't moved in, and the limit on being early doesn't stop it. Nobody can go back further than yesterday, by the house's date.
- It isn't offered, and is refused with the reason, while the chore has a mark dated yesterday, or one that was made today while it was late, which covers yesterday too. Both hold even once an organizer has made the chore due again, so that turn can only be marked for today.
- The mark counts as made yesterday. The next due date and the 14 days for taking it back count from then. The history lists it under that date as "Entered a day late", and "Done today" leaves it out.
- It earns what the chore was worth at the end of yesterday, however often it's been edited today, and the button says how many points if that differs from today's. A chore that was added today earns what it's worth now.
- If yesterday's turn was skipped, the mark is for that turn, and the chore stays due when it was, even if that's today. The turn can still be marked after today's has been, after an edit, or after its own mark has been taken back. If an edit has made the chore late, it's marked like any late chore, and pays once.

Taking back a mark:
- It takes back the mark's points. If the chore has no later mark left, the chore gets its old due date again, even if an organizer has set another since. If that's no longer a set day, it gets the first set day after it, and skipping then applies. So a turn that was marked in time only counts as skipped once the chore has no later mark.
- A skipped turn's mark counts as earlier than today's, whichever was entered first. So taking back today's makes the chore due again, for a day after the skipped turn, and taking back the skipped turn's leaves the date alone while today's stands.
