# Notes

## Open questions for the owner
- **Should the house see a trip that was removed?** Today it leaves no trace. So someone who is next up can say that they're away today, wait until others have done the chores, and remove the trip. They stay next up, and gain no points. We could keep showing a trip that was removed or shortened after it began.
- **Should a chore that's done on a day away count in full?** Today it earns its points and adds no day at home, so calling a day at home "away" always helps your figure. We could refuse such a mark, but that would also refuse one made on the morning that you leave.
- **Should taking back a mark undo an organizer's later change of date?** Today it does. If an organizer puts a chore off after it's marked, the housemate who marked it can bring back the old date for 14 days. We could keep the organizer's date.
- **Should one person get every chore that's due on the same day?** The brief says that each goes to whoever has *earned* the fewest points per day at home, so by default they do, and the rest are handed out again after each one that's done. An organizer can choose to spread them out instead. A chore then counts toward its taker's points while the next is being handed out.
- **Should old points fade?** They don't. Points and days count from the day that someone moved in, so a newcomer starts at zero and is first in line, and their figure moves faster than an old hand's.
- **How late may days away be entered?** Entering them afterward raises your points per day, but people forget. We allow 14 days, and show the house that they were entered late.
- **Can an organizer live elsewhere, as a landlord does?** Not today. An organizer is a housemate, and is handed chores like anyone else. Someone can be given the role before they arrive, but it does nothing until they move in.
- **Is it enough that someone who is invited moves themselves in?** They need no further approval, so the house is only hidden from them until they choose to. If the name that they pick is refused, they also learn that a housemate has used it.
- **Do names need guarding against tricks?** They're only guarded against slips. Someone who tries can still pick a name that looks blank, or looks like another's, as with a Cyrillic А, and only they can change it. We could let organizers rename people.

## Rules that must always hold
Who may see and do what:
- A **visitor** can sign in or reset a password, and sees nothing of the house. Nobody gets an account without an invitation.
- Someone who is **invited** sees only the house's name and settings until they move in, even if they've been made an organizer.
- A **housemate** sees the chores, everyone's days away, what everyone has done, and the figures. They mark chores done, take back their own marks, and enter their own days away.
- An **organizer** is a housemate who also lists the chores, changes the house's settings, invites people, moves them out, makes other organizers, and can take back anyone's mark. Only organizers see email addresses.
- Someone who has **moved out** sees and does nothing.

Handing out chores:
- A due chore goes to whoever is at home and has earned the fewest points per day at home.
- Nobody is handed a chore while they're away.
- Days away never count as days at home.
- A neglected chore appears only once, however late it is.
- Everyone sees the same choices, and the figures behind them.

Points:
- If two housemates mark the same chore done at once, only one gets the points.
- You only earn points for yourself, and you get just what the chore was worth when you did it.
- Your points are the sum of the chores that you've done.
- Only an organizer can add or remove a chore, or change what it's worth or how often it comes around.
- Nobody can change your days away but you.
- Apart from your trips, your only days away are those between moving out and moving back in.
- No change to the house sets its date back.
- Days away and chores done are settled after 14 days, and nobody can change them then.

## Other rules that you'd notice
- A server holds one house. A day begins at midnight in the house's time zone, wherever you are. If an organizer picks a zone where the date is earlier, the house keeps its date until that zone catches up.
- The day that you move in counts as a day at home, and so does today. Both ends of a trip count as days away.
- Points per day are compared exactly, and not as they're rounded on the screen. A tie goes to whoever has spent more days at home, and then to whoever was invited first.
- Chores are handed out longest overdue first, and then biggest first. If everyone is away, they wait.
- Being handed a chore doesn't reserve it. Whoever marks it done gets the points, even on a day that they're away.
- A chore comes around again counting from the day that it's done. It earns no more for being late.
- A chore can be done early, by up to half of its days, so a weekly one by 3 days and a daily one not at all.
- Taking back a mark takes back its points. If the chore has no later mark left, the chore gets its old due date again. Taking back several gives the same date in any order.
- Changing or removing a chore leaves the points that it has already earned.
- Your trips can't overlap. A date that you enter, for a trip or a chore, can be from 14 days ago to two years ahead.
- A trip is shown as entered late, with the date, when it's given a day that has already passed. That stays for as long as the trip begins before that date.
- The first organizer sets up the house, which moves them in, before they can invite anyone.
- Moving someone out ends their role as an organizer, and they can't be given a role while they're out. If they're let back in, they keep their points, and the days in between count as days away.
- No two chores can have the same title, and no two housemates, past or present, the same name. Capitals, extra spaces and invisible characters don't make one different.
