// The house's list of chores, which organizers keep.
import calls { Edit, Seen }
import time { Date }
import server/backend { Now, Tx, User }
import ../share/chore { Chore, Turn }
import ../share/words
import ./access
import ./dates
import ./mark_order
import ./names
import ./state { OldPoints, SavedChore, State }

pub data ListedChore { key id: Text, chore: Chore }

export query list(user: User, now: Now, db: State) -> List<ListedChore> {
  spec saved = db.chores.entries()
  claim if succeeds {
    result.size == saved.size and every at, item in result {
      item.id == saved[at].0 and item.chore == saved[at].1.chore.as_of(db.today(now))
    }
  }

  _ = access.viewer(db, user)
  today = db.today(now)
  db.chores.all().to_list().map(((id, row)) => ListedChore { id, chore: row.chore.as_of(today) })
}

export mutation add(user: User, edit db: State, edit tx: Tx, chore: Chore) -> Text {
  access.check_organizer(db, user)
  (id, today) = (tx.new_id(), db.today(tx.now))
  check_title(db, id, chore.title)
  dates.check_in_reach(chore.due, today)
  check_weekday(chore, today)
  db.chores.insert(id, SavedChore { chore, added_on: today })
  id
}

export mutation change(
  user: User,
  now: Now,
  edit db: State,
  id: Text,
  typed: Edit<Chore>,
) -> Chore {
  access.check_organizer(db, user)
  (saved, today) = (find(db, id), db.today(now))
  shown = saved.chore.as_of(today)
  chore = typed.over(shown)
  check_title(db, id, chore.title)

  // A long-neglected chore may keep its date.
  if chore.due != shown.due { dates.check_in_reach(chore.due, today) }
  check_weekday(chore, today)
  old_points = OldPoints { points: saved.points_for(:yesterday, today), edited_on: today }
  db.chores.put(id, SavedChore { ..saved.as_of(today), chore, old_points })
  chore.as_of(today)
}

export mutation remove(user: User, now: Now, edit db: State, seen: Seen<ListedChore>) {
  access.check_organizer(db, user)
  id = seen.value.id
  seen.check_unchanged(ListedChore { id, chore: find(db, id).chore.as_of(db.today(now)) })
  db.chores.remove(id)
}

pub fn find(db: State, id: Str) -> SavedChore {
  db.chores.get(id) else fail calls.not_found("That chore has been removed from the list.")
}

pub fn open_turn(db: State, id: Str, saved: SavedChore, today: Date) -> Turn {
  SavedChore { chore, round, .. } = saved
  Turn {
    chore_id: id,
    round,
    chore: chore.as_of(today),
    last_done: mark_order.last_done(db, id, round),
  }
}

fn check_weekday(chore: Chore, today: Date) {
  if chore.schedule() is :on_set_days(chosen) and not chore.can_be_due_on(chore.due) {
    fail calls.invalid(words.wrong_weekday(chosen, chore.due, today), field: "due")
  }
}

// A chore that was listed twice could earn its points twice.
fn check_title(db: State, id: Str, title: Str) {
  for row in db.chores.all() {
    if row.key() != id and names.are_alike(row.value().chore.title, title) {
      fail calls.invalid("That chore is on the list already.", field: "title")
    }
  }
}
