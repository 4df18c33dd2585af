// Taking back a mark.
part of marks

export mutation take_back(user: User, now: Now, edit db: State, seen: Seen<Receipt>) {
  viewer = access.viewer(db, user)
  key = (seen.value.chore_id, seen.value.round)
  mark = db.marks.get(key) else fail calls.not_found("That has been taken back already.")
  if access.take_back_refusal(viewer, mark, db.today(now)) is some(why) {
    fail calls.forbidden(why)
  }

  seen.check_unchanged(Receipt(key, mark))

  restore_due_date(edit db, key.0, key.1, mark, db.today(now))
  db.marks.remove(key)
  db.points.put(mark.person_id, db.points_of(mark.person_id) - mark.points)
}

// If the chore has been done again since, it only gets this date once that's taken back too.
fn restore_due_date(edit db: State, id: Str, round: Int, gone: Mark, today: Date) {
  require db.marks.has((id, round))

  saved = db.chores.get(id) else return
  if not (0 <= round < saved.round) { panic("a mark is for one of its chore's past rounds") }
  following = next_mark(db, id, round, saved.round)

  // The rules will find the same two marks to be next to each other.
  prove rules.next_marked_round(db, id, round, saved.round) == following?.0

  // A skipped turn's mark that was entered after today's has no date to pass on, as today's has it.
  has_overtaken = rules.overtaken_round(db, id, round) is not none
  (later, next) = following else {
    due = if has_overtaken { saved.chore.as_of(today).due } else { gone.old_dates().due }
    return db.chores.put(id, SavedChore { ..due_from(saved, due, today), round })
  }

  if has_overtaken { return }
  prove rules.previous_marked_round(db, id, later) == round

  // Such a mark isn't a later one, so whatever comes after it gets a date too, beyond its turn.
  if next.counts_before(gone) {
    due = max(gone.old_dates().due_that_day, next.entered_on())
    if next_mark(db, id, later, saved.round) is some((last, mark)) {
      db.marks.put((id, last), mark.inheriting(gone, due))
    } else {
      db.chores.put(id, due_from(saved, due, today))
    }
  }

  db.marks.put((id, later), next.inheriting(gone, gone.old_dates().due))
}

fn due_from(saved: SavedChore, start: Date, today: Date) -> SavedChore {
  chore = Chore { ..saved.chore, due: saved.chore.first_due_from(start) }
  prove chore.can_be_due_on(chore.due)
  SavedChore { ..saved.as_of(today), chore }
}

// Returns the mark with its round. The rounds in between have had theirs taken back already.
fn next_mark(db: State, id: Str, round: Int, open_round: Int) -> (Int, Mark)? {
  claim if result is some((later, mark)) {
    round < later < open_round and identical(db.marks.row((id, later)), some(mark))
  }

  claim every skipped in round + 1..(result?.0 else open_round) {
    db.marks.row((id, skipped)) is none
  }

  for later in round + 1..open_round {
    if db.marks.get((id, later)) is some(mark) { return (later, mark) }
  }

  none
}

// ## For the proofs

// An organizer may have set the date since, so it stays for as long as a later mark is left.
// Nothing calls this. As a claim on `take_back`, it would hide that code from the proofs of the
// rules.
pub fn later_marks_keep_the_date(
  user: User,
  now: Now,
  db: State,
  seen: Seen<Receipt>,
) -> ProofOnly<Bool> fails nothing {
  claim result

  (id, today) = (seen.value.chore_id, db.today(now))
  was = db.chores.get(id)?.chore else return proof_only(true)

  // `State.invariants` rules this out.
  if not was.can_be_due_on(was.due) { return proof_only(true) }

  var after = copy db

  // allow(lost-edit): this is a dry run for the proof
  take_back(user, now, edit after, seen) catch _ { return proof_only(true) }
  is_unmoved = after.chores.get(id)?.chore.as_of(today) == was.as_of(today)
  proof_only(is_unmoved or not has_later_mark(db, id, seen.value.round))
}

// A skipped turn's mark is earlier than one of the next day's, whichever was entered first.
spec fn has_later_mark(db: State, id: Str, round: Int) -> Bool {
  (some(saved), some(mark)) = (db.chores.row(id), db.marks.row((id, round))) else return false
  (any later in round + 1..saved.round {
    db.marks.row((id, later)) is some(other)
      and (other.timing is not :skipped_turn or other.day >= mark.day)
  })
    or (mark.timing is :skipped_turn and any earlier in 0..round {
      db.marks.row((id, earlier)) is some(other)
        and other.day > mark.day
        and every between in earlier + 1..round { db.marks.row((id, between)) is none }
    })
}
