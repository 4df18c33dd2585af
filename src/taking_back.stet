// Taking back a mark and its points. mark_order.stet says what that does to the due date.
part of marks

export mutation take_back(user: User, now: Now, edit db: State, seen: Seen<Receipt>) {
  viewer = access.viewer(db, user)
  key = (seen.value.chore_id, seen.value.round)
  mark = db.marks.get(key) else fail calls.not_found("That has been taken back already.")
  if access.take_back_refusal(viewer, mark, db.today(now)) is some(why) {
    fail calls.forbidden(why)
  }

  seen.check_unchanged(Receipt(key, mark))

  mark_order.remove(edit db, key.0, key.1, mark, db.today(now))
  db.points.put(mark.person_id, db.points_of(mark.person_id) - mark.points)
}

// ## For the proofs

// An organizer may have set the date since, so it stays for as long as a later mark is left.
// Nothing calls this. As a claim on `take_back`, it would hide that code from the proofs of the
// rules.
pub fn later_marks_keep_the_date(
  user: User,
  now: Now,
  db: State,
  seen: Seen<Receipt>,
) -> ProofOnly<Bool> fails nothing {
  claim result

  (id, today) = (seen.value.chore_id, db.today(now))
  was = db.chores.get(id)?.chore else return proof_only(true)

  // `State.invariants` rules this out.
  if not was.can_be_due_on(was.due) { return proof_only(true) }

  var after = copy db

  // allow(lost-edit): this is a dry run for the proof
  take_back(user, now, edit after, seen) catch _ { return proof_only(true) }
  is_unmoved = after.chores.get(id)?.chore.as_of(today) == was.as_of(today)
  proof_only(is_unmoved or not has_later_mark(db, id, seen.value.round))
}

// A skipped turn's mark is earlier than one of the next day's, whichever was entered first.
spec fn has_later_mark(db: State, id: Str, round: Int) -> Bool {
  (some(saved), some(mark)) = (db.chores.row(id), db.marks.row((id, round))) else return false
  (any later in round + 1..saved.round {
    db.marks.row((id, later)) is some(other)
      and (other.timing is not :skipped_turn or other.day >= mark.day)
  })
    or (mark.timing is :skipped_turn and any earlier in 0..round {
      db.marks.row((id, earlier)) is some(other)
        and other.day > mark.day
        and every between in earlier + 1..round { db.marks.row((id, between)) is none }
    })
}
