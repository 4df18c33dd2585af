// The rules that every change to the saved data has to keep, by name. rules.stet and
// order_rules.stet spell out the longer ones, and state.tests breaks each on purpose.
part of state

pub State is saved_state.Stored {
  keeps_members = true
  keeps_jobs = true
  staff_role = Role.organizer.rank()  // The lowest rank for an export that takes `Staff`.

  // This runs after every change, and nothing is saved if a rule is broken. Each `proved require`
  // also has `stet prove` show that no mutation can break that rule.
  fn rules(before: State, after: State, edit tx: saved_state.Tx) {
    // A new table won't compile until it's listed here, as a reminder to give it a rule.
    State { house, names, housemates: _, chores: _, invited_by: _, marks, points: _, trips } = after
    today = after.today(tx.now)

    // This reads `after`, since the first organizer sets up the house and moves in at once.
    is_housemate = after.lives_here(tx.user_id)
    is_organizer = is_housemate and tx.role >= Role.organizer.rank()

    kept_house = tx.keeps_rule(
      "only an organizer can change the house's settings",
      is_organizer or house == before.house,
    )
    proved require kept_house

    // The other rules go by today's date, so an earlier one would reopen days that are settled.
    kept_date = tx.keeps_rule(
      "no change sets the house's date back",
      before.house is none or today >= before.today(tx.now),
    )
    proved require kept_date

    kept_names = tx.keeps_rule(
      "only an organizer can set someone else's name",
      is_organizer or names.all_changes(before.names, (id, _, _) => id == tx.user_id),
    )
    proved require kept_names

    kept_moves = tx.keeps_rule(
      "you move yourself in, as of today, and that date never changes",
      rules.moving_in_is_honest(before, after, tx.user_id, today),
    )
    proved require kept_moves

    kept_stays = tx.keeps_rule(
      "only an organizer can move you out, and only you can move back in",
      rules.stays_change_by_right(before, after, tx.user_id, is_organizer),
    )
    proved require kept_stays

    kept_gaps = tx.keeps_rule(
      "your gaps are just the days between moving out and moving back in",
      rules.gaps_are_honest(before, after, today),
    )
    proved require kept_gaps

    kept_invitations = tx.keeps_rule(
      "an invitation is saved under the organizer who sent it, and ends when they're moved out",
      rules.invitations_follow_senders(before, after, tx.user_id, is_organizer),
    )
    proved require kept_invitations

    kept_chores = tx.keeps_rule(
      "only an organizer can change the chores",
      is_organizer or order_rules.chores_only_change_round(before, after),
    )
    proved require kept_chores

    kept_rounds = tx.keeps_rule(
      "a chore's round only changes with its marks",
      order_rules.rounds_follow_marks(before, after),
    )
    proved require kept_rounds

    kept_set_days = tx.keeps_rule(
      "marking a chore, or taking that back, never changes its set days",
      rules.new_rounds_keep_to_set_days(before, after),
    )
    proved require kept_set_days

    kept_skips = tx.keeps_rule(
      "a turn that was skipped yesterday is remembered, and none is made up",
      rules.skips_are_honest(before, after, today),
    )
    proved require kept_skips

    kept_old_points = tx.keeps_rule(
      "nothing changes what a chore was worth yesterday, unless it was added today",
      rules.yesterdays_points_stay(before, after, today),
    )
    proved require kept_old_points

    kept_reopening = tx.keeps_rule(
      "taking back a mark opens its round again just if it was the chore's latest",
      order_rules.only_latest_marks_reopen(before, after),
    )
    proved require kept_reopening

    kept_due_dates = tx.keeps_rule(
      "a mark that's taken back passes its due date on to the next mark, or else to the chore",
      order_rules.due_dates_are_passed_on(before, after, today),
    )
    proved require kept_due_dates

    kept_marks_as_made = tx.keeps_rule(
      "a mark never changes, except by being passed a due date",
      order_rules.marks_only_inherit_dates(before, after, today),
    )
    proved require kept_marks_as_made

    kept_one_mark = tx.keeps_rule(
      "a chore earns its points once each time that it comes around",
      rules.each_round_is_marked_once(before, after, today),
    )
    proved require kept_one_mark

    kept_honest_marks = tx.keeps_rule(
      "you only earn points for yourself, and just what the chore was worth when you did it",
      rules.new_marks_are_honest(before, after, tx.user_id, today),
    )
    proved require kept_honest_marks

    kept_old_marks = tx.keeps_rule(
      "only you or an organizer can take back your mark, and only until it's settled",
      marks.all_changes(before.marks, (_, old_mark, new_mark) => {
        (some(mark), none) = (old_mark, new_mark) else return true
        is_mine = is_housemate and mark.person_id == tx.user_id
        (is_organizer or is_mine) and not days.is_settled(mark.day, today)
      }),
    )
    proved require kept_old_marks

    kept_own_trips = tx.keeps_rule(
      "nobody can change your days away but you",
      trips.all_changes(before.trips, (key, _, _) => is_housemate and key.0 == tx.user_id),
    )
    proved require kept_own_trips

    kept_settled_trips = tx.keeps_rule(
      "days away can't be changed once they're settled",
      trips.all_changes(before.trips, (key, was, now) => {
        reader = private_rows.read_as(key.0)
        days.keeps_settled_days(
          rules.trip_in(was, reader)?.trip.days,
          rules.trip_in(now, reader)?.trip.days,
          days.last_settled_day(today),
        )
      }),
    )
    proved require kept_settled_trips

    kept_lateness = tx.keeps_rule(
      "a trip that gains past days is marked as late, until it no longer begins before that date",
      trips.all_changes(before.trips, (key, was, now) => {
        reader = private_rows.read_as(key.0)
        saved = rules.trip_in(now, reader) else return true
        rules.lateness_is_honest(rules.trip_in(was, reader), saved, today)
      }),
    )
    proved require kept_lateness
  }

  // These are proved too, and a new release tests them on the rows that it starts with.
  fn invariants(before: State, after: State, edit checks: saved_state.Checks) {
    points_add_up = after.marks.totals_match(
      before.marks,
      key: mark => mark.person_id,
      amount: mark => mark.points,
      totals: after.points,
      totals_before: before.points,
      total: total => total,
    )
    kept_totals = checks.keeps_rule("your points are the sum of your marks", points_add_up)
    proved require kept_totals

    kept_weekdays = checks.keeps_rule(
      "a chore on set days is due on one of them",
      after.chores.all_new_values(before.chores, row => row.chore, it => it.can_be_due_on(it.due)),
    )
    proved require kept_weekdays

    // Otherwise nobody could read the trip, and its days would count as days at home.
    kept_owners = checks.keeps_rule(
      "a trip belongs to the person that it's saved under",
      after.trips.all_changes(before.trips, (key, _, now) => now is none or now?.owner == key.0),
    )
    proved require kept_owners
  }
}
