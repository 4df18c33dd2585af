// The history of who did what.
part of marks

pub data Entry {
  receipt: Receipt,
  day: Date,
  name: Text,
  title: Text,
  is_entered_late: Bool,
  may_take_back: Bool,
}

pub data Month { month: YearMonth, entries: List<Entry> }

// The month is this one, unless another is asked for.
export query history(user: User, now: Now, db: State, month: YearMonth?) -> Month {
  (viewer, today) = (access.viewer(db, user), db.today(now))
  shown = month else today.year_month()
  whole_month = Span { first: shown.first_day(), last: shown.last_day() }
  Month { month: shown, entries: entries(db, viewer, whole_month, today) }
}

// What was done on these days, newest first.
pub fn entries(db: State, viewer: Viewer, span: Span, today: Date) -> List<Entry> {
  claim every entry in result {
    db.marks.row((entry.receipt.chore_id, entry.receipt.round)) is some(saved)
      and entry.day == saved.day
      and entry.is_entered_late == (saved.timing is not :same_day)
  }

  rows = db.marks.all_by(it => it.day).from(span.first).through(span.last).to_list()
  prove every row in rows { identical(db.marks.row(row.0), some(row.1)) }
  newest_first = rows.sorted_by(((_, mark)) => (mark.day, mark.time)).reversed()
  prove every row in newest_first { identical(db.marks.row(row.0), some(row.1)) }
  newest_first.map(((key, mark)) => Entry {
    receipt: Receipt(key, mark),
    day: mark.day,
    name: db.name_of(mark.person_id),
    title: mark.title,
    is_entered_late: mark.done_on() is :yesterday,
    may_take_back: access.take_back_refusal(viewer, mark, today) is none,
  })
}
