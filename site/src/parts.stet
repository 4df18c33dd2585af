// Small views and helpers that several screens use.
import locale
import time { Date }
import ../../share/words

pub view DueBadge(due: Date, today: Date) {
  <span
    class="due"
    class.badge={due <= today}
    class.danger={due < today}
    class.primary={due == today}
    class.muted={due > today}
  >
    {words.when_due(due, today)}
  </span>
}

pub fn short_date(day: Date, today: Date) -> Text {
  locale.date(day, if day.year == today.year { :month_and_day } else { :medium })
}

// Tells one turn's row from another's. It has the round, so that the next turn's row starts afresh.
pub fn turn_key(chore_id: Str, round: Int) -> Text { "{chore_id}/{round}" }
