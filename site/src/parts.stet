// Small views that several screens use.
import time { Date }
import ../../share/words

pub view DueBadge(due: Date, today: Date) {
  <span class="badge due" class.danger={due < today} class.primary={due == today}>
    {words.when_due(due, today)}
  </span>
}
