// The first screen: what's due, who should take it, and what's coming.
import avatar { Avatar }
import icons { Icon }
import locale
import ../../src/board { Board }
import ../../src/marks { Entry }
import ./chore_rows { ComingRow, HandoutCard }
import ./layout { Shell }
import ./parts { turn_key }
import ./rate_bars { RateBars }

const most_coming_shown = 6

view TodayScreen() at "/" in Shell {
  live shown = await Server.board.today()
  live mine = @shown.due.filter(it => it.person()?.id == @shown.my_id)
  live others = @shown.due.filter(it => it.person()?.id != @shown.my_id)

  <title>"Today"</title>
  <header>
    <hgroup>
      <h1>{headline(@shown, @mine.size)}</h1>
      <p>{locale.date(@shown.today, :full)}</p>
    </hgroup>
  </header>
  <div class="board">
    <div class="groups">
      if @shown.due.is_empty() {
        <NothingDue has_chores={not @shown.coming.is_empty()}/>
      } else {
        <ul class="handouts" aria-label="Due">
          for it in @mine + @others key turn_key(it.turn.chore_id, it.turn.round) {
            <HandoutCard
              handout={it}
              my_id={@shown.my_id}
              today={@shown.today}
              yesterdays_points={@shown.open_for_yesterday.get(it.turn.chore_id)}
            />
          }
        </ul>
      }
      if not @shown.coming.is_empty() { <ComingUp shown={@shown}/> }
    </div>
    <div class="groups">
      <RateBars everyone={@shown.everyone}/>
      if not @shown.done.is_empty() { <DoneToday entries={@shown.done}/> }
    </div>
  </div>
}

fn headline(shown: Board, my_count: Int) -> Text {
  if my_count > 0 {
    return "Your turn for {my_count.with_noun("chore", "chores")}"
  }

  if shown.everyone.any(it => it.id == shown.my_id and it.is_away) { return "Enjoy your time away" }
  "Nothing for you right now"
}

view NothingDue(has_chores: Bool) {
  <div class="empty">
    <Icon name={icons.sparkles}/>
    if has_chores {
      <p>"Nothing is due. Put your feet up."</p>
    } else {
      <p>"Once an organizer has listed the chores, they'll be handed out here."</p>
      <a class="button primary" href="/chores">"Go to the chores"</a>
    }
  </div>
}

view ComingUp(shown: Board) {
  <section class="coming">
    <h2>"Coming up"</h2>
    <ul class="list">
      // A chore that can be marked is always listed, since this is the place to do that.
      for at, turn in shown.coming
          if at < most_coming_shown
            or turn.can_be_done(shown.today)
            or shown.open_for_yesterday.has(turn.chore_id)
          key turn_key(turn.chore_id, turn.round) {
        <ComingRow
          turn={turn}
          today={shown.today}
          yesterdays_points={shown.open_for_yesterday.get(turn.chore_id)}
        />
      }
    </ul>
  </section>
}

view DoneToday(entries: [Entry]) {
  <aside class="card stack done-today">
    <h2>"Done today"</h2>
    <ul class="list">
      for entry in entries key turn_key(entry.receipt.chore_id, entry.receipt.round) {
        <li>
          <Avatar name={entry.name}/>
          <div class="titled"><strong>{entry.title}</strong><small>{entry.name}</small></div>
          <span class="badge success">"+{entry.receipt.points}"</span>
        </li>
      }
    </ul>
  </aside>
}
