// A chore on the first screen, with its buttons to mark it done.
import avatar { Avatar }
import calls
import icons { Icon }
import time { Date }
import ../../share/chore { Chore, DoneOn, Points, Turn }
import ../../share/rota { Handout }
import ../../share/words
import ../../src/marks
import ./parts { DueBadge }
import ./questions
import ./why_dialog { WhyDialog, short_reason }

// `yesterdays_points` is none if the chore can't be marked for yesterday.
pub view HandoutCard(handout: Handout, my_id: Str, today: Date, yesterdays_points: Points?) {
  live details = handout.turn.chore
  live is_mine = handout.person()?.id == my_id
  var is_explaining = false

  <li class="card handout" class.mine={@is_mine}>
    <div class="titled">
      <div class="row">
        <h2>{@details.title}</h2>
        <DueBadge due={@details.due} today={today}/>
      </div>
      <small>{summary(@details)}</small>
      if @details.is_skipped_if_missed() { <small>"Skipped if missed"</small> }
    </div>
    <DoneButton turn={handout.turn} class.primary={@is_mine}>
      <Icon name={icons.check}/>
      if @is_mine { "Done" } else { "I did it" }
    </DoneButton>
    <div class="person taker">
      if handout.person() is some(person) {
        <Avatar name={person.name}/>
        <p>
          <strong>
            if @is_mine { "You" } else { {person.name} }
          </strong>
          <span class="muted">" · {short_reason(person)}"</span>
        </p>
        <button
          class="link"
          aria-label="Why {person.name} for {@details.title}?"
          on.click={@is_explaining = true}
        >
          "Why?"
        </button>
        if @is_explaining {
          <WhyDialog handout={handout} taker={person} on.close={@is_explaining = false}/>
        }
      } else {
        <p class="muted">"Everyone is away, so this waits."</p>
      }
    </div>
    if yesterdays_points is some(points) { <YesterdayButton turn={handout.turn} points={points}/> }
  </li>
}

pub view ComingRow(turn: Turn, today: Date, yesterdays_points: Points?) {
  <li class.skipped={yesterdays_points is not none}>
    <div class="titled">
      <strong>{turn.chore.title}</strong><small>{summary(turn.chore)}</small>
    </div>
    if turn.can_be_done(today) {
      <DoneButton turn={turn} class="small"><Icon name={icons.check}/>"Did it early"</DoneButton>
    }
    <DueBadge due={turn.chore.due} today={today}/>
    if yesterdays_points is some(points) {
      <div class="row">
        <small class="muted">"Skipped yesterday"</small>
        <YesterdayButton turn={turn} points={points}/>
      </div>
    }
  </li>
}

fn summary(details: Chore) -> Text {
  worth = words.points(details.points)
  if details.note.is_blank() { worth } else { "{worth} · {details.note}" }
}

view YesterdayButton(turn: Turn, points: Points) {
  live worth = if points == turn.chore.points { "" } else { " ({words.points(points)})" }

  <DoneButton
    turn={turn}
    done_on={:yesterday}
    label="I did it yesterday{@worth}: {turn.chore.title}"
    class="small yesterday"
  >
    "I did it yesterday{@worth}"
  </DoneButton>
}

view DoneButton(
  turn: Turn,
  done_on: DoneOn = :today,
  label: Str? = none,
  children: view(),
  ...button,
) {
  live decision = calls.deciding_on(turn)

  <button
    aria-label={label else "Mark {turn.chore.title} done"}
    on.click={
      suffix = if done_on is :today { "" } else { " yesterday" }
      marked = "“{turn.chore.title}”{suffix}"
      receipt = await Server.marks.add(@decision.seen, done_on: done_on)
      questions.offer_undo("You earned {words.points(receipt.points)} for {marked}.", receipt)
    }
    ...
  >
    children()
  </button>
}
