// The fields that say when a chore comes around, both when it's added and later.
import editing { Draft }
import locale
import time { Date }
import ../../share/chore { Chore }
import ../../share/days
import ../../share/set_days { IfMissed, SetDays, Weekday, Weekdays }
import ../../share/words
import ./layout { Field }
import ./parts { short_date }

const usual_days_between = 7

pub view ScheduleFields(edit draft: Draft<Chore>, today: Date) {
  live has_set_days = @draft.set_days.is_on()

  fn choose_set_days() {
    @draft.set_days.switch(true)

    // The number of days is about to be hidden, but it's saved all the same, to be offered if the
    // chore is switched back. Without a valid one, the form would be stopped for no visible reason.
    if @draft.every_days.value() is none { @draft.every_days.set(usual_days_between) }
  }

  <fieldset>
    <legend>"When it comes around"</legend>
    <div class="segmented">
      <button
        type="button"
        aria-pressed={not @has_set_days}
        on.click={@draft.set_days.switch(false)}
      >
        "After it's done"
      </button>
      <button type="button" aria-pressed={@has_set_days} on.click={choose_set_days()}>
        "On set days"
      </button>
    </div>
  </fieldset>
  if @has_set_days { <WeekdaysField chosen={edit @draft.set_days.weekdays}/> }
  <div class="pair">
    if @has_set_days {
      <div>
        <label>
          "How often"
          <select value={edit @draft.set_days.every_weeks}>
            for weeks in 1..=4 {
              <option value="{weeks}">{words.interval(7 * weeks)}</option>
            }
          </select>
        </label>
      </div>
    } else {
      <Field
        label="Days until it's due again"
        type="number"
        value={edit @draft.every_days}
        required
      />
    }
    <Field label="Next due on" type="date" value={edit @draft.due} required/>
  </div>
  if @has_set_days {
    <div class="first-days" role="status">
      if @draft.set_days.value() is some(chosen) and @draft.due.value() is some(due) {
        <FirstDays chosen={chosen} due={due} today={today}/>
      } else {
        <p class="muted">"Choose the days and a date to see the first three set days."</p>
      }
    </div>
    <MissedField chosen={edit @draft.set_days.if_missed}/>
  }
}

view WeekdaysField(edit chosen: Draft<Weekdays>) {
  <fieldset>
    <legend>"Which days"</legend>
    <div class="weekdays">
      for weekday in Weekday.all {
        <label>
          <input
            type="checkbox"
            value={weekday.name}
            aria-label={weekday.label}
            checked={edit @chosen}
          />
          {weekday.label.first_bytes(3)}
        </label>
      }
    </div>
  </fieldset>
}

view FirstDays(chosen: SetDays, due: Date, today: Date) {
  // After a slip in the year, there may be no later dates to show.
  if time.days_between(today, due) > days.max_days_ahead {
    <p class="warning">"That's more than two years away."</p>
  } else if not chosen.has(due, due) {
    <p class="warning">{words.wrong_weekday(chosen, due, today)}</p>
  } else {
    second = chosen.first_after(due, due)
    <p>"First three set days"</p>
    <div class="row">
      for day in [due, second, chosen.first_after(second, due)] key day.day_number() {
        <span class="badge">"{locale.date(day, :short_weekday)}, {short_date(day, today)}"</span>
      }
    </div>
  }
}

view MissedField(edit chosen: Draft<IfMissed>) {
  <fieldset class="choices">
    <legend>"If it's missed"</legend>
    <label>
      <input type="radio" value="stays_due" checked={edit @chosen}/>"It stays due until it's done"
    </label>
    <label>
      <input type="radio" value="skipped" checked={edit @chosen}/>"Skip to the next set day"
    </label>
  </fieldset>
}
