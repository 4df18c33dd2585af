// Four weeks of days, with a strip for each housemate that shows when they're away.
import avatar { Avatar }
import icons { Icon }
import locale
import time { Date }
import ../../share/days
import ../../src/away { Traveler }
import ./parts { short_date }

const days_shown = 28

pub view Calendar(travelers: [Traveler], today: Date) {
  var pages_ahead = 0
  live first = days.after(today.monday(), @pages_ahead * days_shown)
  live last = days.after(@first, days_shown - 1)
  live shown = @first.through(@last)

  <div class="card calendar">
    <div class="row">
      <hgroup>
        <h2>"{short_date(@first, today)} to {short_date(@last, today)}"</h2>
        <small class="muted">"Days away are filled in green."</small>
      </hgroup>
      <button class="ghost icon end" aria-label="Earlier weeks" on.click={@pages_ahead -= 1}>
        <Icon name={icons.chevron_left}/>
      </button>
      <button class="ghost icon" aria-label="Later weeks" on.click={@pages_ahead += 1}>
        <Icon name={icons.chevron_right}/>
      </button>
    </div>

    // The lists below say the same in words, so screen readers skip the drawing.
    <div class="strips" aria-hidden="true">
      <div class="strip dates">
        for day in @shown key day.day_number() {
          <span class.today={day == today} class.monday={day.weekday() == 1}>
            <small>{locale.date(day, :short_weekday)}</small>
            "{day.day}"
          </span>
        }
      </div>
      for person in travelers { <Strip person={person} shown={@shown} today={today}/> }
    </div>
  </div>
}

view Strip(person: Traveler, shown: [Date], today: Date) {
  <div class="person"><Avatar name={person.name}/><strong>{person.name}</strong></div>
  <div class="strip">
    for day in shown key day.day_number() {
      is_away = person.trips.any(listed => listed.trip.days.has(day))
        or person.gaps.any(gap => gap.has(day))
      <span
        class="day"
        class.gone={is_away}
        class.today={day == today}
        class.weekend={day.weekday() > 5}
        data-tip={if is_away { "{person.name} is away on {short_date(day, today)}" }}
      ></span>
    }
  </div>
}
