// Who is away and when. Housemates enter their own trips here.
import avatar { Avatar }
import icons { Icon }
import time { Date }
import ../../share/days { Span }
import ../../share/trip { Trip }
import ../../share/words
import ../../src/away { ListedTrip, Traveler }
import ../../src/house
import ./calendar { Calendar }
import ./layout { Shell }
import ./parts { short_date }
import ./trip_forms { NewTripDialog, TripEditor }

data Row { name: Text, is_mine: Bool, listed: ListedTrip }

fn rows_of(travelers: [Traveler]) -> List<Row> {
  var rows = List<Row>()
  for person in travelers {
    for listed in person.trips {
      rows.push(Row { name: person.name, is_mine: person.is_me, listed })
    }

    // The time between moving out and moving back in is shown as a trip that nobody can edit.
    for gap in person.gaps {
      trip = Trip { days: gap, note: "Moved out" }
      listed = ListedTrip { id: "{person.id}/{gap.first}", trip, backdated_on: none }
      rows.push(Row { name: person.name, is_mine: false, listed })
    }
  }

  rows.sorted_by(row => row.listed.trip.days.first)
}

view AwayScreen() at "/away" in Shell {
  live me = await Server.house.me()
  live travelers = await Server.away.everyone()
  live rows = rows_of(@travelers)
  live coming = @rows.filter(row => row.listed.trip.days.last >= @me.today)
  live past = @rows.filter(row => row.listed.trip.days.last < @me.today).reversed()
  var is_adding = false
  var edited_id: Text? = none

  <title>"Days away"</title>
  <header>
    <hgroup>
      <h1>"Days away"</h1>
      <p>"You aren't handed chores while you're away, and those days don't count against you."</p>
    </hgroup>
    <button class="primary" on.click={@is_adding = true}>
      <Icon name={icons.plus}/>"Add a trip"
    </button>
  </header>
  <Calendar travelers={@travelers} today={@me.today}/>
  <div class="columns">
    <TripList
      title="Now and coming"
      empty="Nobody has a trip planned."
      rows={@coming}
      today={@me.today}
      on.choose={@edited_id = value}
      class="planned"
    />
    <TripList
      title="Earlier"
      empty="No earlier trips."
      rows={@past}
      today={@me.today}
      on.choose={@edited_id = value}
      class="earlier"
    />
  </div>
  if @is_adding {
    <NewTripDialog today={@me.today} on.close={@is_adding = false}/>
  }

  // This isn't in the trip's row, which can leave its list while someone is typing.
  if @rows.first_where(row => row.listed.id == @edited_id) is some(edited) {
    <TripEditor listed={edited.listed} on.close={@edited_id = none}/>
  }
}

view TripList(title: Str, empty: Str, rows: [Row], today: Date, on.choose: Text, ...section) {
  var limit = 6

  <section ...>
    <h2>{title}</h2>
    if rows.is_empty() { <p class="muted">{empty}</p> }
    <ul class="list">
      for at, row in rows if at < @limit key row.listed.id {
        <TripRow row={row} today={today} on.choose={on.choose(row.listed.id)}/>
      }
    </ul>
    if rows.size > @limit {
      <button class="link" on.click={@limit = rows.size}>"Show all {rows.size}"</button>
    }
  </section>
}

view TripRow(row: Row, today: Date, on.choose) {
  live trip = row.listed.trip
  live dates = dates_of(@trip.days, today)

  <li>
    <Avatar name={row.name}/>
    <div class="titled">
      <strong>
        if @trip.note.is_blank() { {row.name} } else { "{row.name} · {@trip.note}" }
      </strong>
      <small>"{@dates} · {words.days(@trip.days.length())}"</small>
    </div>
    if row.listed.backdated_on is some(day) {
      <span class="badge warning">"Entered late, {short_date(day, today)}"</span>
    }
    if row.is_mine and not days.is_settled(@trip.days.last, today) {
      <button class="ghost icon" aria-label="Edit {@dates}" on.click={on.choose()}>
        <Icon name={icons.pencil}/>
      </button>
    }
  </li>
}

fn dates_of(span: Span, today: Date) -> Text {
  first = short_date(span.first, today)
  if span.first == span.last { first } else { "{first} to {short_date(span.last, today)}" }
}
