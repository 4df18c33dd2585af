// A bar for each housemate's points per day at home, in the order that they're next.
import avatar { Avatar }
import ../../share/standing { Standing }
import ./figures_table { rate_of }

pub view RateBars(everyone: [Standing]) {
  live highest = everyone.filter_map(person => person.per_day()).max() else 0.0

  <aside class="card stack rates">
    <hgroup>
      <h2>"Who's next"</h2>
      <small class="muted">"Points per day at home, fewest first"</small>
    </hgroup>
    <ol>
      for person in standing.in_line(everyone) {
        <li class.away={person.is_away}>
          <Avatar name={person.name}/>
          <span class="name">
            if person.is_away { "{person.name} (away)" } else { {person.name} }
          </span>
          <strong class="number">{rate_of(person)}</strong>
          <div class="bar"><div style.width="{percent_of(person, @highest)}%"></div></div>
        </li>
      }
    </ol>
    <a href="/figures">"See all the figures"</a>
  </aside>
}

fn percent_of(person: Standing, highest: F64) -> Int {
  if highest <= 0.0 { return 0 }
  (100.0 * (person.per_day() else 0.0) / highest).round().to_int_clamped(0, 100)
}
