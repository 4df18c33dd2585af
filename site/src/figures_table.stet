// Each housemate's figures, in the order that they'd be handed a chore.
import avatar { Avatar }
import fields
import extra/data_table
import ../../share/standing { Standing }

data Row { person: Standing }

Row is fields.Fields

fn columns(counts_handed: Bool) -> List<data_table.Column> {
  [
    data_table.column("person.name", "Housemate", sortable: false),
    figure("stay", "Days living here"),
    figure("away", "Days away"),
    figure("home", "Days at home"),
    figure("earned", "Points earned"),
    figure("handed", "Just handed", hidden: not counts_handed),
    figure("rate", "Points per day"),
  ]
}

fn figure(field: Str, label: Str, hidden: Bool = false) -> data_table.Column {
  data_table.column(field, label, hidden: hidden, numeric: true, has_data: false)
}

pub view FiguresTable(everyone: [Standing]) {
  live rows = standing.in_line(everyone).map(person => Row { person })
  live next_id = standing.next_up(everyone).map(at => copy everyone[at].id)
  live table =
    data_table.table(@rows, row => row.person.id, columns(everyone.any(it => it.handed > 0)))

  <data_table.Table table={@table} label="Figures">
    view cell(row, field) {
      person = row.person
      match field {
        "stay" => "{person.stay.length()}"
        "away" => "{person.days_away()}"
        "home" => "{person.days_at_home}"
        "earned" => "{person.earned}"
        "handed" => "{person.handed}"
        "rate" => <strong>{rate_of(person)}</strong>
        else => <NameCell person={person} is_next={person.id == @next_id}/>
      }
    }
  </data_table.Table>
  if @table.page_count > 1 { <data_table.Footer table={@table}/> }
}

view NameCell(person: Standing, is_next: Bool) {
  <div class="person">
    <Avatar name={person.name}/>
    <strong>{person.name}</strong>
    if is_next { <span class="badge primary">"Next up"</span> }
    if person.is_away { <span class="badge">"Away"</span> }
  </div>
}

pub fn rate_of(person: Standing) -> Text { person.per_day().map(rate => rate.to_fixed(2)) else "–" }
