// Every chore in the house. Organizers add, edit and remove them here.
import fields
import icons { Icon }
import time { Date }
import extra/data_table
import ../../share/chore { Chore }
import ../../share/words
import ../../src/chores
import ../../src/house
import ./chore_forms { ChoreEditor, NewChoreDialog }
import ./layout { Shell }
import ./parts { DueBadge }

data Row {
  id: Text,
  title: Text,
  note: Text,
  points: Int,
  how_often: Text,
  average_days: F64,
  is_skipped_if_missed: Bool,
  due: Date,
}

Row is fields.Fields

fn Row.new(id: Str, chore: Chore) -> Row {
  Chore { title, note, points, every_days: _, due, set_days: _ } = chore
  Row {
    id,
    title,
    note,
    points,
    how_often: words.how_often(chore.schedule()),
    average_days: chore.schedule().average_days_between(),
    is_skipped_if_missed: chore.is_skipped_if_missed(),
    due,
  }
}

fn columns(is_organizer: Bool) -> List<data_table.Column> {
  var shown: List<data_table.Column> = [
    data_table.column("title", "Chore", cell_class: "wrap"),
    data_table.column("points", "Points"),
    data_table.column("average_days", "How often", cell_class: "wrap"),
    data_table.column("due", "Next due", numeric: true),
  ]
  if is_organizer { shown.push(data_table.actions_column("Edit")) }
  shown
}

view ChoresScreen() at "/chores" in Shell {
  live me = await Server.house.me()
  live listed = await Server.chores.list()
  live rows = @listed.map(item => Row(item.id, item.chore))
  live table =
    data_table.table(@rows, row => row.id, columns(@me.is_organizer), default_sort: "due")
  var is_adding = false
  var edited_id: Text? = none

  <title>"Chores"</title>
  <header>
    <hgroup>
      <h1>"Chores"</h1>
      <p>"Each one keeps to set days of the week, or counts from the day that it's done."</p>
    </hgroup>
    if @me.is_organizer {
      <button class="primary" on.click={@is_adding = true}>
        <Icon name={icons.plus}/>"Add a chore"
      </button>
    }
  </header>
  <data_table.Table table={@table} label="Chores" empty="No chores yet.">
    view cell(row, field) {
      match field {
        "title" => <div class="titled"><strong>{row.title}</strong><small>{row.note}</small></div>
        "points" => "{row.points}"
        "average_days" => <div class="titled">
          <span>{row.how_often}</span>
          if row.is_skipped_if_missed { <small>"Skipped if missed"</small> }
        </div>
        "due" => <DueBadge due={row.due} today={@me.today}/>
        else => <button
          class="ghost icon"
          aria-label="Edit {row.title}"
          on.click={@edited_id = row.id}
        >
          <Icon name={icons.pencil}/>
        </button>
      }
    }
  </data_table.Table>
  if @table.page_count > 1 { <data_table.Footer table={@table}/> }

  if @is_adding {
    <NewChoreDialog today={@me.today} listed={@listed} on.close={@is_adding = false}/>
  }
  if @listed.first_where(item => item.id == @edited_id) is some(item) {
    <ChoreEditor listed={item} today={@me.today} on.close={@edited_id = none}/>
  }
}
