// A month of chores that were done, which is where the points come from.
import avatar { Avatar }
import calls
import fields
import icons { Icon }
import locale
import time { YearMonth }
import extra/data_table
import ../../share/words
import ../../src/marks { Entry }
import ./parts { turn_key }
import ./questions { Confirmation }

data Row { entry: Entry }

Row is fields.Fields

fn Row.id(self) -> Text { turn_key(@entry.receipt.chore_id, @entry.receipt.round) }

fn columns() -> List<data_table.Column> {
  [
    data_table.column("entry.title", "Chore", cell_class: "wrap"),
    data_table.column("entry.name", "Done by", filter: true),
    data_table.column("entry.day", "Day"),
    data_table.column("entry.receipt.points", "Points"),
    data_table.actions_column("Take back"),
  ]
}

pub view History(entries: [Entry], month: YearMonth, is_latest: Bool, on.month: YearMonth?) {
  live rows = entries.map(entry => Row { entry })
  live table = data_table.table(@rows, row => row.id(), columns())
  live matching = @table.matching_rows()

  <section class="history">
    <header>
      <hgroup>
        <h2>"Done in {locale.date(month.first_day(), :month_and_year)}"</h2>
        <p>
          "{@matching.size.with_noun("chore", "chores")}, worth {words.points(@matching.sum(row => row.entry.receipt.points))}"
        </p>
      </hgroup>
      <button
        class="ghost icon"
        aria-label="Earlier month"
        on.click={on.month(month.plus_months(-1))}
      >
        <Icon name={icons.chevron_left}/>
      </button>
      <button
        class="ghost icon"
        aria-label="Later month"
        disabled={is_latest}
        on.click={on.month(month.plus_months(1))}
      >
        <Icon name={icons.chevron_right}/>
      </button>
    </header>
    <data_table.DataTable table={@table} label="History" empty="No chores were done in this month.">
      view cell(row, field) {
        entry = row.entry
        match field {
          "entry.name" => <div class="person">
            <Avatar name={entry.name} class="wide-only"/><span class="name">{entry.name}</span>
          </div>
          "entry.day" => <div class="titled">
            <span>"{locale.date(entry.day)}"</span>
            if entry.is_entered_late { <small>"Entered a day late"</small> }
          </div>
          "actions" => if entry.may_take_back { <TakeBackButton entry={entry}/> }
          else => "{@table.cell_text(row, field)}"
        }
      }
    </data_table.DataTable>
  </section>
}

view TakeBackButton(entry: Entry) {
  live decision = calls.deciding_on(entry.receipt)
  var is_asking = false

  <Confirmation
    is_asking={edit @is_asking}
    question="Take back “{entry.title}”?"
    detail="{entry.name} loses {words.points(entry.receipt.points)}. Unless it's been done since, it's due as it was before, though a chore on set days may move on to the next one."
    accept="Take it back"
    on.accept={await Server.marks.take_back(@decision.seen)}
  />
  <button
    class="ghost icon"
    aria-label="Take back {entry.title} from {entry.name}"
    data-tip="Take back"
    on.click={@is_asking = true}
  >
    <Icon name={icons.undo_2}/>
  </button>
}
