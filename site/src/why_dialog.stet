// Explains why a chore went to someone.
import icons { Icon }
import locale
import widgets/dialog
import ../../share/rota { Handout }
import ../../share/standing { Standing }
import ../../share/words
import ./figures_table { FiguresTable }

pub view WhyDialog(handout: Handout, taker: Standing, on.close) {
  live tied =
    handout.figures.filter(it => it.id != taker.id and not it.is_away and it.is_level_with(taker))

  <dialog.Dialog class="why" aria-label="The figures behind this choice" on.close={on.close()}>
    <div class="stack">
      <div class="heading">
        <h2>"Why {taker.name} for “{handout.turn.chore.title}”?"</h2>
        <button class="ghost icon" aria-label="Close" on.click={on.close()}>
          <Icon name={icons.x}/>
        </button>
      </div>
      <p>
        "{taker.name} has {short_reason(taker)}. Nobody who is home today has fewer points per day."
      </p>
      if not @tied.is_empty() {
        <p>
          "That's level with {locale.list(@tied.map(it => it.name))}. A tie goes to whoever has been home longer, and then to whoever was invited first."
        </p>
      }
      if handout.figures.any(it => it.handed > 0) {
        <p>
          "This house spreads chores out, so those that were handed out before this one count too."
        </p>
      }
      <FiguresTable everyone={handout.figures}/>
    </div>
  </dialog.Dialog>
}

pub fn short_reason(person: Standing) -> Text {
  record = "{words.points(person.earned)} in {words.days(person.days_at_home)} at home"
  if person.handed == 0 { record } else { "{record}, plus {person.handed} just handed" }
}
