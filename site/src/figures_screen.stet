// The figures behind every choice.
import time { YearMonth }
import ../../src/figures
import ../../src/house
import ../../src/marks
import ./figures_table { FiguresTable }
import ./history { History }
import ./layout { Shell }

view FiguresScreen(edit month: YearMonth? = none) at "/figures" in Shell {
  live everyone = await Server.figures.everyone()
  live me = await Server.house.me()
  live done = await Server.marks.history(@month)

  <title>"Figures"</title>
  <header>
    <hgroup>
      <h1>"Figures"</h1>
      <p>
        "Points earned ÷ days at home. Whoever is home and has the fewest is next up, and a tie goes to whoever has been home longer."
      </p>
    </hgroup>
  </header>
  <FiguresTable everyone={@everyone}/>
  <History
    entries={@done.entries}
    month={@done.month}
    is_latest={@done.month >= @me.today.year_month()}
    on.month={@month = value}
  />
}
