// The figures behind every choice.
import ../../src/figures
import ./figures_table { FiguresTable }
import ./layout { Shell }

view FiguresScreen() at "/figures" in Shell {
  live everyone = await Server.figures.everyone()

  <title>"Figures"</title>
  <header>
    <hgroup>
      <h1>"Figures"</h1>
      <p>
        "Points earned ÷ days at home. Whoever is home and has the fewest is next up, and a tie goes to whoever has been home longer."
      </p>
    </hgroup>
  </header>
  <FiguresTable everyone={@everyone}/>
}
