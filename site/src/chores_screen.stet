// Every chore in the house.
import ../../src/chores
import ./layout { Shell }

view ChoresScreen() at "/" in Shell {
  live listed = await Server.chores.list()

  <header>
    <h1>"Chores"</h1>
  </header>
  if @listed.is_empty() { <p class="empty">"No chores yet."</p> }
  <ul class="list">
    for row in @listed { <li>{row.chore.title}</li> }
  </ul>
}
