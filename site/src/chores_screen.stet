// Every chore in the house.
import ../../src/chores
import ./layout { Layout }

view ChoresScreen() at "/" in Layout {
  live listed = await Server.chores.list()

  <header>
    <h1>"Chores"</h1>
    <button on.click={Server.sign_out("/")}>"Sign out"</button>
  </header>
  if @listed.is_empty() { <p class="empty">"No chores yet."</p> }
  <ul class="list">
    for row in @listed { <li>{row.chore.title}</li> }
  </ul>
}
