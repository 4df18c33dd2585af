// What someone sees until they've moved in.
import editing { Draft }
import locale
import ../../share/settings { Settings }
import ../../src/house
import ./layout { Field }
import ./settings_form { SettingsFields }

pub view Welcome() {
  live loaded = Server.house.me()

  <div class="stack welcome">
    if @loaded is some(me) {
      if me.house is some(settings) {
        <MoveInForm house_name={settings.name} my_name={me.name}/>
      } else if me.is_organizer {
        <SetUpForm/>
      } else {
        <h1>"An organizer has to set up the house first."</h1>
      }
    }
    <button class="link" on.click={Server.sign_out("/")}>"Sign out"</button>
  </div>
}

view SetUpForm() {
  var draft = Draft<Settings>.blank().preset((edit new) => {
    new.zone.set(locale.zone_name() else "UTC")

    // With the default in `Settings`, one person would be handed all of a morning's chores.
    new.sharing.set(:spread_out)
  })

  <h1>"Set up your house"</h1>
  <p class="muted">"Next you'll list the chores and invite your housemates."</p>
  <form class="card" edits={edit @draft} key={1} on.submit={await Server.house.set_up(form)}>
    <Field label="Your name" name="my_name" required autocomplete="given-name"/>
    <SettingsFields draft={edit @draft}/>
    <button class="primary">"Set up the house"</button>
  </form>
}

view MoveInForm(house_name: Str, my_name: Str) {
  <h1>"Welcome to {house_name}"</h1>
  <p class="muted">
    "Chores earn points, and each one goes to whoever has the fewest points per day at home. Your days count from when you move in, so wait until you've arrived."
  </p>

  // allow(unchecked-edit): the name from the invitation is only a suggestion
  <form class="card" on.submit={await Server.house.move_in(form)}>
    <Field label="Your name" name="my_name" value={my_name} required autocomplete="given-name"/>
    <button class="primary">"Move in today"</button>
  </form>
}
