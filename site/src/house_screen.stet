// The organizers' screen, with the people and the settings. Anyone else gets the error page.
import editing { Draft }
import widgets/toasts
import ../../share/settings { Settings }
import ../../src/house
import ../../src/people
import ./layout { Field, Shell }
import ./person_row { PersonRow }
import ./settings_form { SettingsFields }

view HouseScreen() at "/house" in Shell {
  live me = await Server.house.me()
  live everyone = await Server.people.list()

  <title>"The house"</title>
  <header>
    <hgroup><h1>"The house"</h1><p>"Only organizers see this page."</p></hgroup>
  </header>
  <div class="columns">
    <section>
      <h2>"People"</h2>
      <ul class="list people">
        for person in @everyone {
          <PersonRow person={person} invitees={@everyone.filter(it => it.invited_by == person.id)}/>
        }
      </ul>
      <InviteForm/>
    </section>
    <section>
      <h2>"Settings"</h2>
      if @me.house is some(saved) { <SettingsForm saved={saved}/> }
    </section>
  </div>
}

view InviteForm() {
  <form
    class="card"
    on.submit={
      await Server.people.invite(form)
      form.reset()
      toasts.show("Their invitation is on its way.", kind: :success)
    }
  >
    <h3>"Invite a housemate"</h3>
    <div class="pair">
      <Field label="Their name" name="name" required autocomplete="off"/>
      <Field label="Their email" name="email" type="email" required autocomplete="off"/>
    </div>
    <footer><button class="primary">"Send invitation"</button></footer>
  </form>
}

view SettingsForm(saved: Settings) {
  var draft = Draft.of(saved)

  <form
    edits={edit @draft}
    key={1}
    on.submit={
      await Server.house.change(form)
      toasts.show("The settings have been saved.", kind: :success)
    }
  >
    <SettingsFields draft={edit @draft}/>
    <footer><button>"Save settings"</button></footer>
  </form>
}
