// The fields for the house's settings, both when it's set up and later.
import editing { Draft }
import text_search
import widgets/combobox
import ../../share/settings { Settings }
import ../../src/house
import ./layout { Field }

pub view SettingsFields(edit draft: Draft<Settings>) {
  <Field label="House name" value={edit @draft.name} placeholder="12 Elm Street" required/>
  <ZoneField zone={edit @draft.zone}/>
  <fieldset class="choices">
    <legend>"When several chores are due"</legend>
    <label>
      <input type="radio" value="earned_only" checked={edit @draft.sharing}/>
      <span class="titled">
        "Go by points earned"
        <small>"They all go to whoever has done the least, until that's someone else."</small>
      </span>
    </label>
    <label>
      <input type="radio" value="spread_out" checked={edit @draft.sharing}/>
      <span class="titled">
        "Spread them out"
        <small>"Each one counts as if it were done, so the next may go to someone else."</small>
      </span>
    </label>
  </fieldset>
}

view ZoneField(edit zone: Draft<Text>) {
  live zones = Server.house.zones()
  live matches =
    (@zones else []).filter(name => text_search.contains(name, @zone.text().replace(" ", "_")))

  <div>
    <label>
      "Time zone"
      <combobox.Combobox
        text={@zone.text()}
        options={@matches}
        mode={:auto_highlight}
        no_options="Try the nearest large city."
        on.input={@zone.set(value)}
        on.pick={@zone.set(value)}
      >
        view row(name) { {name} }
      </combobox.Combobox>
    </label>
    <small class="muted">"Each day's chores are handed out at midnight there."</small>
  </div>
}
