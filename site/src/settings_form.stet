// The fields for the house's settings, both when it's set up and later.
import editing { Draft }
import text_search
import widgets/combobox
import ../../share/settings { Settings }
import ../../src/house
import ./layout { Field }

pub view SettingsFields(edit draft: Draft<Settings>) {
  <Field label="House name" value={edit @draft.name} placeholder="12 Elm Street" required/>
  <ZoneField zone={edit @draft.zone}/>
}

view ZoneField(edit zone: Draft<Text>) {
  live zones = Server.house.zones()
  live matches =
    (@zones else []).filter(name => text_search.contains(name, @zone.text().replace(" ", "_")))

  <div>
    <label>
      "Time zone"
      <combobox.Combobox
        text={@zone.text()}
        options={@matches}
        mode={:auto_highlight}
        no_options="Try the nearest large city."
        on.input={@zone.set(value)}
        on.pick={@zone.set(value)}
      >
        view row(name) { {name} }
      </combobox.Combobox>
    </label>
    <small class="muted">"Each day's chores are handed out at midnight there."</small>
  </div>
}
