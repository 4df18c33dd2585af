// The dialogs in which a housemate adds a trip, or edits or removes one.
import calls
import editing { Draft }
import time { Date }
import widgets/dialog
import ../../share/trip { Trip }
import ../../src/away { ListedTrip }
import ./layout { Field }
import ./removal { Removal }

pub view NewTripDialog(today: Date, on.close) {
  var draft = Draft<Trip>.blank().preset((edit new) => new.days.first.set(today))

  <dialog.Dialog aria-label="New trip" on.close={on.close()}>
    <form
      edits={edit @draft}
      key={1}
      on.submit={
        await Server.away.add(form)
        on.close()
      }
    >
      <h2>"When are you away?"</h2>
      <TripFields draft={edit @draft}/>
      <footer>
        <button type="button" on.click={on.close()}>"Cancel"</button>
        <button class="primary">"Add trip"</button>
      </footer>
    </form>
  </dialog.Dialog>
}

pub view TripEditor(listed: ListedTrip, on.close) {
  live decision = calls.deciding_on(listed)
  var draft = Draft.of(listed.trip)
  var is_removing = false

  <Removal
    is_asking={edit @is_removing}
    record={:trip(@decision.seen)}
    draft={edit @draft}
    untouched={Draft.of(listed.trip)}
    question="Remove this trip?"
    detail="Its days will count as days at home."
  />
  <dialog.Dialog aria-label="Edit trip" on.close={on.close()}>
    <form
      edits={edit @draft}
      key={listed.id}
      on.submit={
        await Server.away.change(listed.id, form)
        on.close()
      }
    >
      <h2>"Edit trip"</h2>
      <TripFields draft={edit @draft}/>
      <footer>
        <button type="button" class="ghost danger apart" on.click={@is_removing = true}>
          "Remove trip"
        </button>
        <button type="button" on.click={on.close()}>"Cancel"</button>
        <button class="primary">"Save"</button>
      </footer>
    </form>
  </dialog.Dialog>
}

view TripFields(edit draft: Draft<Trip>) {
  <div class="pair">
    <Field label="First day away" type="date" value={edit @draft.days.first} required/>
    <Field label="Last day away" type="date" value={edit @draft.days.last} required/>
  </div>
  <Field label="Note (optional)" value={edit @draft.note} hint="Your housemates will see this."/>
}
