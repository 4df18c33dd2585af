// Each screen follows the house's changes, and none of those may disturb a form that's in use.
import test_tabs { css, role }
import server/scenarios { move_clock, wait }
import ./helpers { add_chore, go_away, id_of, listed, mark_done, moved_in, organizer, own_trips }
import ./main { play }
import ./people

with scenarios, test_tabs

table Form    | address: Str | opener: Str?  | field: Str {
  new_trip    | "/away"      | "Add a trip"  | "Note (optional)"
  todays_trip | "/away"      | "Edit Mar 1"  | "Note (optional)"
  sixth_trip  | "/away"      | "Edit Mar 6"  | "Note (optional)"
  new_chore   | "/chores"    | "Add a chore" | "Note (optional)"
  saved_chore | "/chores"    | "Edit Bins"   | "Note (optional)"
  invitation  | "/house"     | none          | "Their name"
  settings    | "/house"     | none          | "House name"
  own_name    | "/account"   | none          | "Your name"
}

type Event = trip_added | chore_done | moves | midnight

test "what you've typed in a form stays there, whatever happens in the house meanwhile" {
  set_time_limit(5m)
  (form, event) = (each(Form.all), each(Event.all))
  play(() => {
    (ann, bo) = (organizer(), moved_in("Bo"))
    add_chore(ann, "Bins", 2)
    for day in 1..=6 { go_away(ann, day, day) }
    tab = ann.open_tab(form.address)
    if form.opener is some(button) { tab.click(button) }
    tab.type(form.field, "Half typed")
    match event {
      :trip_added => go_away(bo, 2, 2)
      :chore_done => _ = mark_done(bo, "Bins")
      :moves => {
        _ = moved_in("Cy")
        ann.send(Server.people.move_out(id_of(ann, "Bo")))
      }
      :midnight => move_clock(24h)
    }

    wait(2m)
    expect tab.value(form.field) == "Half typed"
  })
}

test "what you've typed stays if a removal fails, and isn't reported as lost once it works" {
  (form, opener) = each((Form.saved_chore, "Remove chore"), (Form.todays_trip, "Remove trip"))
  play(() => {
    ann = organizer()
    add_chore(ann, "Bins", 2)
    go_away(ann, 1, 1)
    tab = ann.open_tab(form.address)
    if form.opener is some(button) { tab.click(button) }
    tab.type(form.field, "Half typed")
    tab.set_network(:offline)
    for target in [opener, "Remove"] { tab.click(target) }
    wait(1m)
    expect tab.value(form.field) == "Half typed"

    tab.set_network(:ok)
    wait(1m)
    for target in [opener, "Remove"] { tab.click(target) }
    expect not tab.is_visible(opener) and not tab.screen().contains("Half typed")
  })
}

test "what you've typed stays, and can be saved, however often you cancel a removal" {
  (form, remover) = each((Form.saved_chore, "Remove chore"), (Form.todays_trip, "Remove trip"))
  play(() => {
    ann = organizer()
    add_chore(ann, "Bins", 2)
    go_away(ann, 1, 1)
    tab = ann.open_tab(form.address)
    if form.opener is some(button) { tab.click(button) }
    tab.type(form.field, "Upstairs")
    for _ in 0..2 {
      tab.click(remover)
      expect tab.is_visible(role(:button, "Remove"))
      tab.click(css("dialog:not(:has(input)) button", text: "Cancel"))
      expect not tab.is_visible(role(:button, "Remove")) and tab.value(form.field) == "Upstairs"
    }

    tab.click("Save")
    expect [listed(ann, "Bins").chore.note, own_trips(ann)[0].trip.note]
      == if form is :saved_chore { ["Upstairs", ""] } else { ["", "Upstairs"] }
  })
}
