// Someone on the organizers' list of people, with a menu of what can be done to their account.
import avatar { Avatar }
import icons { Icon }
import widgets/dialog
import widgets/menus { Menu, MenuItem }
import ../../share/words
import ../../src/people { Person }

// `invitees` have yet to accept an invitation from this person.
pub view PersonRow(person: Person, invitees: [Person]) {
  <li tabindex="-1">
    <Avatar name={person.name}/>
    <div class="titled"><strong>{person.name}</strong><small>{person.email}</small></div>
    if person.role is :organizer { <span class="badge primary">"Organizer"</span> }
    match person.status {
      :invited => <span class="badge warning">"Invited"</span>
      :expected => <span class="badge warning">"Not moved in yet"</span>
      :moved_out => <span class="badge">"Moved out"</span>
      :living_here => {}
    }
    if not person.is_me { <PersonMenu person={person} invitees={invitees}/> }
  </li>
}

view PersonMenu(person: Person, invitees: [Person]) {
  <Menu aria-label="Change {person.name}" class="ghost icon">
    view label() { <Icon name={icons.ellipsis}/> }
    match person.status {
      :invited => <MenuItem on.click={await Server.people.withdraw(person.id)}>
        "Withdraw invitation"
      </MenuItem>
      :moved_out => <MenuItem on.click={await Server.people.let_back_in(person.id)}>
        "Let back in"
      </MenuItem>
      :expected | :living_here => {
        if person.role is :organizer {
          <MenuItem on.click={await Server.people.set_role(person.id, :housemate)}>
            "Make an ordinary housemate"
          </MenuItem>
        } else {
          <MenuItem on.click={promote(person)}>"Make an organizer"</MenuItem>
        }
        <MenuItem on.click={move_out(person, invitees)}>"Move out"</MenuItem>
      }
    }
  </Menu>
}

action promote(person: Person) {
  skip if running

  detail = "They'll be able to change the chores, and to move anyone out, including you."
  if await dialog.confirm("Make {person.name} an organizer?", detail, accept: "Make organizer") {
    await Server.people.set_role(person.id, :organizer)
  }
}

action move_out(person: Person, invitees: List<Person>) {
  skip if running

  detail =
    "They'll be signed out and handed no more chores. What they've done stays in the history."
  if await dialog.confirm(
    "Move {person.name} out?",
    withdrawal_notice(invitees) + detail,
    accept: "Move them out",
    is_destructive: true,
  ) {
    await Server.people.move_out(person.id, named: invitees.map(it => it.id))
  }
}

fn withdrawal_notice(invitees: [Person]) -> Text {
  if invitees.is_empty() { return "" }
  noun = if invitees.size == 1 { "invitation" } else { "invitations" }
  "Their {noun} to {words.list(invitees.map(it => it.name))} will be withdrawn. "
}
