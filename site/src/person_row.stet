// Someone on the organizers' list of people, with a menu of what can be done to their account.
import avatar { Avatar }
import icons { Icon }
import widgets/menus { Menu, MenuItem }
import ../../share/words
import ../../src/people { Person }
import ./questions { Confirmation }

// `invitees` have yet to accept an invitation from this person.
pub view PersonRow(person: Person, invitees: [Person]) {
  <li tabindex="-1">
    <Avatar name={person.name}/>
    <div class="titled"><strong>{person.name}</strong><small>{person.email}</small></div>
    if person.role is :organizer { <span class="badge primary">"Organizer"</span> }
    match person.status {
      :invited => <span class="badge warning">"Invited"</span>
      :expected => <span class="badge warning">"Not moved in yet"</span>
      :moved_out => <span class="badge">"Moved out"</span>
      :living_here => {}
    }
    if not person.is_me { <PersonMenu person={person} invitees={invitees}/> }
  </li>
}

view PersonMenu(person: Person, invitees: [Person]) {
  var is_promoting = false
  var is_moving_out = false
  var named: List<Person> = []  // the invitees, as they were when the confirmation opened

  <Confirmation
    is_asking={edit @is_promoting}
    question="Make {person.name} an organizer?"
    detail="They'll be able to change the chores, and to move anyone out, including you."
    accept="Make organizer"
    is_destructive={false}
    on.accept={await Server.people.set_role(person.id, :organizer)}
  />
  <Confirmation
    is_asking={edit @is_moving_out}
    question="Move {person.name} out?"
    detail={what_moving_out_does(person, @named)}
    accept="Move them out"
    on.accept={await Server.people.move_out(person.id, named: @named.map(it => it.id))}
  />
  <Menu aria-label="Change {person.name}" class="ghost icon">
    view label() { <Icon name={icons.ellipsis}/> }
    match person.status {
      :invited => <MenuItem on.click={await Server.people.withdraw(person.id)}>
        "Withdraw invitation"
      </MenuItem>
      :moved_out => <MenuItem on.click={await Server.people.let_back_in(person.id)}>
        "Let back in"
      </MenuItem>
      :expected | :living_here => {
        if person.role is :organizer {
          <MenuItem on.click={await Server.people.set_role(person.id, :housemate)}>
            "Make an ordinary housemate"
          </MenuItem>
        } else {
          <MenuItem on.click={@is_promoting = true}>"Make an organizer"</MenuItem>
        }
        <MenuItem
          on.click={
            @named = invitees
            @is_moving_out = true
          }
        >
          "Move out"
        </MenuItem>
      }
    }
  </Menu>
}

fn what_moving_out_does(person: Person, invitees: [Person]) -> Text {
  rest = "be signed out and handed no more chores. What they've done stays in the history."
  if invitees.is_empty() { return "They'll {rest}" }
  noun = if invitees.size == 1 { "invitation" } else { "invitations" }
  names = words.list(invitees.map(it => it.name))
  "Their {noun} to {names} will be withdrawn. {person.name} will {rest}"
}
