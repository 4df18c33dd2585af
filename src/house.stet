// Setting up the house, and moving in.
import calls { Edit }
import time { Date }
import tzdata
import server/backend { Now, Staff, Tx, User }
import ../share/settings { Settings }
import ./access
import ./account { UserName }
import ./housemate { Housemate }
import ./names
import ./state { House, State }

// What anyone with an account may know, even before they move in.
pub data Me { name: UserName, is_organizer: Bool, house: Settings?, today: Date }

export query me(user: User, now: Now, db: State) -> Me {
  Me {
    name: db.names.get(user.id) else panic("every account is given a name"),
    is_organizer: access.is_organizer(user),
    house: db.house?.settings,
    today: db.today(now),
  }
}

export query zones(_: Staff) -> List<Text> { tzdata.names() }

// The first organizer names the house, and moves in.
export mutation set_up(_: Staff, edit db: State, edit tx: Tx, my_name: UserName, house: Settings) {
  if db.house is not none { fail calls.invalid("The house has been set up already.") }
  save_settings(edit db, house)
  add_housemate(edit db, tx, my_name)
}

export mutation change(_: Staff, edit db: State, edit tx: Tx, typed: Edit<Settings>) -> Settings {
  access.check_lives_here(db, tx.user_id)
  house = typed.over(settings_of(db))
  reached = db.today(tx.now)
  save_settings(edit db, house)
  if db.today(tx.now) < reached { db.house = House { settings: house, held_at: reached } }
  house
}

// This is apart from accepting an invitation, which someone may do weeks before they arrive.
export mutation move_in(_: User, edit db: State, edit tx: Tx, my_name: UserName) {
  _ = settings_of(db)
  add_housemate(edit db, tx, my_name)
}

export mutation rename_me(user: User, edit db: State, typed: Edit<UserName>) -> UserName {
  viewer = access.viewer(db, user)
  name = typed.over(db.names.get(viewer.id) else panic("every account is given a name"))
  save_name(edit db, viewer.id, name)
  name
}

pub fn settings_of(db: State) -> Settings {
  db.house?.settings else fail calls.invalid("An organizer has to set up the house first.")
}

fn save_settings(edit db: State, house: Settings) {
  if tzdata.load(house.zone) is none { fail calls.invalid("Choose a time zone from the list.") }
  db.house = House { settings: house }
}

fn add_housemate(edit db: State, tx: Tx, name: UserName) {
  if db.lives_here(tx.user_id) { fail calls.invalid("You've moved in already.") }
  save_name(edit db, tx.user_id, name)
  today = db.today(tx.now)
  var person = db.housemates.get(tx.user_id) else Housemate { moved_in: today }
  person.move_back_in(today)
  db.housemates.put(tx.user_id, person)
}

// With two Sams, each would think that the other had been handed the bins.
fn save_name(edit db: State, user_id: Str, name: UserName) {
  others = db.housemates.all().keys().filter(id => id != user_id)
  if others.any(id => names.are_alike(db.name_of(id), name)) {
    fail calls.invalid("That name has been used in this house. Add an initial, or use a nickname.")
  }

  db.names.put(user_id, name)
}
