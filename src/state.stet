// What the server saves. Rows are held in memory, and each change is synced to a log on disk before
// the reply is sent.
import time { Date }
import tzdata
import server/members
import server/private_rows { Private }
import server/saved_state
import server/store
import ../share/chore { Chore, DoneOn, Points }
import ../share/days
import ../share/settings { Settings }
import ../share/trip { Trip }
import ./housemate { Housemate }
import ./order_rules
import ./roles { Role }
import ./rules

part rule_list

// A form shows the message that follows each `where`.
pub type UserName = Text
  where not it.is_blank() and it.char_count() <= 40, "Enter a name of up to 40 characters."

// `held_at` is the date that the house had reached, if a new time zone would have set it back.
pub data House { settings: Settings, held_at: Date? = none }

// `round` counts the times that the chore has come around, starting from 0, but not those that were
// skipped. Nor does skipping change the saved due date, so read that through `Chore.as_of`.
// A mark or an edit saves the date that's shown, so `skipped_on` remembers a turn that had been
// skipped the day before, which can still be marked.
pub data SavedChore {
  chore: Chore,
  round: Int = 0,
  skipped_on: Date? = none,
  added_on: Date? = none,  // This is none for a chore from before that date was saved.
  old_points: OldPoints? = none,
}

// What a chore was worth before the day of its latest edit.
pub data OldPoints { points: Points, edited_on: Date }

pub fn SavedChore.points_for(self, done_on: DoneOn, today: Date) -> Points {
  // The rules call this too. They keep the answer for yesterday from changing during the day.
  claim if done_on is :today or @added_on == today or @old_points?.edited_on != today {
    result == @chore.points
  }

  earlier = @old_points else return @chore.points
  is_earlier = done_on is :yesterday and earlier.edited_on == today and @added_on != today
  if is_earlier { earlier.points } else { @chore.points }
}

pub fn SavedChore.as_of(self, today: Date) -> SavedChore {
  yesterday = DoneOn.yesterday.date(today)
  skipped_on = if @chore.was_skipped_on(yesterday) { some(yesterday) } else { @skipped_on }
  SavedChore { ..self, chore: @chore.as_of(today), skipped_on }
}

// Whether a mark was entered on the day that the chore was done. One for a skipped turn was a day
// late too, but didn't take the turn that was open.
pub type Timing = same_day | day_late | skipped_turn

// One housemate's word that they did one round of a chore. It keeps the chore's title and points,
// which may change later. It also keeps when the chore was due, for two reasons. A mark on a late
// chore covers yesterday (yesterday.stet), and taking one back restores a date (mark_order.stet).
pub data Mark {
  person_id: Text,
  title: Text,
  points: Points,
  day: Date,     // when the chore was done
  time: Moment,  // when the mark was entered
  was_due: Date,
  timing: Timing = :same_day,
  inherited: OldDates? = none,  // from the marks just before it that have been taken back
}

// When a chore would be due without a mark. mark_order.stet says why that takes two dates.
pub data OldDates { due: Date, due_that_day: Date }

pub fn Mark.entered_on(self) -> Date {
  if @timing is :same_day { @day } else { days.after(@day, 1) }
}

pub fn Mark.done_on(self) -> DoneOn {
  if @timing is :same_day { :today } else { :yesterday }
}

pub data MarkIndexes { day: store.Index<Date>, chore_and_day: store.Index<(Text, Date)> }

pub MarkIndexes is store.Indexes<(Text, Int), Mark> {
  fn add_keys(edit self, key: (Text, Int), mark: Mark) {
    @day.add(mark.day)
    @chore_and_day.add((key.0, mark.day))
  }
}

// `backdated_on` is when the trip was last given days that had already passed.
pub data SavedTrip { trip: Trip, backdated_on: Date? = none }

pub data InvitationIndexes { sender: store.Index<Text> }

pub InvitationIndexes is store.Indexes<Text, Text> {
  fn add_keys(edit self, _invitee_id: Text, sender_id: Text) { @sender.add(sender_id) }
}

pub type State {
  pub house: House? = none,  // This is none until an organizer has set the house up.

  // By user id. Show these to others, and not email addresses.
  pub names: store.Table<Text, UserName> = store.Table(),
  pub housemates: store.Table<Text, Housemate> = store.Table(),  // by user id
  pub chores: store.Table<Text, SavedChore> = store.Table(),     // by id

  // The id of whoever last invited someone, by that person's id. Their account says whether they've
  // accepted.
  pub invited_by: store.Table<Text, Text, store.InMemory, InvitationIndexes> = store.Table(),

  // By chore id and round, so there's only room for one mark each time that a chore comes around.
  pub marks: store.Table<(Text, Int), Mark, store.InMemory, MarkIndexes> = store.Table(),
  pub points: store.Table<Text, Int> = store.Table(),  // each housemate's total, by user id

  // By user id and id. These are private, since they tell when the house will be empty.
  pub trips: store.Table<(Text, Text), Private<SavedTrip>> = store.Table(),
}

pub State is store.Tables

// The date in the house, which is the only one that the app goes by.
pub fn State.today(self, now: Moment) -> Date {
  house = @house else return time.date(now)
  zone = tzdata.load(house.settings.zone) else panic("a zone is checked before it's saved")
  local = zone.to_local(now).date
  max(local, house.held_at else local)
}

pub fn State.name_of(self, user_id: Str) -> Text { @names.get(user_id) else "" }
pub fn State.points_of(self, user_id: Str) -> Int { @points.get(user_id) else 0 }

pub fn State.lives_here(self, user_id: Str) -> Bool {
  @housemates.get(user_id) is some(person) and person.moved_out is none
}

// The ids of those who live here, in the order that they were invited.
pub fn State.residents(self) -> List<Text> {
  claim every id: Text { result.has(id) == @lives_here(id) }
  claim every later in 0..result.size {
    every earlier in 0..later { result[earlier] < result[later] }
  }

  @housemates.all().keys().filter(id => @lives_here(id))
}

pub const database = saved_state.Database<State>.new()

// Users sign in with an email address that they've shown is theirs. Their session is in a cookie.
pub const store_options: saved_state.Options = saved_state.Options {
  members: members.Options {
    token_transport: :cookie,
    names: :confirmed_emails,
    // This lets one organizer demote another, or move them out.
    top_role: Role.organizer.rank(),
  },
}
