// What an organizer decides about the house as a whole.
import ./rota { Sharing }

pub type HouseName = Text
  where not it.is_blank() and it.char_count() <= 40, "Name the house, in up to 40 characters."

// `zone` is a time zone's name, such as Europe/Dublin.
//
// The form that sets up a house starts with `spread_out` chosen, and always sends its choice. The
// default here is what houses used to start with. It stays so that a call which leaves `sharing`
// out still means what it did.
pub data Settings { name: HouseName, zone: Text, sharing: Sharing = :earned_only }
