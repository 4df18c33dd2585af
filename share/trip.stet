// Some days that a housemate is away, as they enter them.
import ./days { Span }

pub type TripNote = Text where it.char_count() <= 60, "Keep the note to 60 characters."
pub data Trip { days: Span, note: TripNote = "" }
