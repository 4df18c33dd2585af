// Compares housemates' names, and chores' titles.
import unicode

// A screen shows a run of spaces as one, and some characters not at all.
pub fn are_alike(one: Str, another: Str) -> Bool { key_of(one) == key_of(another) }

fn key_of(name: Str) -> Text {
  visible = unicode.split_where(name, unicode.is_default_ignorable).join("")
  unicode.name_key(unicode.words(visible).join(" "))
}
