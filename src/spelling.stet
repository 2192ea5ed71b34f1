// Decides which spellings are one name. If "A" and "a" were two bogies, the bogie limit would
// silently stop applying between them.
import unicode

// A tab or a line break is a control character too, but it counts as a space.
fn is_invisible(char: Char) -> Bool {
  unicode.is_default_ignorable(char)
    or (unicode.category(char) is :control | :format and not char.is_space())
}

// Text that's pasted into a spreadsheet can bring invisible characters and odd spaces with it.
// Names that differ only in those look the same there, so they have the same key.
pub fn spelling_key(name: Str) -> Text {
  var visible = ""
  for char in name.chars {
    if not is_invisible(char) { visible.push_char(char) }
  }

  unicode.name_key(unicode.words(visible).join(" "))
}

pub fn is_blank(cell: Str) -> Bool { spelling_key(cell).is_empty() }

// The names of one kind that have been seen so far, such as a vehicle's bogies.
pub type Spellings { first_by_key: Map<Text, Text> }

pub fn Spellings.new() -> Spellings { Spellings { first_by_key: Map() } }

// Returns this name as it was first spelled, or none if it's blank.
pub fn Spellings.first_spelling(edit self, name: Str) -> Text? {
  key = spelling_key(name)
  if key.is_empty() { none } else { @first_by_key.get_or_insert(key, name) }
}
