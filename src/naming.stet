// What's known about the names of plants and groups: which are the same, and how they're shown.
import unicode

// Leaves out the characters that don't show, such as a zero-width space or a soft hyphen.
pub fn without_invisible(text: Str) -> Text {
  unicode.split_where(text, char => unicode.is_default_ignorable(char)).join("")
}

// Evens out what a reader can't tell apart: invisible characters, kinds of spacing, and the ways to
// save an accent. The invisible ones go first, as one may stand between a letter and its accent.
pub fn as_read(name: Str) -> Text {
  unicode.nfc(unicode.words(without_invisible(name)).join(" "))
}

// A name as a search sees it, which evens out its case too.
pub fn search_key(name: Str) -> Text { unicode.name_key(as_read(name)) }

// Whether two names have their tabs between the same words.
pub fn have_same_tabs(one: Str, other: Str) -> Bool { between_tabs(one) == between_tabs(other) }

fn between_tabs(name: Str) -> List<Text> {
  name.split('\t').map(part => as_read(part)).filter(part => not part.is_empty())
}

// Whether there's nothing here for a reader to see.
pub fn is_blank(text: Str) -> Bool { without_invisible(text).is_blank() }

// A name as the screen shows it. A tab's own width would depend on where it falls.
pub fn as_shown(name: Str) -> Text { name.replace("\t", " ") }
