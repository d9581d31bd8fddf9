// What the alignment's file and the groups' file have in common: lines, with names in them.

pub fn lines(contents: [u8]) -> List<[u8]> {
  (contents.strip_prefix("\u{feff}") else contents).split('\n').list()
}

// What isn't UTF-8 is read as Latin-1, which has a character for every byte, so that names which
// differ stay different.
pub fn decode(bytes: [u8]) -> Text {
  if bytes.utf8() is some(text) { text } else { Text.from_latin1(bytes) }
}
