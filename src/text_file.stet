// What the alignment's file and the groups' file have in common: lines, with names in them.

// A line ends in LF, CR LF or CR.
pub fn lines(contents: [u8]) -> List<[u8]> {
  var found = List<[u8]>()
  for piece in (contents.strip_prefix("\u{feff}") else contents).split('\n') {
    for line in (piece.strip_suffix("\r") else piece).split('\r') { found.push(line) }
  }

  found
}

// What isn't UTF-8 is read as Latin-1, which has a character for every byte, so that names which
// differ stay different. Returns none if they might not: three of those characters are spaces or
// invisible, so names ignore them, but in another old encoding their bytes are letters.
pub fn decode(bytes: [u8]) -> Text? {
  if bytes.utf8() is some(text) { return "{text}" }
  if bytes.any(byte => byte is 0x85 | 0xa0 | 0xad) { none } else { Text.from_latin1(bytes) }
}

// What to say of a line that `decode` can't read.
pub const not_utf8 = "this isn't UTF-8, so its names could be misread. Save the file as UTF-8"
