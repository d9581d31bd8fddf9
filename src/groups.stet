// Named groups of plants, which come from a file or from a search of the plants' names.
import unicode
import ./alignment { Alignment }
import ./text_file

pub data Group { name: Text, rows: List<Size> }

pub type BadLine = not_a_pair(line: Int) | no_such_plant(line: Int, name: Text)

pub fn BadLine.message(self) -> Text {
  match self {
    :not_a_pair(line) => "line {line}: expected a plant's name, a tab or a comma, and a group"
    :no_such_plant(line, name) => "line {line}: the alignment has no plant named {name}"
  }
}

// Reads lines such as "Quercus_robur,oaks". A misspelled name is refused, since a plant that's
// silently left out of its group could make a column seem to separate it.
pub fn parse(contents: [u8], aligned: Alignment) -> List<Group> {
  var rows_by_group = Map<Text, Set<Size>>()
  has_comments = not aligned.plants.any(plant => plant.name.starts_with("#"))
  for index, bytes in text_file.lines(contents) {
    line = text_file.decode(bytes)
    if line.is_blank() or (has_comments and line.starts_with("#")) { continue }
    (plant, group) = split_pair(line.trim(), aligned) else fail BadLine.not_a_pair(index + 1)
    rows = rows_named(aligned, plant)
    if rows.is_empty() { fail BadLine.no_such_plant(index + 1, plant) }
    rows_by_group.get_or_insert(group, Set()).extend(rows)
  }

  rows_by_group.map((name, rows) => Group { name, rows: rows.keys().sorted() })
}

// The last separator counts, since names from GenBank often have commas.
fn split_pair(line: Str, aligned: Alignment) -> (Str, Text)? {
  (before, after) = line.cut_last(if is_tab_separated(line, aligned) { '\t' } else { ',' })
  (plant, group) = (before.trim(), as_read(try after))
  if plant.is_empty() or group.is_empty() { none } else { (plant, group) }
}

// A tab comes before the group, unless it's inside a plant's whole name, which a comma follows.
fn is_tab_separated(line: Str, aligned: Alignment) -> Bool {
  if not line.has('\t') { return false }
  (name, some(rest)) = line.cut_last(',') else return true
  rest.has('\t') or not aligned.plants.any(plant => plant.name == name.trim())
}

// A plant goes by its whole name or, if none has that name, by the first word, which is FASTA's id.
fn rows_named(aligned: Alignment, name: Str) -> List<Size> {
  exact = aligned.all_rows().filter(row => aligned.plants[row].name == name)
  if not exact.is_empty() { return exact }
  aligned.all_rows().filter(row => aligned.plants[row].name.words().first() == name)
}

// Evens out what a reader can't tell apart: kinds of spacing, and the ways to save an accent.
fn as_read(name: Str) -> Text { unicode.nfc(unicode.words(name).join(" ")) }

// Whether a name has this text in it, in any case.
pub fn is_found(name: Str, text: Str) -> Bool {
  unicode.name_key(as_read(name)).contains(unicode.name_key(as_read(text)))
}

// The plants whose names have this text in them.
pub fn search(aligned: Alignment, text: Str) -> Group {
  claim every row, plant in aligned.plants { result.rows.has(row) == is_found(plant.name, text) }

  rows = aligned.all_rows().filter(row => is_found(aligned.plants[row].name, text))
  Group { name: "*{text}*", rows }
}
