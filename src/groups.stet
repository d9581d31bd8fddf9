// Named groups of plants, and the file that lists them.
import ./alignment { Alignment }
import ./naming { as_read, search_key }
import ./text_file

pub data Group { name: Text, rows: List<Size> }

// A group's name, as one line of the file spells it.
pub data Mention { name: Text, line: Int }

pub type BadLine =
  | not_utf8(line: Int)
  | not_a_pair(line: Int)
  | no_such_plant(line: Int, name: Text)
  | mixed_case(first: Mention, later: Mention)
  | mixed_separators(comma_line: Int, tab_line: Int)

pub fn BadLine.message(self) -> Text {
  match self {
    :not_utf8(line) => "line {line}: {text_file.not_utf8}"
    :not_a_pair(line) => "line {line}: expected a plant's name, a tab or a comma, and a group"
    :no_such_plant(line, name) => "line {line}: the alignment has no plant named {name}"
    :mixed_case(first, later) => {
      both = [first, later].map(mention => "{mention.name} on line {mention.line}").join(" and ")
      "the groups {both} differ only in case"
    }
    :mixed_separators(comma_line, tab_line) => {
      advice = "Use one or the other, and check the spelling of any name that has a tab in it"
      "line {comma_line} is split at a comma, but line {tab_line} at a tab. {advice}"
    }
  }
}

// Reads lines such as "Quercus_robur,oaks". A slip that can be seen is refused, since a plant
// that's silently left out of its group could make a column seem to separate it.
pub fn parse(contents: [u8], aligned: Alignment) -> List<Group> {
  // No two groups have names that a search can't tell apart.
  claim if succeeds {
    every index, group in result {
      every earlier in result[..index] { search_key(earlier.name) != search_key(group.name) }
    }
  }

  roster = Roster.of(aligned)
  has_comments = not roster.names.any(name => name.starts_with("#"))
  var separators = Separators {}, listing = Listing {}
  for index, bytes in text_file.lines(contents) {
    line = index + 1
    text = entry_text(bytes, line, has_comments) else continue
    separator = separator_in(text, roster)
    (plant, group) = split_pair(text, separator) else fail BadLine.not_a_pair(line)
    separators.add(separator, line)
    rows = roster.rows_meant_by(plant)
    if rows.is_empty() { fail BadLine.no_such_plant(line, plant) }
    listing.add(Mention { name: group, line }, rows)
  }

  listing.rows_by_group.map((name, rows) => Group { name, rows: rows.keys().sorted() })
}

// Returns what a line says, or none if it's blank or a comment. A comment needn't be readable.
fn entry_text(bytes: [u8], line: Int, has_comments: Bool) -> Text? {
  decoded = text_file.decode(bytes).map(text => naming.without_invisible(text))
  seen: [u8] = if decoded is some(text) { text.bytes } else { bytes }
  if has_comments and seen.starts_with("#") { return none }
  text = decoded else fail BadLine.not_utf8(line)
  if text.is_blank() { none } else { "{text.trim()}" }
}

// A line is split at a tab if it has one outside a plant's whole name, and otherwise at a comma.
fn separator_in(text: Str, roster: Roster) -> Ascii {
  outside_name = match text.cut_last(',') {
    (name, some(rest)) if roster.has_name_with_tabs(name) => rest
    else => text
  }

  if outside_name.has('\t') { '\t' } else { ',' }
}

// The last separator counts, since names from GenBank often have commas.
fn split_pair(text: Str, separator: Ascii) -> (Str, Text)? {
  (before, after) = text.cut_last(separator)
  (plant, group) = (before.trim(), as_read(try after))
  if plant.is_empty() or group.is_empty() { none } else { (plant, group) }
}

// The line where each separator was first used.
type Separators { first_lines: Map<Ascii, Int> = Map() }

// Fails once the file has used both.
fn Separators.add(edit self, separator: Ascii, line: Int) {
  _ = @first_lines.get_or_insert(separator, line)
  if @first_lines.get(',') is some(comma_line) and @first_lines.get('\t') is some(tab_line) {
    fail BadLine.mixed_separators(comma_line, tab_line)
  }
}

// The groups so far. `first_mentions` goes by their names as a search sees them.
type Listing {
  rows_by_group: Map<Text, Set<Size>> = Map(),
  first_mentions: Map<Text, Mention> = Map(),
}
  claim every name, _ in @rows_by_group {
    @first_mentions.get(search_key(name)) is some(first) and first.name == name
  }

// Fails if an earlier line gave the group's name in another case.
fn Listing.add(edit self, group: Mention, rows: [Size]) {
  first = @first_mentions.get_or_insert(search_key(group.name), group)
  if first.name != group.name { fail BadLine.mixed_case(first, group) }
  @rows_by_group.get_or_insert(group.name, Set()).extend(rows)
}

// The plants that a line can name. `names` has each one's name as it's read, which is too slow to
// work out again for every line.
type Roster { aligned: read Alignment, names: List<Text> }

fn Roster.of(aligned: Alignment) -> Roster {
  Roster { aligned, names: aligned.plants.map(plant => as_read(plant.name)) }
}

// A plant goes by its whole name or, if none has that name, by the first word, which is FASTA's id.
fn Roster.rows_meant_by(self, name: Str) -> List<Size> {
  exact = @rows_with_whole_name(name)
  if not exact.is_empty() { return exact }
  id = as_read(name)
  @aligned.all_rows().filter(row => @names[row].words().first() == id)
}

fn Roster.rows_with_whole_name(self, name: Str) -> List<Size> {
  wanted = as_read(name)
  @aligned.all_rows().filter(row => @names[row] == wanted)
}

// Whether this has tabs, and is the whole name of a plant that has them between the same words.
fn Roster.has_name_with_tabs(self, name: Str) -> Bool {
  name.has('\t') and @rows_with_whole_name(name)
    .any(row => { naming.have_same_tabs(@aligned.plants[row].name, name) })
}
