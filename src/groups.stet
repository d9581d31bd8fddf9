// Named groups of plants, and the file that lists them.
import ./alignment { Alignment }
import ./naming { as_read, search_key }
import ./text_file

pub data Group { name: Text, rows: List<Size> }

// A group's name, as one line of the file spells it.
pub data Mention { name: Text, line: Int }

pub type BadLine =
  | not_utf8(line: Int)
  | not_a_pair(line: Int)
  | no_such_plant(line: Int, name: Text)
  | mixed_case(first: Mention, later: Mention)
  | mixed_separators(comma_line: Int, tab_line: Int)

pub fn BadLine.message(self) -> Text {
  match self {
    :not_utf8(line) => "line {line}: {text_file.not_utf8}"
    :not_a_pair(line) => "line {line}: expected a plant's name, a tab or a comma, and a group"
    :no_such_plant(line, name) => "line {line}: the alignment has no plant named {name}"
    :mixed_case(first, later) => {
      both = [first, later].map(mention => "{mention.name} on line {mention.line}").join(" and ")
      "the groups {both} differ only in case"
    }
    :mixed_separators(comma_line, tab_line) => {
      advice = "Use one or the other, and check the spelling of any name that has a tab in it"
      "line {comma_line} is split at a comma, but line {tab_line} at a tab. {advice}"
    }
  }
}

// Reads lines such as "Quercus_robur,oaks". A slip that can be seen is refused, since a plant
// that's silently left out of its group could make a column seem to separate it.
pub fn parse(contents: [u8], aligned: Alignment) -> List<Group> {
  // No two groups have names that a search can't tell apart.
  claim if succeeds {
    every index, group in result {
      every earlier in result[..index] { search_key(earlier.name) != search_key(group.name) }
    }
  }

  var rows_by_group = Map<Text, Set<Size>>(), first_mentions = Map<Text, Mention>()
  var first_splits = Map<Ascii, Int>()  // the line where each separator was first used
  names = aligned.plants.map(plant => as_read(plant.name))
  has_comments = not names.any(name => name.starts_with("#"))
  for index, bytes in text_file.lines(contents) {
    invariant every name, _ in rows_by_group {
      first_mentions.get(search_key(name)) is some(known) and known.name == name
    }

    decoded = text_file.decode(bytes) else {
      if has_comments and bytes.starts_with("#") { continue }
      fail BadLine.not_utf8(index + 1)
    }

    line = naming.without_invisible(decoded)
    if line.is_blank() or (has_comments and line.starts_with("#")) { continue }
    separator: Ascii = if is_tab_separated(line.trim(), aligned, names) { '\t' } else { ',' }
    (plant, group) = split_pair(line.trim(), separator) else fail BadLine.not_a_pair(index + 1)
    _ = first_splits.get_or_insert(separator, index + 1)
    if first_splits.get(',') is some(comma_line) and first_splits.get('\t') is some(tab_line) {
      fail BadLine.mixed_separators(comma_line, tab_line)
    }

    rows = rows_named(aligned, names, plant)
    if rows.is_empty() { fail BadLine.no_such_plant(index + 1, plant) }

    mention = Mention { name: group, line: index + 1 }
    first = first_mentions.get_or_insert(search_key(group), mention)
    if first.name != group { fail BadLine.mixed_case(first, mention) }
    rows_by_group.get_or_insert(group, Set()).extend(rows)
  }

  rows_by_group.map((name, rows) => Group { name, rows: rows.keys().sorted() })
}

// The last separator counts, since names from GenBank often have commas.
fn split_pair(line: Str, separator: Ascii) -> (Str, Text)? {
  (before, after) = line.cut_last(separator)
  (plant, group) = (before.trim(), as_read(try after))
  if plant.is_empty() or group.is_empty() { none } else { (plant, group) }
}

// A tab comes before the group, unless it's inside a plant's whole name, which a comma follows.
// That plant must have its tabs between the same words.
fn is_tab_separated(line: Str, aligned: Alignment, names: [Text]) -> Bool {
  if not line.has('\t') { return false }
  (name, some(rest)) = line.cut_last(',') else return true
  if rest.has('\t') { return true }
  rows = rows_with_name(aligned, names, name)
  not rows.any(row => naming.have_same_tabs(aligned.plants[row].name, name))
}

// A plant goes by its whole name or, if none has that name, by the first word, which is FASTA's id.
fn rows_named(aligned: Alignment, names: [Text], name: Str) -> List<Size> {
  exact = rows_with_name(aligned, names, name)
  if not exact.is_empty() { return exact }
  id = as_read(name)
  aligned.all_rows().filter(row => names[row].words().first() == id)
}

// `names` has each plant's name as it's read, which is too slow to work out again for every line.
fn rows_with_name(aligned: Alignment, names: [Text], name: Str) -> List<Size> {
  wanted = as_read(name)
  aligned.all_rows().filter(row => names[row] == wanted)
}
