// Reading the groups file, and that a file and a search agree on which names are the same.
import ./fasta
import ./search

fn trees() -> Alignment {
  fasta.parse(">oak\nA\n>oak 2\nA\n>MK12.1 Ash, partial cds\nA\n>elm 1\nA\n>elm 2\nA\n>Érable\nA")
}

fn named_plants(names: [Text]) -> Alignment {
  fasta.parse(names.map(name => ">{name}\nA\n").join(""))
}

fn read_groups(contents: Str) -> List<Text> {
  parse(contents, trees()).map(group => "{group.name} {group.rows}")
}

// Returns the message that a file is refused with, which is empty if it opens.
fn refusal(contents: [u8], aligned: Alignment) -> Text {
  _ = parse(contents, aligned) catch e { return e.message() }
  ""
}

expect read_groups("oak 2,old\nelm 1,young\noak , old\n") == ["old [0, 1]", "young [3]"]
expect read_groups("oak 2\told\nelm 1\tyoung\noak \t old\n") == ["old [0, 1]", "young [3]"]
expect read_groups("oak 2,old\nelm 1\tyoung\noak , old\n") fails BadLine.mixed_separators(1, 2)
expect read_groups("\u{feff}# plant,group\r\n\r\noak,old\r\noak,old\r\n") == ["old [0]"]
expect read_groups("# plant,group\roak,old\relm 1,young\r") == ["old [0]", "young [3]"]
expect read_groups("").is_empty()

test "a plant goes by its whole name, or else by its first word" {
  expect read_groups(each("MK12.1,g", "MK12.1 Ash, partial cds,g")) == ["g [2]"]
  expect read_groups("oak,g") == ["g [0]"]
  expect read_groups("elm,g") == ["g [3, 4]"]
}

test "a plant may be in several groups" {
  expect read_groups("oak\told, tall\noak\twild") == ["old, tall [0]", "wild [0]"]
}

test "a plant whose name starts with # isn't taken for a comment" {
  expect parse("#12,hill\noak,hill", fasta.parse(">#12\nG\n>oak\nA"))
    == [Group { name: "hill", rows: [0, 1] }]
}

test "where a name starts with #, a misspelled one is refused and not skipped" {
  expect parse("oak,hill\n#21,hill", fasta.parse(">#12\nG\n>oak\nA")) fails BadLine.no_such_plant(
    2,
    "#21",
  )
}

test "a tab in a plant's name isn't taken for the start of its group" {
  aligned = fasta.parse(">oak\tKew\nA\n>elm\tWisley\nG")
  expect parse("oak\tKew,hill\nelm\tWisley,hill", aligned) == [Group { name: "hill", rows: [0, 1] }]
}

type Member = Int where 0 <= it < 6
type Habitat = hill | fen | yard

// A plant that was left out could make a column seem to separate, and one that was in twice would
// vote twice.
test "each group has just the plants that are listed for it, once each" (
  lines: List<(Member, Habitat)>,
) {
  aligned = trees()
  contents = lines.map(((row, habitat)) => "{aligned.plants[row].name},{habitat.name}\n").join("")
  var in_order = List<Habitat>()
  for (_, habitat) in lines { _ = in_order.push_unique(habitat) }
  expect parse(contents, aligned) == in_order.map(habitat => Group {
    name: habitat.name,
    rows: aligned.all_rows().filter(row => lines.any(line => line.0 == row and line.1 == habitat)),
  })
}

// What means something to one of the two files, and two ordinary letters.
const name_parts = "#\t, >\"ab"

type NamePart = Int where 0 <= it < 8

test "whatever is in a plant's name, its line puts it in its group" (
  lines: List<([NamePart; 3], Habitat)>,
  uses_tabs: Bool,
) {
  if lines.is_empty() { return }
  names = List.filled_by(lines.size, row => {
    "{lines[row].0.map(part => "{Char(name_parts[part])}").join("").trim_start()}{row}"
  })

  aligned = named_plants(names)
  separator = if uses_tabs { "\t" } else { "," }
  listed = List.filled_by(lines.size, row => "{names[row]}{separator}{lines[row].1.name}\n")
  expect parse(listed.join(""), aligned)
    == Set.of(lines.map(line => line.1.name)).keys().map(name => Group {
      name,
      rows: aligned.all_rows().filter(row => lines[row].1.name == name),
    })
}

type Split = at_comma | at_tab | skipped

// Lines that would each be accepted alone.
table Line        | text: Str              | split: Split {
  comma           | "a,hill"               | :at_comma
  comma_and_space | "\ta\t,hill\t"         | :at_comma
  tab_in_name     | "b\tKew,hill"          | :at_comma
  comma_in_name   | "c, wild,fen"          | :at_comma
  tab             | "a\thill"              | :at_tab
  two_tabs        | "b\tKew\thill"         | :at_tab
  comma_in_group  | "c, wild\thill, north" | :at_tab
  misspelled      | "b\tKwe,hill"          | :at_tab
  comment         | "# plant\tgroup"       | :skipped
  other_comment   | "# plant,group"        | :skipped
  blank           | "\t"                   | :skipped
}

test "a file opens just if all of its lines are split the same way" (lines: List<Line>) {
  aligned = fasta.parse(">a\nA\n>b\tKew\nA\n>c, wild\nA")
  message = refusal(lines.map(line => line.text).join("\n"), aligned)
  first_comma = lines.find_where(line => line.split is :at_comma)
  first_tab = lines.find_where(line => line.split is :at_tab)
  if first_comma is some(comma) and first_tab is some(tab) {
    expect message.starts_with("line {comma + 1} is split at a comma, but line {tab + 1} at a tab")
  } else {
    expect message == ""
  }
}

expect read_groups("oak,old\noka,old") fails BadLine.no_such_plant(2, "oka")
expect read_groups(each("oak", "oak,", ",old", "oak\t")) fails BadLine.not_a_pair(1)

test "only a file's first fault is reported" {
  aligned = fasta.parse(">a\nAC\n>b\nAG")
  expect refusal("a,hill\nzz,fen\nb,Hill", aligned) == "line 2: the alignment has no plant named zz"
  expect refusal("a,hill\nb,Hill\nzz,fen", aligned)
    == "the groups hill on line 1 and Hill on line 2 differ only in case"

  mixed = refusal("a,hill\nzz\tfen", aligned)
  expect mixed.starts_with("line 1 is split at a comma, but line 2 at a tab")
    and not mixed.contains("zz")
}

test "a no-break space after a group's name doesn't make another group" {
  expect read_groups("oak,hill\nelm 1,hill\u{a0}") == ["hill [0, 3]"]
}

// A piece of a name, and another way to save it that looks the same.
table Piece | plain: Str  | twin: Str {
  letter    | "o"         | "o"
  umlaut    | "\u{f6}"    | "o\u{308}"
  ring      | "\u{c5}re"  | "A\u{30a}re"
  recased   | "\u{e5}re"  | "a\u{30a}re"
  longer    | "\u{c5}re1" | "\u{212b}r\u{200b}e1"
  space     | " x"        | "\u{a0}x"
  spaces    | " y"        | " \u{2009}y"
}

fn Piece.saved(self, is_twin: Bool) -> Str {
  if is_twin { @twin } else { @plain }
}

// Names that differ only in case are refused as groups, which has its own test.
type GroupPiece = Piece where not it is :recased

// With only three, the words of two names often match.
type Word = Piece where it is :ring | :recased | :longer

// Returns a name as it's usually typed, and then as it may have been saved.
fn spellings(pieces: [(GroupPiece, Bool)]) -> (Text, Text) {
  typed = pieces.map(((piece, _)) => piece.plain).join("")
  saved = pieces.map(((piece, is_twin)) => piece.saved(is_twin)).join("")
  ("H{typed}", "H{saved}")
}

test "names that read the same are one group, in a file or a search, and others aren't" (
  pieces: List<(GroupPiece, Bool)>,
  other_pieces: List<(GroupPiece, Bool)>,
) {
  (typed, saved) = spellings(pieces)
  (other_typed, other_saved) = spellings(other_pieces)
  margin = each("", " ", "\u{a0}", "\u{3000}")
  expect read_groups("oak,{margin}{saved}{margin}\nelm 1,{typed}\nelm 2,{other_saved}")
    == if typed == other_typed {
      ["{typed} [0, 3, 4]"]
    } else {
      ["{typed} [0, 3]", "{other_typed} [4]"]
    }

  aligned = fasta.parse(">{typed}\nA\n>{saved}\nA\n>{other_saved}\nA")
  expect search.as_group(aligned, each(typed, saved)).rows
    == if other_typed.contains(typed) { [0, 1, 2] } else { [0, 1] }
}

table Gap     | text: Str {
  space       | " "
  spaces      | "  "
  no_break    | "\u{a0}"
  ideographic | "\u{3000}"
  mixed       | "\u{2009}\u{200b} "
}

data SavedWord { word: Word, is_twin: Bool, gap_after: Gap }

type SavedName = List<SavedWord> where 1 <= it.size <= 3

fn words_of(name: SavedName) -> List<Word> { name.map(saved => saved.word) }

fn text_of(name: SavedName) -> Text {
  name.map(part => part.word.saved(part.is_twin) + part.gap_after.text).join("")
}

test "however their words are saved, a line means the plants with its name, or else its first word" (
  first: SavedName,
  others: List<SavedName>,
  listed: SavedName,
) {
  plants: List<SavedName> = [first] + others
  aligned = named_plants(plants.map(name => text_of(name)))
  whole = aligned.all_rows().filter(row => words_of(plants[row]) == words_of(listed))
  by_id = aligned.all_rows().filter(row => words_of(plants[row])[..1] == words_of(listed))
  rows = if whole.is_empty() { by_id } else { whole }
  line = "{text_of(listed)}{each(",", "\t")}hill"
  if rows.is_empty() {
    expect parse(line, aligned) fails BadLine.no_such_plant(1, _)
  } else {
    expect parse(line, aligned) == [Group { name: "hill", rows }]
  }
}

test "however its words are saved, a tab is inside a name just if the plant has one there" (
  saved: [(Bool, Gap); 4],
  is_tab_in_plant: Bool,
) {
  [id, rest, listed_id, listed_rest] = [0, 1, 2, 3].map(at => {
    text_of([SavedWord { word: :ring, is_twin: saved[at].0, gap_after: saved[at].1 }])
  }) else panic("there are four")

  aligned = named_plants(["{id}{if is_tab_in_plant { "\t" } else { " " }}{rest}Kew"])
  name = if is_tab_in_plant { "hill" } else { "{Piece.ring.plain} Kew,hill" }
  expect parse("{listed_id}\t{listed_rest}Kew,hill", aligned) == [Group { name, rows: [0] }]
  expect parse("{listed_id}{listed_rest}Kew,hill", aligned) == [Group { name: "hill", rows: [0] }]
}

test "a plant whose name starts with # after any kind of space isn't taken for a comment" {
  expect parse("#12,hill\noak,hill", named_plants(["{each(Gap.all).text}#12", "oak"]))
    == [Group { name: "hill", rows: [0, 1] }]
}

// A group's name, another way to save it that looks the same, and the name in another case.
table Place | plain: Str   | twin: Str        | recased: Str {
  hill      | "hill"       | "hill\u{a0}"     | "Hill"
  hill_top  | "hill top"   | "hill  top"      | "hill TOP"
  oland     | "Oland"      | " Oland"         | "oland"
  island    | "\u{d6}land" | "O\u{308}land"   | "\u{f6}land"
  street    | "Straße"     | "Straße\u{3000}" | "STRASSE"
}

type Spelling = plain | twin | recased

fn Place.saved(self, spelling: Spelling) -> Text {
  if spelling is :twin { @twin } else { @shown(spelling) }
}

fn Place.shown(self, spelling: Spelling) -> Text {
  if spelling is :recased { @recased } else { @plain }
}

test "a file opens just if a search can tell all of its groups apart" (
  lines: List<(Place, Spelling)>,
) {
  contents = "# places\n" + lines.map(((place, way)) => "oak,{place.saved(way)}\n").join("")
  names = lines.map(((place, way)) => place.shown(way))
  for later in 0..lines.size {
    for earlier in 0..later {
      if lines[earlier].0 == lines[later].0 and names[earlier] != names[later] {
        message = refusal(contents, trees())
        expect [earlier, later].all(at => message.contains(" {names[at]} on line {at + 2} "))
        return
      }
    }
  }

  found = parse(contents, trees()).map(group => group.name)
  expect found == Set.of(names).keys()
  for name in found {
    expect found.count(other => search.is_found(name, other) and search.is_found(other, name)) == 1
  }
}

test "Turkish ı and İ escape the check on case, as README.md says" {
  (one, other) = each(("Aydın", "AYDIN"), ("İzmir", "izmir"))
  expect read_groups("oak,{one}\noak 2,{other}") == ["{one} [0]", "{other} [1]"]
}

// Unicode's default ignorable characters, as the first and last of each range.
const invisible_ranges = [
  (0xad, 0xad),
  (0x34f, 0x34f),
  (0x61c, 0x61c),
  (0x115f, 0x1160),
  (0x17b4, 0x17b5),
  (0x180b, 0x180f),
  (0x200b, 0x200f),
  (0x202a, 0x202e),
  (0x2060, 0x206f),
  (0x3164, 0x3164),
  (0xfe00, 0xfe0f),
  (0xfeff, 0xfeff),
  (0xffa0, 0xffa0),
  (0xfff0, 0xfff8),
  (0x1bca0, 0x1bca3),
  (0x1d173, 0x1d17a),
  (0xe0000, 0xe0fff),
]

// The numbers go round, so that any will do.
data Speck { place: u8, range: u8, offset: u16 }

// Puts invisible characters anywhere in the text, even at its ends or before an accent.
fn speckled(text: Str, specks: [Speck]) -> Text {
  var chars = text.char_list()
  for speck in specks {
    (first, last) = invisible_ranges[Int(speck.range) % invisible_ranges.size]
    char = Char.of(u32(first + Int(speck.offset) % (last - first + 1))) else panic("it's no Char")
    chars.insert(Int(speck.place) % (chars.size + 1), char)
  }

  Text.from_chars(chars)
}

test "invisible characters anywhere in a groups file or a plant's name change nothing" (
  lines: List<(Line, List<Speck>)>,
  in_names: [[Speck; 2]; 5],
  has_comments: Bool,
) {
  names: List<Text> = [
    "a 1",
    "a 2",
    "b\tKew",
    "c, wild",
    if has_comments { "d" } else { "# plant" },
  ]
  usual_plants = named_plants(names)
  odd_plants = named_plants(List.filled_by(names.size, row => speckled(names[row], in_names[row])))

  // Most long files are refused, so each line is tried alone too.
  for some_lines in lines.chunks(each(1, max(lines.size, 1))) {
    plain = some_lines.map(((line, _)) => line.text).join("\n")
    odd = some_lines.map(((line, specks)) => speckled(line.text, specks)).join("\n")
    message = refusal(plain, usual_plants)
    expect refusal(odd, odd_plants) == message
    if message.is_empty() { expect parse(odd, odd_plants) == parse(plain, usual_plants) }
  }
}

test "invisible characters in a name or in what's typed don't change what a search finds" (
  in_names: [[Speck; 2]; 5],
  in_typed: List<Speck>,
) {
  names: List<Text> = ["So\u{308}l", "o\u{308}land", "o\u{308}l Kew", "o\u{308}l", "ol"]
  odd_names = List.filled_by(names.size, row => speckled(names[row], in_names[row]))
  aligned = named_plants(odd_names)
  named = List.filled_by(names.size, row => Group { name: odd_names[row], rows: [row] })
  typed = speckled(each("öl", "O\u{308}L"), in_typed)
  expect search.as_group(aligned, typed).rows == [0, 1, 2, 3]
  expect search.ranked_rows(aligned, typed) == [3, 2, 0, 1]
  expect search.ranked_groups(named, typed).map(group => group.rows[0]) == [3, 0, 1, 2]
}

// In an old encoding, any byte from 0x80 up may be a letter.
test "in any old encoding, a name with one more letter is another name, or the file is refused" {
  (before, after) = each(("", "N"), ("N", ""), ("N", "S"), ("N ", "S"))
  for byte in 0x80..=0xff {
    (short, long) = (before + after, concat([before, [u8(byte)], after]))
    as_groups = concat(["oak,", short, "\n\noak 2,", long])
    as_plants = concat([">", short, "\nA\n>", long, "\nA"])
    if byte is 0x85 | 0xa0 | 0xad {
      expect refusal(as_groups, trees()).starts_with("line 3: this isn't UTF-8")
      expect fasta.parse(as_plants) fails fasta.BadLine(_)
    } else {
      expect parse(as_groups, trees()).map(group => group.rows) == [[0], [1]]
      expect parse(concat([long, ",hill"]), fasta.parse(as_plants))[0].rows == [1]
    }
  }
}

test "in an old encoding, those three bytes may be in a comment, and in no other line" {
  byte = [u8(each(0x85, 0xa0, 0xad))]
  comment = concat(["# N", byte, "\noak,hill"])
  expect parse(comment, trees()) == [Group { name: "hill", rows: [0] }]
  expect refusal(comment, named_plants(["oak", "#12"])).starts_with("line 1: this isn't UTF-8")

  line = concat([byte, each("", "# a comment", "oak,hill")])
  expect refusal(line, trees()).starts_with("line 1: this isn't UTF-8")
}

// In UTF-8, they end Å, à and í.
expect read_groups("oak,Åàí") == ["Åàí [0]"]
