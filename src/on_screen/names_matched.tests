// Which plants and groups a name leads to, in the groups file and under /, 1 and 2.
import ../comparison { Side }
import ../groups { Group }
import ./examples { diagonal, gappy, opened, tied }
import ./user { beside, column_on, diamonds, group_rows, groups_line, listed, plant_line, screen }

const three_plants = ">a\nAA\n>b\nAG\n>c\nCG"

test "a misspelled group is another group, and 1 lists each with its size" {
  expect listed(screen(opened(three_plants, "a,hill\nc,fen\nb,hil"), "1"))
    == ["hill (1 plant)", "fen (1 plant)", "hil (1 plant)"]
}

test "in the groups file, the case of a plant's name counts" {
  expect screen(opened(">Oak\nA\n>oak\nG", "Oak,hill\noak,fen"), "")
    .has("◆ separates (1 of 1): hill A×1 | fen G×1")
}

test "an invisible character in the groups file doesn't take a plant out of its group" {
  line = each(
    "b,hill\u{200b}",
    "b,hill\u{ad}",
    "b,hill\u{200e}",
    "b,hill\u{2060}",
    "b,hill\u{feff}",
    "b\u{200b},hi\u{200b}ll",
  )
  state = opened(three_plants, "a,hill\nc,fen\n{line}")
  expect diamonds(screen(state, ""), 2) == "◆."
  expect screen(state, "").has("◆ separates (1 of 1): hill A×2 | fen C×1")
  expect listed(screen(state, "1")) == ["hill (2 plants)", "fen (1 plant)"]
}

test "an odd space or accent in a header doesn't take a read out of its plant's group" {
  (first, second, id) = each(
    ("oak1 read1", "oak1\u{a0}read2", "oak1"),
    ("oak1 read1", "oak1\u{3000}read2", "oak1"),
    ("\u{c5}re1 read1", "A\u{30a}re1 read2", "\u{c5}re1"),
    ("\u{c5}re1 read1", "A\u{30a}re1 read2", "A\u{30a}re1"),
  )
  lines = screen(opened(">{first}\nAA\n>{second}\nAG\n>ash1\nCG", "{id},hill\nash1,fen"), "")
  expect groups_line(lines) == "◆ separates (1 of 1): hill A×2 | fen C×1"
}

test "in UTF-8, NÖ is a group of its own" {
  state = opened(">a\n-A\n>b\nAG\n>c\nGG", "a,N\nc,S\nb,NÖ")
  expect listed(screen(state, "1")) == ["N (1 plant)", "S (1 plant)", "NÖ (1 plant)"]
  lines = screen(state, "n")
  expect column_on(lines) == 2 and groups_line(lines) == "◆ separates (1 of 1): N A×1 | S G×1"
}

test "both files may be in Latin-1" {
  [contents, members] = [">Åre\nA\n>b\nG", "Åre,fjäll\nb,kärr"].map(
    text => text.char_list().map(char => u8(Int(char)))
  ) else panic("there are two")

  expect groups_line(screen(opened(contents, members), ""))
    == "◆ separates (1 of 1): fjäll A×1 | kärr G×1"
}

test "/ finds a plant by part of its name, and p then uses that plant's numbering" {
  expect screen(opened(gappy), "/SH\rp3\r").has("A at position 3 of 18 in ash")
  expect screen(diagonal(300, 300), "/p27\x1b[B\x1b[B\r").has("A at position 1 of 300 in p271")
}

test "typing more of a name starts again from the first match" {
  expect screen(diagonal(300, 300), "/p2\x1b[B7\r").has("A at position 1 of 300 in p27")
}

test "a search with no match stays open until Esc" {
  expect screen(opened(gappy), "/q\r").any(line => line.contains("Nothing matches."))
  expect screen(opened(gappy), "/q\r\x1b") == screen(opened(gappy), "")
}

test "a plant whose whole name is typed comes first, and then one whose first word is" {
  state = opened(">oak_10\nA\n>oak_1 Kew\nC\n>oak_1\nG\n>oak_11\nT")
  expect listed(screen(state, "/OAK_1")) == ["oak_1", "oak_1 Kew", "oak_10", "oak_11"]
  expect screen(state, "/OAK_1\r").has("G at position 1 of 1 in oak_1")
  expect listed(screen(state, "1oak_1")) == ["*oak_1* (4 plants)"]
}

test "of two plants whose names differ only in case, the earlier comes first" {
  (earlier, later) = each(("Oak", "oak"), ("oak", "Oak"))
  lines = screen(opened(">{earlier}\nA\n>{later}\nC"), "j/{each("Oak", "oak")}\r")
  expect lines.has("A at position 1 of 1 in {earlier}")
}

test "a tab in a plant's name can be typed as Tab or as a space, or pasted" {
  typed = each("b\tKew", "b Kew", "\x1b[200~b\tKew\x1b[201~")
  lines = screen(opened(">bKew\nT\n>b\tKew 2\nA\n>b\tKew\nC"), "/{typed}\r")
  expect lines.any(line => line.starts_with("C at position 1 "))
}

test "whichever key is in a plant's name, typing the name goes to that plant" {
  for code in 0..127 {
    key = Char(u8(code))
    if not key is '\t' | ' '..='~' { continue }
    state = opened(">ab\nT\n>a{key}bc\nA\n>a{key}b\nC")
    expect (code, plant_line(screen(state, "/a{key}b\r", (40, 14)))[..1]) == (code, "C")
  }
}

// Names that contain each other. `plain` is a name in small letters and single spaces.
table Name  | saved: Str         | plain: Str {
  short     | "öl"               | "öl"
  recased   | "O\u{308}L"        | "öl"
  longer    | "Öland"            | "öland"
  prefixed  | "Sjöland"          | "sjöland"
  two_words | "öl  Kew"          | "öl kew"
  no_break  | "Öland\u{a0}Kew"   | "öland kew"
  last_word | "Kew öl"           | "kew öl"
  long      | "Öl Kew\u{2009}öl" | "öl kew öl"
}

// As many as a dialog shows at once.
type Names = List<Name> where 1 <= it.size <= 10

test "/ lists whole names, then first words, then other matches, and Enter takes the first" (
  names: Names,
  wanted: Name,
  is_typed_plainly: Bool,
) {
  var expected = List<Size>()
  for kind in 0..3 {
    for row, name in names {
      is_of_kind = [
        name.plain == wanted.plain,
        name.plain.words().first() == wanted.plain,
        name.plain.contains(wanted.plain),
      ]

      if is_of_kind[kind] { _ = expected.push_unique(row) }
    }
  }

  // Plants may share a name, so each has its own length.
  state = opened(
    List
      .filled_by(names.size, row => {
        ">{names[row].saved}\n{"A".repeat(row + 1).pad_end(names.size, '-')}\n"
      })
      .join("")
  )

  typed = "/{if is_typed_plainly { wanted.plain } else { wanted.saved }}"
  first = expected.first() else {
    expect listed(screen(state, typed)) == ["Nothing matches."]
    return
  }

  expect listed(screen(state, typed)) == expected.map(row => "{names[row].saved}")
  expect screen(state, "{typed}\r").has("A at position 1 of {first + 1} in {names[first].saved}")
}

test "without a groups file, a group is the plants whose names share some text" {
  expect screen(opened(tied), "1a\r2e\rn").has("◆ separates (1 of 1): *a* A×2 | *e* G×2")
}

test "a search drops a space at its end" {
  lines = screen(opened(">site 1 a\nA\n>site 10 c\nG\n>x\nC"), "1site 1 \r2x\r")
  expect groups_line(lines) == "◆ separates (1 of 1): *site 1* A×1 G×1 | *x* C×1"
}

test "a group whose whole name is typed comes first" {
  state = opened(three_plants, "a,subalpine\nb,fen\nc,alpine")
  expect listed(screen(state, "1Alpine")) == ["alpine (1 plant)", "subalpine (1 plant)"]
  expect screen(state, "1Alpine\r").has("◆ separates (1 of 1): alpine C×1 | fen A×1")
}

test "1 and 2 list the whole name, then other groups, then plants, and Enter takes the first" (
  drawn: Names,
  side: Side,
  is_typed_plainly: Bool,
) {
  names = Map.of(drawn, name => ("{name.plain}", name)).values()
  named = names.map(name => Group { name: name.saved, rows: [0] })
  for wanted in names {
    state = opened(">{wanted.saved}\nA", more_groups: named)
    typed = if is_typed_plainly { wanted.plain } else { wanted.saved }
    others = names.filter(name => name != wanted and name.plain.contains(wanted.plain))
    expected = ["{wanted.saved}"] + others.map(name => "{name.saved}") + ["*{typed}*"]
    expect listed(screen(state, side.tag + typed)) == expected.map(name => "{name} (1 plant)")

    lines = screen(state, "{side.tag}{typed}\r")
    expect beside(group_rows(lines), "{side.tag} {wanted.saved}") == "A"
  }
}

test "an invisible character in a plant's name doesn't mislead a search" {
  expect plant_line(screen(opened(">oak_10\nA\n>oak_1\u{200b}\nC"), "/oak_1\r"))
    .starts_with("C at ")
  state = opened(">oak_1\nAA\n>oak\u{200b}_2\nAG\n>c\nCG")
  expect diamonds(screen(state, "1oak_\r2c\r"), 2) == "◆."
}

test "a search for nothing but an invisible character offers what an empty one does" {
  (state, key) = (opened(three_plants, each("", "a,hill")), each("/", "1"))
  typed = "{key}{each("\u{200b}", "\u{ad}", "\u{200e} ")}"
  expect listed(screen(state, typed)) == listed(screen(state, key))
}
