// How a name is shown: its width, where it's cut, and what becomes of odd characters.
import extra/tui
import ./examples { opened }
import ./user { beside, column_on, divider, groups_line, listed, plant_rows, screen }

test "a long name is cut short, and leaves the letters lined up" {
  lines = screen(opened(">Quercus robur from the old wood\nAC\n>樫の木\nAG"), "", (45, 12))
  expect lines.has("Quercus robur… AC") and lines.has("樫の木         AG")
}

test "w shows long names whole, and then puts them back" {
  (stem, letters) = ("Primula_vulgaris_subsp_sibthorpii", "ACGT".repeat(50))
  state = opened(">{stem}_001\n{letters}\n>{stem}_002\n{letters}")
  to_last_letter = "l".repeat(53)
  narrow = screen(state, to_last_letter)
  expect plant_rows(narrow, 2).all(line => line == "Primula_vulgaris_subsp_s… {letters[..54]}")

  wide = screen(state, "{to_last_letter}w")
  expect plant_rows(wide, 2) == ["{stem}_001 {letters[12..54]}", "{stem}_002 {letters[12..54]}"]
  expect divider(wide).ends_with("▼") and wide.has("C at position 54 of 200 in {stem}_001")
  expect column_on(screen(state, "{to_last_letter}wL")) == 96

  restored = screen(state, "{to_last_letter}wLw")
  expect plant_rows(restored, 2).all(line => line == "Primula_vulgaris_subsp_s… {letters[54..108]}")
  expect column_on(restored) == 96
}

test "w gives the names two thirds of the screen at most, and never narrows them" {
  letters = "A".repeat(200)
  expect plant_rows(screen(opened(">{"x".repeat(100)}\n{letters}"), "w"), 1)[0]
    == "{"x".repeat(51)}… {letters[..27]}"
  expect beside(screen(opened(">a\n{letters}"), each("", "w")), "a") == letters[..68]
}

test "w makes room for a tab in a name, and for a group's mark before it" {
  stem = "Primula_vulgaris_subsp_balearica"[..each(29..=32)]
  state = opened(">{stem}\t001\nAC\n>{stem}\t002\nAG")
  lines = screen(state, each("w", "w1001\r"))
  expect [" 001 AC", " 002 AG"].all(ending => lines.any(line => line.ends_with(ending)))
}

test "after w, whatever is in a name, its end shows if there's room" (middle: Text) {
  name = "Primula vulgaris {middle.replace("\n", "\t").replace("\r", "\t")} 001"
  needed = tui.display_width(name) + 1
  expect plant_rows(screen(opened(">{name}\nAC"), "w", (2 * needed, 12)), 1)[0].ends_with(" 001 AC")
}

test "tabs and control characters in a name don't spill past the names" {
  lines = screen(opened(">a\tb\tc\td\nA\n>{"\x07".repeat(20)}\nC"), "", (30, 12))
  rows = plant_rows(lines, 2)
  expect rows[0].ends_with(" A") and rows[1].ends_with(" C")
}

test "a tab in a name shows as one space, and a name that's cut ends in …" {
  expect plant_rows(screen(opened(">abcdefghi\tk\nA\n>a\tbcdefghijklmnop\nA"), "", (40, 14)), 2)
    == ["abcdefghi k  A", "a bcdefghij… A"]
}

// A piece of a name, and what the screen shows for it.
table Glyph | saved: Str | shown: Str {
  letter    | "b"        | "b"
  space     | " "        | " "
  tab       | "\t"       | " "
  control   | "\x07"     | "?"
  wide      | "樫"       | "樫"
  accented  | "o\u{308}" | "o\u{308}"
}

test "in the grid, any name is whole, or else has as much as fits and then …" (
  glyphs: List<Glyph>,
  extra_columns: u8,
) {
  name = "a{glyphs.map(glyph => glyph.saved).join("")}z"
  (typed, tag) = each(("", ""), ("w", ""), ("x", "x "))
  line = plant_rows(screen(opened(">{name}\nC"), typed, (24 + Int(extra_columns) % 60, 14)), 1)[0]
  room = tui.display_width(line) - " C".size
  var pieces: List<Text> = ["{tag}a"] + glyphs.map(glyph => "{glyph.shown}") + ["z"]
  if tui.display_width(pieces.join("")) > room {
    while tui.display_width(pieces.join("")) >= room { pieces.pop() }
    pieces.push("…")
  }

  expect line.trim_suffix("C").trim_end() == pieces.join("")
}

test "wherever a name is shown, a tab in it is one space" {
  [with_tabs, with_spaces] = ["\t", " "].map(gap => {
    opened(">h{gap}1\nG\n>h{gap}2\nA\n>h{gap}{gap}3 of the old{gap}wood\nA\n>x{gap}1\nG")
  }) else panic("there are two")

  typed = each("", "/", "jjw", "1h\r2x\r", "1h\r2x\rs")
  size = (each(40, 80), 24)
  expect screen(with_tabs, typed, size) == screen(with_spaces, typed, size)
}

test "a tab in the text that chose a group is one space in its name" {
  typed = "1\x1b[200~b\tKew\x1b[201~"
  state = opened(">b\tKew\nA\n>c\nG")
  expect listed(screen(state, typed)) == ["*b Kew* (1 plant)"]
  lines = screen(state, "{typed}\r2c\r")
  expect beside(lines, "1 *b Kew*") == "A" and groups_line(lines).contains(": *b Kew* A×1")
}
