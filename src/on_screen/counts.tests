// The counts of letters, such as T×15, where they have too little room.
import ../app { App }
import ../groups { Group }
import ./examples { hill_and_fen, mislabeled, opened }
import ./user {
  below_heading, beside, column_line, counts_behind_dialog, groups_line, listed, listed_unpadded,
  screen,
}

// One column, in which the first group has A×2 and the second N×2 G×1.
fn with_group_names(first: Str, second: Str) -> App {
  named = [Group { name: first, rows: [0, 1] }, Group { name: second, rows: [2, 3, 4] }]
  opened(">a\nA\n>b\nA\n>c\nG\n>d\nN\n>e\nN", more_groups: named)
}

test "long names don't push a group's counts off the screen" {
  state = with_group_names("Primula veris subsp. macrocalyx", "Primula veris subsp. columnae")
  line = beside(screen(state, ""), "◆ separates")
  expect line.contains(" A×2 | ") and line.ends_with(" N×2 G×1")
}

test "whatever the groups are called, both have their counts whole on any screen with room" (
  names: (Text, Text),
  extra_columns: u8,
) {
  state = with_group_names("hill {names.0} side", "fen {names.1} edge")
  columns = "◆ separates (1 of 1): … A×2 | … N×2 G×1".char_count() + Int(extra_columns) % 60
  line = beside(screen(state, "", (columns, 14)), "◆ separates")
  expect line.contains(" A×2 | ") and line.ends_with(" N×2 G×1")
}

test "long names don't push a group's counts out of m, whether or not it scrolls" {
  width = each(1, 50)
  contents = ">a\n{"A".repeat(width)}\n>b\n{"G".repeat(width)}"
  state = opened(contents, "a,{"hill".repeat(20)}\nb,{"fen".repeat(20)}")
  line = listed_unpadded(screen(state, "m"))[0]
  expect line.contains("… A×1 | fen") and line.ends_with("… G×1")
}

// Turns counts such as "A×3 -×1" into the sequences "A A A - ".
fn spelled_out(counts: Str) -> Text {
  runs = counts.words().map(count => {
    (letter, number) = count.cut_text("×")
    "{letter} ".repeat(number?.to_int() else panic("{count} has no number"))
  })

  runs.join("")
}

test "a count that doesn't fit is left out" {
  (hill, fen) = ("A×110 -×20 N×12 ?×10 R×2 G×1", "G×110 -×20 T×15 N×5")
  state = hill_and_fen(spelled_out(hill), spelled_out(fen))
  expect groups_line(screen(state, "")) == "◇ separates without 3 plants: … {hill} | … G×110 -×20 …"
  expect groups_line(screen(state, "", (100, 24)))
    == "◇ separates without 3 plants: hill {hill} | fen {fen}"
}

test "the × in a hybrid's name isn't a count" {
  state = opened(">q\nA\n".repeat(12) + ">r\nG\n".repeat(11), "q,Quercus ×rosacea\nr,robur")
  expect groups_line(screen(state, "", (50, 24)))
    == "◆ separates (1 of 1): Quercus ×… A×12 | robur G×11"
  expect groups_line(screen(state, "", (44, 24))) == "◆ separates (1 of 1): Quer… A×12 | rob… G×11"
}

test "the column's line loses a bracket with its count, but other words just lose their ends" {
  state = hill_and_fen(spelled_out("A×11"), spelled_out("G×10"))
  (columns, typed, line) = each(
    (36, "", "column 1: 52% agree on A (A×11 G×10)"),
    (35, "", "column 1: 52% agree on A (A×11 …"),
    (31, "", "column 1: 52% agree on A (A×11…"),
    (30, "", "column 1: 52% agree on A …"),
    (27, "", "column 1: 52% agree on A …"),
    (18, "", "column 1: 52% agr…"),
    (33, "xj".repeat(21), "column 1: no known letter (no pl…"),
  )
  expect column_line(screen(state, typed, (columns, 24))) == line
}

// Returns the words of a line that have a × in them, without brackets or a closing ….
fn counts_in(line: Str) -> List<Text> {
  line.words()
    .filter(word => word.contains("×"))
    .map(word => word.trim_chars(ascii_set("()")).replace("…", ""))
}

test "at any width, a line has its first counts whole, and ends in … if it lost any" {
  state =
    hill_and_fen(spelled_out("A×110 -×20 N×12 ?×10 R×2 G×1"), spelled_out("G×110 -×20 T×15 N×5"))
  (wide, columns) = (screen(state, "m", (200, 24)), each(20..=100))
  narrow = screen(state, "m", (columns, 24))
  whole_lines = counts_behind_dialog(wide) + [listed(wide)[0]]
  cut_lines = counts_behind_dialog(narrow) + [listed(narrow)[0]]
  for index, line in cut_lines {
    (all, shown) = (counts_in(whole_lines[index]), counts_in(line))
    expect all.size >= 7 and shown == all.first_items(shown.size)
    expect line.ends_with("…") == (shown.size < all.size)
  }
}

test "in a window of any height, no dialog leaves a part of a count in sight" {
  state = hill_and_fen(spelled_out("A×11 -×12 N×13"), spelled_out("G×14 T×15"))
  size = (each(100, 160, 400), each(1..=30))
  whole = screen(state, "", (size.0, 24))
  for key in ["?", "/", "1", "s"] {
    for line in below_heading(screen(state, key, size)) {
      if line.contains("×") { expect whole.has(line) }
    }
  }
}

test "in a short window, m's counts are whole too, whether or not it scrolls" {
  (width, rows) = (each(1, 9), each(1..=10))
  state = hill_and_fen("{"A".repeat(width)} ".repeat(11), "{"G".repeat(width)} ".repeat(12))
  for columns in 30..=44 {
    for line in below_heading(screen(state, "m", (columns, rows))) {
      expect counts_in(line.replace("┃", "")).all(count => count is "A×11" | "G×12")
    }
  }
}

test "the help leaves the counts in sight if the window is tall enough" {
  rows = each(27..=31)
  usual = screen(mislabeled(), "")
  expect counts_behind_dialog(screen(mislabeled(), "?", (80, rows)))
    == [column_line(usual), groups_line(usual)]
}

test "the counts are left out of a window that's one row too short for them" {
  (typed, rows) = each(("", 7), ("?", 27))
  expect screen(mislabeled(), typed, (100, rows)).any(line => line.starts_with("column 1:"))
  expect not screen(mislabeled(), typed, (100, rows - 1)).any(line => line.starts_with("column 1:"))
}
