import ./groups { Group }
import ./on_screen/examples { banded, diagonal, hill_and_fen, mislabeled, opened, woodland }
import ./on_screen/user {
  below_heading, beside, column_line, column_on, counts_behind_dialog, diamonds, down, frame_after,
  groups_line, heading_line, last_line, listed, listed_unpadded, says_nothing_to_list, screen,
}

test "the heading names the file and its size" {
  expect heading_line(screen(opened(">oak\nAC-T\n>ash\nACGT"), ""))
    == "2 plants × 4 columns · test.fasta"
}

test "a tiny window says so" {
  expect screen(diagonal(3, 3), "lj", (12, 12)).join(" ").contains("The window is too small.")
}

// One column, in which the first group has A×2 and the second N×2 G×1.
fn with_group_names(first: Str, second: Str) -> App {
  named = [Group { name: first, rows: [0, 1] }, Group { name: second, rows: [2, 3, 4] }]
  opened(">a\nA\n>b\nA\n>c\nG\n>d\nN\n>e\nN", more_groups: named)
}

test "long names don't push a group's counts off the screen" {
  state = with_group_names("Primula veris subsp. macrocalyx", "Primula veris subsp. columnae")
  line = beside(screen(state, ""), "◆ separates")
  expect line.contains(" A×2 | ") and line.ends_with(" N×2 G×1")
}

test "whatever the groups are called, both have their counts whole on any screen with room" (
  names: (Text, Text),
  extra_columns: u8,
) {
  state = with_group_names("hill {names.0} side", "fen {names.1} edge")
  columns = "◆ separates (1 of 1): … A×2 | … N×2 G×1".char_count() + Int(extra_columns) % 60
  line = beside(screen(state, "", (columns, 14)), "◆ separates")
  expect line.contains(" A×2 | ") and line.ends_with(" N×2 G×1")
}

test "? lists the keys, and they all fit on a standard terminal" {
  text = screen(woodland(), "?").join("\n")
  expect text.contains("own numbering") and text.contains("R=AG") and not text.contains("…")
  expect text.contains("bring all back") and text.contains("◇ nearly does")
  expect text.contains("list the suspects") and text.starts_with("5 ╭") and text.contains("─╯")
  expect text.contains("widen the names") and text.contains("no known letters")
  expect text.contains("or to a column") and text.contains("the minimum of known letters")
  expect screen(woodland(), each("?\x1b", "??", "?q")) == screen(woodland(), "")
}

test "m lists the marked columns, with the current plant's positions and both groups' counts" {
  expect listed_unpadded(screen(mislabeled(), "m")) == [
    "◇ 2 1 hill C×3 T×1 | fen T×3",
    "◆ 3 2 hill G×3 -×1 | fen A×3",
    "◇ 4 3 hill A×3 G×1 | fen G×2 R×1",
    "◇ 5 4 hill T×3 C×1 | fen C×3",
  ]

  expect listed_unpadded(screen(mislabeled(), "jjjm")).map(line => "{line.cut_text(" hill").0}")
    == ["◇ 2 2", "◆ 3 -", "◇ 4 3", "◇ 5 4"]

  expect listed_unpadded(screen(mislabeled(), "jjjxt0\rm"))
    == ["◆ 2 2 hill C×3 | fen T×3", "◆ 3 - hill G×3 | fen A×3"]
}

test "Enter in m jumps as c does, and Esc only closes it" {
  expect screen(mislabeled(), "jjjm{down}{down}\r") == screen(mislabeled(), "jjjc4\r")
  expect screen(banded(), "$-Gxm\r") == screen(banded(), "Gxc1\r")
  expect screen(banded(), "-m{down}\x1b") == screen(banded(), "-")
}

test "m scrolls" {
  state = hill_and_fen("A".repeat(300), "G".repeat(300))
  expect listed_unpadded(screen(state, "m{down.repeat(40)}")).last() == "◆ 41 41 hill A×1 | fen G×1"
  expect column_on(screen(state, "m{down.repeat(40)}\r")) == 41
  expect column_on(screen(state, "m\x1b[F\r")) == 300
}

test "long names don't push a group's counts out of m, whether or not it scrolls" {
  width = each(1, 50)
  contents = ">a\n{"A".repeat(width)}\n>b\n{"G".repeat(width)}"
  state = opened(contents, "a,{"hill".repeat(20)}\nb,{"fen".repeat(20)}")
  line = listed_unpadded(screen(state, "m"))[0]
  expect line.contains("… A×1 | fen") and line.ends_with("… G×1")
}

test "s lists the suspects, with the most columns first and ties in the file's order" {
  expect listed_unpadded(screen(mislabeled(), "s")) == ["2 h4", "1 h2", "1 f3"]
  expect listed_unpadded(screen(mislabeled(), "jjjxs")) == ["1 h2", "1 f3"]
  expect listed_unpadded(screen(mislabeled(), "t1\rs")) == ["1 h2", "1 h4"]
  expect says_nothing_to_list(screen(mislabeled(), "t0\rs"))
}

test "Enter in s goes to the plant, and jumps to the first column where it's a suspect" {
  expect screen(mislabeled(), "s{down}{down}\r").has("R at position 4 of 5 in f3")
  expect screen(mislabeled(), "$s\r").has("T at position 2 of 4 in h4")
  expect screen(banded(), "$-s\r") == screen(banded(), "Gc1\r")
  expect screen(banded(), "$-s\x1b") == screen(banded(), "$-")
}

test "if either of two plants would do, both are suspects" {
  state = hill_and_fen("A A C", "G G C")
  expect groups_line(screen(state, "")).starts_with("◇ separates without 1 plant:")
  expect listed_unpadded(screen(state, "s")) == ["1 h3", "1 f3"]
  typed = each("jjx", "Gx")
  expect diamonds(screen(state, typed), 1) == "◆"
    and says_nothing_to_list(screen(state, "{typed}s"))
}

test "s scrolls" {
  state = hill_and_fen("A ".repeat(41) + "G ".repeat(40), "G")
  expect listed_unpadded(screen(state, "t40\rs{down.repeat(30)}")).last() == "1 h72"
  expect screen(state, "t40\rs{down.repeat(30)}\r").has("G at position 1 of 1 in h72")
}

test "an empty list says so, and stays open until Esc" {
  key = each("m", "s")
  expect says_nothing_to_list(screen(mislabeled(), "Gxkxkx{key}{each("", "\r")}"))
  expect screen(mislabeled(), "Gxkxkx{key}\r\x1b") == screen(mislabeled(), "Gxkxkx")
}

test "a list needs both groups" {
  typed = each("", "1a\r", "2b\r") + each("m", "s")
  expect last_line(screen(opened(">a\nAC\n>b\nAG"), typed))
    == "Choose two groups first, with the keys 1 and 2."
}

// Turns counts such as "A×3 -×1" into the sequences "A A A - ".
fn spelled_out(counts: Str) -> Text {
  runs = counts.words().map(count => {
    (letter, number) = count.cut_text("×")
    "{letter} ".repeat(number?.to_int() else panic("{count} has no number"))
  })

  runs.join("")
}

test "a count that doesn't fit is left out" {
  (hill, fen) = ("A×110 -×20 N×12 ?×10 R×2 G×1", "G×110 -×20 T×15 N×5")
  state = hill_and_fen(spelled_out(hill), spelled_out(fen))
  expect groups_line(screen(state, "")) == "◇ separates without 3 plants: … {hill} | … G×110 -×20 …"
  expect groups_line(screen(state, "", (100, 24)))
    == "◇ separates without 3 plants: hill {hill} | fen {fen}"
}

// Returns the words of a line that have a × in them, without brackets or a closing ….
fn counts_in(line: Str) -> List<Text> {
  line.words()
    .filter(word => word.contains("×"))
    .map(word => word.trim_chars(ascii_set("()")).replace("…", ""))
}

test "at any width, a line has its first counts whole, and ends in … if it lost any" {
  state =
    hill_and_fen(spelled_out("A×110 -×20 N×12 ?×10 R×2 G×1"), spelled_out("G×110 -×20 T×15 N×5"))
  (wide, columns) = (screen(state, "m", (200, 24)), each(20..=100))
  narrow = screen(state, "m", (columns, 24))
  whole_lines = counts_behind_dialog(wide) + [listed(wide)[0]]
  cut_lines = counts_behind_dialog(narrow) + [listed(narrow)[0]]
  for index, line in cut_lines {
    (all, shown) = (counts_in(whole_lines[index]), counts_in(line))
    expect all.size >= 7 and shown == all.first_items(shown.size)
    expect line.ends_with("…") == (shown.size < all.size)
  }
}

test "in a window of any height, no dialog leaves a part of a count in sight" {
  state = hill_and_fen(spelled_out("A×11 -×12 N×13"), spelled_out("G×14 T×15"))
  size = (each(100, 160, 400), each(1..=30))
  whole = screen(state, "", (size.0, 24))
  for key in ["?", "/", "1", "s"] {
    for line in below_heading(screen(state, key, size)) {
      if line.contains("×") { expect whole.has(line) }
    }
  }
}

test "in a short window, m's counts are whole too, whether or not it scrolls" {
  (width, rows) = (each(1, 9), each(1..=10))
  state = hill_and_fen("{"A".repeat(width)} ".repeat(11), "{"G".repeat(width)} ".repeat(12))
  for columns in 30..=44 {
    for line in below_heading(screen(state, "m", (columns, rows))) {
      expect counts_in(line.replace("┃", "")).all(count => count is "A×11" | "G×12")
    }
  }
}

test "the help leaves the counts in sight if the window is tall enough" {
  rows = each(27..=31)
  usual = screen(mislabeled(), "")
  expect counts_behind_dialog(screen(mislabeled(), "?", (80, rows)))
    == [column_line(usual), groups_line(usual)]
}

test "no keys cause a panic, at any size" (choices: List<u8>, columns: u8, rows: u8) {
  offered = "hjklHJKL0$gGdwxXtems-+/pc12nN?ao9\r\r\r\x1b\x7f\t"
  typed = choices.first_items(25).map(choice => "{Char(offered[choice % offered.size])}").join("")
  _ = frame_after(woodland(), typed, (columns % 50, rows % 20))
}
