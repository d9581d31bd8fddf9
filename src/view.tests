import ./groups { Group }
import ./model
import ./on_screen/examples {
  Symbol, banded, diagonal, four_odd, hill_and_fen, mislabeled, opened, ragged, ragged_fasta,
  six_plants, tagged_fasta, tied, woodland,
}
import ./on_screen/user {
  below_heading, beside, column_line, column_on, counts_behind_dialog, diamonds, divider, down,
  frame_after, group_rows, groups_line, heading_line, last_line, listed, listed_unpadded,
  plant_rows, says_nothing_to_list, screen, styled, summary_rows, upper_ruler,
}

test "the heading names the file and its size" {
  expect heading_line(screen(opened(">oak\nAC-T\n>ash\nACGT"), ""))
    == "2 plants × 4 columns · test.fasta"
}

test "a tiny window says so" {
  expect screen(diagonal(3, 3), "lj", (12, 12)).join(" ").contains("The window is too small.")
}

test "the chosen groups have their own rows, and each separating column is marked" {
  lines = screen(woodland(), "", (19, 24))
  expect group_rows(lines) + [divider(lines)] + plant_rows(lines, 5) == [
    "1 hill      AAC-YAT",
    "2 fen       AGYAGGT",
    "────────────▼◆──◆◇─",
    "1 oak1      AAC-TAT",
    "1 oak2      AAC-CAT",
    "2 ash1      AGCAGGT",
    "2 ash2      AGTA-RT",
    "  yew       CAC-TAT",
  ]
}

test "n and N go from one separating column to the next" {
  (typed, line) = each(
    ("", "doesn't separate (2 columns do): hill A×2 | fen A×2"),
    ("n", "◆ separates (1 of 2): hill A×2 | fen G×2"),
    ("nn", "◆ separates (2 of 2): hill C×1 T×1 | fen G×1 -×1"),
    ("nnN", "◆ separates (1 of 2): hill A×2 | fen G×2"),
    ("nnn", "There are no more, so this is the first one again."),
    ("N", "There are none before that, so this is the last one."),
  )
  expect screen(woodland(), typed).has(line)
}

// One column, in which the first group has A×2 and the second N×2 G×1.
fn with_group_names(first: Str, second: Str) -> App {
  named = [Group { name: first, rows: [0, 1] }, Group { name: second, rows: [2, 3, 4] }]
  opened(">a\nA\n>b\nA\n>c\nG\n>d\nN\n>e\nN", more_groups: named)
}

test "long names don't push a group's counts off the screen" {
  state = with_group_names("Primula veris subsp. macrocalyx", "Primula veris subsp. columnae")
  line = beside(screen(state, ""), "◆ separates")
  expect line.contains(" A×2 | ") and line.ends_with(" N×2 G×1")
}

test "whatever the groups are called, both have their counts whole on any screen with room" (
  names: (Text, Text),
  extra_columns: u8,
) {
  state = with_group_names("hill {names.0} side", "fen {names.1} edge")
  columns = "◆ separates (1 of 1): … A×2 | … N×2 G×1".char_count() + Int(extra_columns) % 60
  line = beside(screen(state, "", (columns, 14)), "◆ separates")
  expect line.contains(" A×2 | ") and line.ends_with(" N×2 G×1")
}

test "choosing another group finds its separating columns afresh" {
  expect screen(woodland(), "2yar\r").has("◆ separates (1 of 1): hill A×2 | yard C×1")
  expect screen(woodland(), "1\x1b[B\x1b[B\r").has("◆ separates (1 of 3): yard C×1 | fen A×2")
}

test "n says why it can't move" {
  lines = screen(opened(tied), each("n", "1a\rn", "2a\rN"))
  expect lines.has("Choose two groups first, with the keys 1 and 2.")
  expect screen(opened(tied), "1oak\r2ash\rn").has("No column separates these groups.")
}

test "a plant that's in both groups is pointed out" {
  lines = screen(woodland(), "2ak1\r")
  expect lines.has("doesn't separate (0 columns do), 1 plant is in both: hill A×2 | *ak1* A×1")
  expect beside(lines, "+ oak1") == "AAC-TAT"
}

test "zoomed out, a band is marked if any of its columns separates" {
  expect screen(woodland(), "$-", (16, 24)).has("────────────◆─◆▼")
}

test "? lists the keys, and they all fit on a standard terminal" {
  text = screen(woodland(), "?").join("\n")
  expect text.contains("own numbering") and text.contains("R=AG") and not text.contains("…")
  expect text.contains("bring all back") and text.contains("◇ nearly does")
  expect text.contains("list the suspects") and text.starts_with("5 ╭") and text.contains("─╯")
  expect text.contains("widen the names") and text.contains("no known letters")
  expect text.contains("or to a column") and text.contains("the minimum of known letters")
  expect screen(woodland(), each("?\x1b", "??", "?q")) == screen(woodland(), "")
}

test "a plant that's set aside keeps its row, but counts for nothing" {
  frame = frame_after(mislabeled(), "/h4\rxl", (80, 24))
  lines = screen(mislabeled(), "/h4\rxl")
  expect heading_line(lines) == "7 plants × 5 columns · 1 set aside · test.fasta"
  expect beside(lines, "x h4") == "AT-GT" and beside(lines, "consensus") == "AYRAC"
  expect styled(frame, "consensus", theme.tie) == ".YR.."
  expect lines.has("column 2: tie between C and T (C×3 T×3)")
  expect lines.has("◆ separates (1 of 2): hill C×3 | fen T×3")
}

test "a plant that's set aside can be found, and has its own positions" {
  lines = screen(mislabeled(), "/h4\rxg/h4\rp3\r")
  expect column_on(lines) == 4 and lines.has("G at position 3 of 4 in h4")
}

test "a group's size leaves out a plant that's aside, and choosing it again leaves that aside" {
  expect listed(screen(mislabeled(), "/h4\rx1")) == ["hill (3 plants)", "fen (3 plants)"]
  expect listed(screen(mislabeled(), "/h4\rx1h4")) == ["*h4* (0 plants)"]
  expect screen(mislabeled(), "/h4\rx1hill\r") == screen(mislabeled(), "/h4\rx")
}

test "x again, or X, brings a plant back, even to a group that was chosen without it" {
  frame = frame_after(mislabeled(), "/h4\rx{each("", "1hill\r")}{each("x", "X")}", (80, 24))
  expect frame.runs() == frame_after(mislabeled(), "/h4\r", (80, 24)).runs()
}

test "a whole group may be aside" {
  lines = screen(mislabeled(), "Gxkxkx")
  expect beside(lines, "2 fen") == "-----" and divider(lines).ends_with("▼{"─".repeat(67)}")
  expect lines.has("doesn't separate (0 columns do): hill A×3 -×1 | fen no plants")
}

test "every plant may be aside" {
  all_aside = "xj".repeat(7)
  lines = screen(mislabeled(), all_aside)
  expect beside(lines, "consensus") == "-----" and beside(lines, "agreement") == "·····"
  expect plant_rows(lines, 7).map(line => "{line[..2]}{line[12..]}")
    == ["x -CGAT", "x ACGAC", "x ACGAT", "x AT-GT", "x ATAGC", "x ATAGC", "x ATARC"]

  expect lines.has("column 1: no known letter (no plants)")
  expect beside(screen(mislabeled(), "{all_aside}-", (15, 24)), "coverage") == "···"
  expect screen(mislabeled(), "{all_aside}Xg") == screen(mislabeled(), "")
}

test "with no groups, a plant that's aside is marked, and dimmed by the consensus of the others" {
  state = opened(">a\nAC\n>b\nAG")
  expect plant_rows(screen(state, "xd"), 2) == ["x a         AC", "  b         AG"]
  frame = frame_after(state, "xdj", (80, 24))
  expect beside(screen(state, "xd"), "consensus") == "AG"
  expect styled(frame, "consensus", theme.tie) == ".." and styled(frame, "x a", theme.faint) == "A."
}

test "x and X keep the cursor and the zoom" {
  lines = screen(diagonal(2, 1000), "jc333\r--x")
  expect heading_line(lines) == "2 plants × 1,000 columns · 1 set aside · 5 to a cell · test.fasta"
  expect lines.has("A at position 333 of 1000 in p2")
  expect screen(diagonal(2, 1000), "jc333\r--xX") == screen(diagonal(2, 1000), "jc333\r--")
}

test "a column that nearly separates is marked, and its line gives the fewest plants" {
  expect beside(screen(mislabeled(), ""), "consensus") == "ATRRC"
  expect diamonds(screen(mislabeled(), "")) == ".◇◆◇◇"
  expect column_on(screen(mislabeled(), each("n", "nn", "N", "NN"))) == 3
  expect screen(mislabeled(), "l").has("◇ separates without 1 plant: hill C×3 T×1 | fen T×3")
  expect screen(mislabeled(), "lll").has("◇ separates without 2 plants: hill A×3 G×1 | fen G×2 R×1")
}

test "setting a plant aside finds the marks afresh" {
  expect diamonds(screen(mislabeled(), "/h4\rx")) == ".◆◆◇◇"
  lines = screen(mislabeled(), "/h4\rxc{each(4, 5)}\r")
  expect beside(lines, "◇ separates").starts_with("without 1 plant:")
}

test "a plant that's in both groups counts as one plant" {
  state = opened(">a\nA\n>b\nA\n>c\nA\n>d\nG\n>e\nG", "a,hill\nb,hill\nc,hill\nc,fen\nd,fen\ne,fen")
  expect screen(state, "")
    .has("◇ separates without 1 plant, 1 plant is in both: hill A×3 | fen G×2 A×1")

  expect screen(state, "jjx").has("◆ separates (1 of 1): hill A×2 | fen G×2")
}

test "a column nearly separates only if at most three plants go, and most known letters stay" {
  (hill, typed, mark, verdict) = each(
    ("A G", "", ".", "doesn't separate"),
    ("A A G G", "", ".", "doesn't separate"),
    ("A G N -", "", ".", "doesn't separate"),
    ("A A G", "", "◇", "◇ separates without 1 plant:"),
    ("A A R R", "", "◇", "◇ separates without 2 plants:"),
    ("A A A A A G G G G", "", ".", "doesn't separate"),
    ("A A A A A G G G G", "/h9\rx", "◇", "◇ separates without 3 plants:"),
  )
  lines = screen(hill_and_fen(hill, "G G G"), typed)
  expect diamonds(lines, 1) == mark and groups_line(lines).starts_with(verdict)
}

test "t shows the limit and changes it, and 0 turns ◇ off" {
  expect last_line(screen(mislabeled(), "t")).contains("(0 to 99, now 3)")
  expect last_line(screen(mislabeled(), "t1\rt")).contains("(0 to 99, now 1)")
  expect diamonds(screen(mislabeled(), "t1\r")) == ".◇◆.◇"
  expect diamonds(screen(mislabeled(), "t1\r1hill\rxx")) == ".◇◆.◇"
  expect diamonds(screen(mislabeled(), "t0\r")) == "..◆.."
  expect screen(four_odd(), "t4\r").has("◇ separates without 4 plants: hill A×5 G×4 | fen G×3")
}

test "the highest limit reaches 99 plants, and no more" {
  odd = each(99, 100)
  lines = screen(hill_and_fen("A ".repeat(101) + "G ".repeat(odd), "G"), "t99\r")
  expect groups_line(lines)
    .starts_with(if odd == 99 { "◇ separates without 99 " } else { "doesn't" })
}

test "zoomed out, a band shows ◆ if it has one, and otherwise ◇ if it has one" {
  expect diamonds(screen(banded(), ""), 6) == "◇.◇◆.."
  expect diamonds(screen(banded(), "-"), 3) == "◇◆."
  lines = screen(banded(), "-Gx")
  expect diamonds(lines, 3) == "◆◆." and heading_line(lines).contains(" · 2 to a cell")
}

test "m lists the marked columns, with the current plant's positions and both groups' counts" {
  expect listed_unpadded(screen(mislabeled(), "m")) == [
    "◇ 2 1 hill C×3 T×1 | fen T×3",
    "◆ 3 2 hill G×3 -×1 | fen A×3",
    "◇ 4 3 hill A×3 G×1 | fen G×2 R×1",
    "◇ 5 4 hill T×3 C×1 | fen C×3",
  ]

  expect listed_unpadded(screen(mislabeled(), "jjjm")).map(line => "{line.cut_text(" hill").0}")
    == ["◇ 2 2", "◆ 3 -", "◇ 4 3", "◇ 5 4"]

  expect listed_unpadded(screen(mislabeled(), "jjjxt0\rm"))
    == ["◆ 2 2 hill C×3 | fen T×3", "◆ 3 - hill G×3 | fen A×3"]
}

test "Enter in m jumps as c does, and Esc only closes it" {
  expect screen(mislabeled(), "jjjm{down}{down}\r") == screen(mislabeled(), "jjjc4\r")
  expect screen(banded(), "$-Gxm\r") == screen(banded(), "Gxc1\r")
  expect screen(banded(), "-m{down}\x1b") == screen(banded(), "-")
}

test "m scrolls" {
  state = hill_and_fen("A".repeat(300), "G".repeat(300))
  expect listed_unpadded(screen(state, "m{down.repeat(40)}")).last() == "◆ 41 41 hill A×1 | fen G×1"
  expect column_on(screen(state, "m{down.repeat(40)}\r")) == 41
  expect column_on(screen(state, "m\x1b[F\r")) == 300
}

test "long names don't push a group's counts out of m, whether or not it scrolls" {
  width = each(1, 50)
  contents = ">a\n{"A".repeat(width)}\n>b\n{"G".repeat(width)}"
  state = opened(contents, "a,{"hill".repeat(20)}\nb,{"fen".repeat(20)}")
  line = listed_unpadded(screen(state, "m"))[0]
  expect line.contains("… A×1 | fen") and line.ends_with("… G×1")
}

test "s lists the suspects, with the most columns first and ties in the file's order" {
  expect listed_unpadded(screen(mislabeled(), "s")) == ["2 h4", "1 h2", "1 f3"]
  expect listed_unpadded(screen(mislabeled(), "jjjxs")) == ["1 h2", "1 f3"]
  expect listed_unpadded(screen(mislabeled(), "t1\rs")) == ["1 h2", "1 h4"]
  expect says_nothing_to_list(screen(mislabeled(), "t0\rs"))
}

test "Enter in s goes to the plant, and jumps to the first column where it's a suspect" {
  expect screen(mislabeled(), "s{down}{down}\r").has("R at position 4 of 5 in f3")
  expect screen(mislabeled(), "$s\r").has("T at position 2 of 4 in h4")
  expect screen(banded(), "$-s\r") == screen(banded(), "Gc1\r")
  expect screen(banded(), "$-s\x1b") == screen(banded(), "$-")
}

test "if either of two plants would do, both are suspects" {
  state = hill_and_fen("A A C", "G G C")
  expect groups_line(screen(state, "")).starts_with("◇ separates without 1 plant:")
  expect listed_unpadded(screen(state, "s")) == ["1 h3", "1 f3"]
  typed = each("jjx", "Gx")
  expect diamonds(screen(state, typed), 1) == "◆"
    and says_nothing_to_list(screen(state, "{typed}s"))
}

test "s scrolls" {
  state = hill_and_fen("A ".repeat(41) + "G ".repeat(40), "G")
  expect listed_unpadded(screen(state, "t40\rs{down.repeat(30)}")).last() == "1 h72"
  expect screen(state, "t40\rs{down.repeat(30)}\r").has("G at position 1 of 1 in h72")
}

// Compares the plants tagged x with those tagged y. Returns the rows above the plants, the counts
// below them, and the suspects.
fn findings(plants: [model.Sequence], typed: Str) -> List<Text> {
  rows = List<Size>.filled_by(plants.size, row => row)
  named = ["x", "y"].map(tag => {
    Group { name: "*{tag}*", rows: rows.filter(row => plants[row].name.contains(tag)) }
  })

  contents = plants.map(plant => ">{plant.name}\n{plant.letters}\n").join("")
  state = opened(contents, more_groups: named)
  lines = screen(state, typed, (200, 24))
  shown = summary_rows(lines) + [divider(lines), column_line(lines), groups_line(lines)]
  shown.map(line => line.words().list().join(" "))
    + listed_unpadded(screen(state, "{typed}s", (200, 80)))
}

test "with a plant aside, the findings are those of a file that never had it" {
  seed = each(0..20)
  var plants = model.made_up(u16(seed))
  for edit plant in plants { plant.name = plant.name.cut(' ').0 }  // so the grid doesn't shift
  row = seed % plants.size
  with_it_aside = findings(plants, "{"j".repeat(row)}xt99\r")
  _ = plants.remove(row)
  expect with_it_aside == findings(plants, "t99\r")
}

test "an empty list says so, and stays open until Esc" {
  key = each("m", "s")
  expect says_nothing_to_list(screen(mislabeled(), "Gxkxkx{key}{each("", "\r")}"))
  expect screen(mislabeled(), "Gxkxkx{key}\r\x1b") == screen(mislabeled(), "Gxkxkx")
}

test "a list needs both groups" {
  typed = each("", "1a\r", "2b\r") + each("m", "s")
  expect last_line(screen(opened(">a\nAC\n>b\nAG"), typed))
    == "Choose two groups first, with the keys 1 and 2."
}

test "where no column separates, n says how many nearly do" {
  expect last_line(screen(four_odd(), "n")) == "No column separates these groups."
  expect last_line(screen(four_odd(), "t4\r{each("n", "N")}"))
    == "No column separates these groups, but 1 nearly does. Press m for the list."

  lines = screen(hill_and_fen("AAA AAA AGG", "AGG"), "n")
  expect last_line(lines)
    == "No column separates these groups, but 2 nearly do. Press m for the list."
  expect column_on(lines) == 1
}

test "a column that falls short of the minimum doesn't separate, and the heading gives it" {
  start = screen(ragged(), "")
  expect diamonds(start, 7) == "◆◆◆◆◆◆."
    and heading_line(start) == "7 plants × 7 columns · test.fasta"

  lines = screen(ragged(), "e2\r")
  expect diamonds(lines, 7) == ".◆◆◆◆◆."
  expect column_on(lines) == 1 and lines.has("A at position 1 of 7 in h1")
  expect heading_line(lines) == "7 plants × 7 columns · min 2 per group · test.fasta"
  expect groups_line(lines) == "doesn't separate (5 columns do): hill -×3 A×1 | fen G×3"
}

test "m, n and N pass over a column that falls short, and the rows stay as they were" {
  lines = screen(ragged(), "e3\r")
  expect diamonds(lines, 7) == "..◆◆..."
  expect beside(lines, "consensus") == "GYAATAA" and beside(lines, "1 hill") == "ACACTAA"
  start = screen(ragged(), "")
  expect upper_ruler(lines) == upper_ruler(start) and summary_rows(lines) == summary_rows(start)
  expect listed_unpadded(screen(ragged(), "e3\rm"))
    == ["◆ 3 3 hill A×4 | fen G×3", "◆ 4 4 hill C×2 T×1 N×1 | fen A×3"]

  expect groups_line(screen(ragged(), "e3\rn")) == "◆ separates (1 of 2): hill A×4 | fen G×3"
  expect ["n", "nn", "nnn", "N", "NN", "NNN"].map(keys => column_on(screen(ragged(), "e3\r{keys}")))
    == [3, 4, 3, 4, 3, 4]
}

test "a minimum that no column meets leaves none marked, and 1 puts everything back" {
  typed = "e{each(4, 999)}\r"
  expect diamonds(screen(ragged(), typed), 7) == "......."
  expect last_line(screen(ragged(), "{typed}n")) == "No column separates these groups."
  expect frame_after(ragged(), "{typed}ne1\r", (80, 24)).runs()
    == frame_after(ragged(), "", (80, 24)).runs()
}

test "the minimum can be set before groups are chosen, and stays when others are" {
  state = opened(ragged_fasta)
  expect heading_line(screen(state, "e3\r"))
    == "7 plants × 7 columns · min 3 per group · test.fasta"
  expect diamonds(screen(state, "e3\r1h\r2f\r"), 7) == "..◆◆..."
  expect diamonds(screen(state, "e3\r1h\r2f\r2f1\r"), 7) == "......."
}

test "zoomed out, a column that falls short loses its ◆ too, and e keeps the cursor and the zoom" {
  [usual, whole, late] =
    ["A", "GAAG", "-AAG"].map(start => start.pad_end(200, 'A')) else panic("there are three")

  state = hill_and_fen("{usual} {usual} {usual}", "{whole} {late} {late}")
  expect diamonds(screen(state, "-"), 3) == "◆◆."
  lines = screen(state, "-e2\r")
  expect diamonds(lines, 3) == ".◆."
  expect heading_line(lines)
    == "6 plants × 200 columns · 2 to a cell · min 2 per group · test.fasta"

  // Only the heading and the groups' line change.
  (before, after) = (screen(state, "-j$hh"), screen(state, "-j$hhe2\r"))
  for row, line in before {
    if line != heading_line(before) and line != groups_line(before) { expect after[row] == line }
  }
}

test "a plant that's aside doesn't help to reach the minimum" {
  typed = each("e3\rx", "xe3\r")
  lines = screen(ragged(), typed)
  expect diamonds(lines, 7) == "..◆...."
  expect heading_line(lines) == "7 plants × 7 columns · 1 set aside · min 3 per group · test.fasta"
  expect screen(ragged(), typed + each("x", "X")) == screen(ragged(), "e3\r")
}

test "a plant that the groups file lists twice counts once" {
  state = opened(">a\nA\n>b\nG\n>c\nG", "a,hill\na,hill\nb,fen\nc,fen")
  expect diamonds(screen(state, ""), 1) == "◆" and diamonds(screen(state, "e2\r"), 1) == "."
}

test "a column is ◇ only if it would meet the minimum without its suspects" {
  expect diamonds(screen(mislabeled(), "e3\r")) == ".◇◆.◇"
  expect listed_unpadded(screen(mislabeled(), "e3\rs")) == ["1 h2", "1 h4"]
  expect diamonds(screen(mislabeled(), "e3\r/h4\rx")) == ".◆◆.."
  expect last_line(screen(mislabeled(), "e4\rn")) == "No column separates these groups."
}

test "a higher minimum can change a ◇'s number and its suspects" {
  state = hill_and_fen("A A C", "G G G C C")
  expect groups_line(screen(state, "")).starts_with("◇ separates without 1 plant:")
  expect listed_unpadded(screen(state, "s")) == ["1 h3"]
  expect groups_line(screen(state, "e3\r")).starts_with("◇ separates without 2 plants:")
  expect listed_unpadded(screen(state, "e3\rs")) == ["1 f4", "1 f5"]
  expect groups_line(screen(state, "e3\rGxkx")) == "◆ separates (1 of 1): hill A×2 C×1 | fen G×3"
}

test "the highest minimum takes 999 known letters" {
  count = each(998, 999)
  lines = screen(hill_and_fen("A ".repeat(999), "G ".repeat(count)), "e999\r")
  expect diamonds(lines, 1) == if count == 999 { "◆" } else { "." }
}

// Turns counts such as "A×3 -×1" into the sequences "A A A - ".
fn spelled_out(counts: Str) -> Text {
  runs = counts.words().map(count => {
    (letter, number) = count.cut_text("×")
    "{letter} ".repeat(number?.to_int() else panic("{count} has no number"))
  })

  runs.join("")
}

test "a count that doesn't fit is left out" {
  (hill, fen) = ("A×110 -×20 N×12 ?×10 R×2 G×1", "G×110 -×20 T×15 N×5")
  state = hill_and_fen(spelled_out(hill), spelled_out(fen))
  expect groups_line(screen(state, "")) == "◇ separates without 3 plants: … {hill} | … G×110 -×20 …"
  expect groups_line(screen(state, "", (100, 24)))
    == "◇ separates without 3 plants: hill {hill} | fen {fen}"
}

// Returns the words of a line that have a × in them, without brackets or a closing ….
fn counts_in(line: Str) -> List<Text> {
  line.words()
    .filter(word => word.contains("×"))
    .map(word => word.trim_chars(ascii_set("()")).replace("…", ""))
}

test "at any width, a line has its first counts whole, and ends in … if it lost any" {
  state =
    hill_and_fen(spelled_out("A×110 -×20 N×12 ?×10 R×2 G×1"), spelled_out("G×110 -×20 T×15 N×5"))
  (wide, columns) = (screen(state, "m", (200, 24)), each(20..=100))
  narrow = screen(state, "m", (columns, 24))
  whole_lines = counts_behind_dialog(wide) + [listed(wide)[0]]
  cut_lines = counts_behind_dialog(narrow) + [listed(narrow)[0]]
  for index, line in cut_lines {
    (all, shown) = (counts_in(whole_lines[index]), counts_in(line))
    expect all.size >= 7 and shown == all.first_items(shown.size)
    expect line.ends_with("…") == (shown.size < all.size)
  }
}

test "in a window of any height, no dialog leaves a part of a count in sight" {
  state = hill_and_fen(spelled_out("A×11 -×12 N×13"), spelled_out("G×14 T×15"))
  size = (each(100, 160, 400), each(1..=30))
  whole = screen(state, "", (size.0, 24))
  for key in ["?", "/", "1", "s"] {
    for line in below_heading(screen(state, key, size)) {
      if line.contains("×") { expect whole.has(line) }
    }
  }
}

test "in a short window, m's counts are whole too, whether or not it scrolls" {
  (width, rows) = (each(1, 9), each(1..=10))
  state = hill_and_fen("{"A".repeat(width)} ".repeat(11), "{"G".repeat(width)} ".repeat(12))
  for columns in 30..=44 {
    for line in below_heading(screen(state, "m", (columns, rows))) {
      expect counts_in(line.replace("┃", "")).all(count => count is "A×11" | "G×12")
    }
  }
}

test "the help leaves the counts in sight if the window is tall enough" {
  rows = each(27..=31)
  usual = screen(mislabeled(), "")
  expect counts_behind_dialog(screen(mislabeled(), "?", (80, rows)))
    == [column_line(usual), groups_line(usual)]
}

test "n visits every column that the spec says separates, in order" (columns: List<[Symbol; 6]>) {
  rows = six_plants(columns.first_items(8))
  var expected = List<Int>(), nearly = 0
  for column in 0..rows[0].size {
    cells = rows.map(row => row[column])
    (one, other) =
      (cells[..3].filter(cell => "ACGT".has(cell)), cells[3..].filter(cell => "ACGT".has(cell)))
    if one.size > 0 and other.size > 0 and not one.any(cell => other.has(cell)) {
      expected.push(column + 1)
    } else {
      samples = List.filled_by(6, row => {
        model.Sample { letter: "{Char(cells[row])}", is_first: row < 3, is_second: row >= 3 }
      })

      if not model.smallest_sets(samples, limit: 3).is_empty() { nearly += 1 }
    }
  }

  for visited, number in expected {
    expect column_on(
      screen(opened(tagged_fasta(rows)), "1x\r2y\r${"n".repeat(visited + 1)}", (50, 14))
    ) == number
  }

  ending = match nearly {
    0 => "."
    1 => ", but 1 nearly does. Press m for the list."
    else => ", but {nearly} nearly do. Press m for the list."
  }

  notice = last_line(screen(opened(tagged_fasta(rows)), "1x\r2y\rn", (80, 14)))
  expect notice.strip_prefix("No column separates these groups")
    == if expected.is_empty() { ending } else { none }
}

test "no keys cause a panic, at any size" (choices: List<u8>, columns: u8, rows: u8) {
  offered = "hjklHJKL0$gGdwxXtems-+/pc12nN?ao9\r\r\r\x1b\x7f\t"
  typed = choices.first_items(25).map(choice => "{Char(offered[choice % offered.size])}").join("")
  _ = frame_after(woodland(), typed, (columns % 50, rows % 20))
}
