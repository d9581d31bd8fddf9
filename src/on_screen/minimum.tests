// The minimum of known letters that each group needs.
import ./examples { hill_and_fen, mislabeled, opened, ragged, ragged_fasta }
import ./user {
  beside, column_on, diamonds, frame_after, groups_line, heading_line, last_line, listed_unpadded,
  screen, summary_rows, upper_ruler,
}

test "a column that falls short of the minimum doesn't separate, and the heading gives it" {
  start = screen(ragged(), "")
  expect diamonds(start, 7) == "◆◆◆◆◆◆."
    and heading_line(start) == "7 plants × 7 columns · test.fasta"

  lines = screen(ragged(), "e2\r")
  expect diamonds(lines, 7) == ".◆◆◆◆◆."
  expect column_on(lines) == 1 and lines.has("A at position 1 of 7 in h1")
  expect heading_line(lines) == "7 plants × 7 columns · min 2 per group · test.fasta"
  expect groups_line(lines) == "doesn't separate (5 columns do): hill -×3 A×1 | fen G×3"
}

test "m, n and N pass over a column that falls short, and the rows stay as they were" {
  lines = screen(ragged(), "e3\r")
  expect diamonds(lines, 7) == "..◆◆..."
  expect beside(lines, "consensus") == "GYAATAA" and beside(lines, "1 hill") == "ACACTAA"
  start = screen(ragged(), "")
  expect upper_ruler(lines) == upper_ruler(start) and summary_rows(lines) == summary_rows(start)
  expect listed_unpadded(screen(ragged(), "e3\rm"))
    == ["◆ 3 3 hill A×4 | fen G×3", "◆ 4 4 hill C×2 T×1 N×1 | fen A×3"]

  expect groups_line(screen(ragged(), "e3\rn")) == "◆ separates (1 of 2): hill A×4 | fen G×3"
  expect ["n", "nn", "nnn", "N", "NN", "NNN"].map(keys => column_on(screen(ragged(), "e3\r{keys}")))
    == [3, 4, 3, 4, 3, 4]
}

test "a minimum that no column meets leaves none marked, and 1 puts everything back" {
  typed = "e{each(4, 999)}\r"
  expect diamonds(screen(ragged(), typed), 7) == "......."
  expect last_line(screen(ragged(), "{typed}n")) == "No column separates these groups."
  expect frame_after(ragged(), "{typed}ne1\r", (80, 24)).runs()
    == frame_after(ragged(), "", (80, 24)).runs()
}

test "the minimum can be set before groups are chosen, and stays when others are" {
  state = opened(ragged_fasta)
  expect heading_line(screen(state, "e3\r"))
    == "7 plants × 7 columns · min 3 per group · test.fasta"
  expect diamonds(screen(state, "e3\r1h\r2f\r"), 7) == "..◆◆..."
  expect diamonds(screen(state, "e3\r1h\r2f\r2f1\r"), 7) == "......."
}

test "zoomed out, a column that falls short loses its ◆ too, and e keeps the cursor and the zoom" {
  [usual, whole, late] =
    ["A", "GAAG", "-AAG"].map(start => start.pad_end(200, 'A')) else panic("there are three")

  state = hill_and_fen("{usual} {usual} {usual}", "{whole} {late} {late}")
  expect diamonds(screen(state, "-"), 3) == "◆◆."
  lines = screen(state, "-e2\r")
  expect diamonds(lines, 3) == ".◆."
  expect heading_line(lines)
    == "6 plants × 200 columns · 2 to a cell · min 2 per group · test.fasta"

  // Only the heading and the groups' line change.
  (before, after) = (screen(state, "-j$hh"), screen(state, "-j$hhe2\r"))
  for row, line in before {
    if line != heading_line(before) and line != groups_line(before) { expect after[row] == line }
  }
}

test "a plant that's aside doesn't help to reach the minimum" {
  typed = each("e3\rx", "xe3\r")
  lines = screen(ragged(), typed)
  expect diamonds(lines, 7) == "..◆...."
  expect heading_line(lines) == "7 plants × 7 columns · 1 set aside · min 3 per group · test.fasta"
  expect screen(ragged(), typed + each("x", "X")) == screen(ragged(), "e3\r")
}

test "a plant that the groups file lists twice counts once" {
  state = opened(">a\nA\n>b\nG\n>c\nG", "a,hill\na,hill\nb,fen\nc,fen")
  expect diamonds(screen(state, ""), 1) == "◆" and diamonds(screen(state, "e2\r"), 1) == "."
}

test "a column is ◇ only if it would meet the minimum without its suspects" {
  expect diamonds(screen(mislabeled(), "e3\r")) == ".◇◆.◇"
  expect listed_unpadded(screen(mislabeled(), "e3\rs")) == ["1 h2", "1 h4"]
  expect diamonds(screen(mislabeled(), "e3\r/h4\rx")) == ".◆◆.."
  expect last_line(screen(mislabeled(), "e4\rn")) == "No column separates these groups."
}

test "a higher minimum can change a ◇'s number and its suspects" {
  state = hill_and_fen("A A C", "G G G C C")
  expect groups_line(screen(state, "")).starts_with("◇ separates without 1 plant:")
  expect listed_unpadded(screen(state, "s")) == ["1 h3"]
  expect groups_line(screen(state, "e3\r")).starts_with("◇ separates without 2 plants:")
  expect listed_unpadded(screen(state, "e3\rs")) == ["1 f4", "1 f5"]
  expect groups_line(screen(state, "e3\rGxkx")) == "◆ separates (1 of 1): hill A×2 C×1 | fen G×3"
}

test "the highest minimum takes 999 known letters" {
  count = each(998, 999)
  lines = screen(hill_and_fen("A ".repeat(999), "G ".repeat(count)), "e999\r")
  expect diamonds(lines, 1) == if count == 999 { "◆" } else { "." }
}
