// Setting plants aside, and bringing them back.
import ../groups { Group }
import ../model
import ../theme
import ./examples { diagonal, mislabeled, opened }
import ./user {
  beside, column_line, column_on, diamonds, divider, frame_after, groups_line, heading_line, listed,
  listed_unpadded, plant_rows, screen, styled, summary_rows,
}

test "a plant that's set aside keeps its row, but counts for nothing" {
  frame = frame_after(mislabeled(), "/h4\rxl", (80, 24))
  lines = screen(mislabeled(), "/h4\rxl")
  expect heading_line(lines) == "7 plants × 5 columns · 1 set aside · test.fasta"
  expect beside(lines, "x h4") == "AT-GT" and beside(lines, "consensus") == "AYRAC"
  expect styled(frame, "consensus", theme.tie) == ".YR.."
  expect lines.has("column 2: tie between C and T (C×3 T×3)")
  expect lines.has("◆ separates (1 of 2): hill C×3 | fen T×3")
}

test "a plant that's set aside can be found, and has its own positions" {
  lines = screen(mislabeled(), "/h4\rxg/h4\rp3\r")
  expect column_on(lines) == 4 and lines.has("G at position 3 of 4 in h4")
}

test "a group's size leaves out a plant that's aside, and choosing it again leaves that aside" {
  expect listed(screen(mislabeled(), "/h4\rx1")) == ["hill (3 plants)", "fen (3 plants)"]
  expect listed(screen(mislabeled(), "/h4\rx1h4")) == ["*h4* (0 plants)"]
  expect screen(mislabeled(), "/h4\rx1hill\r") == screen(mislabeled(), "/h4\rx")
}

test "x again, or X, brings a plant back, even to a group that was chosen without it" {
  frame = frame_after(mislabeled(), "/h4\rx{each("", "1hill\r")}{each("x", "X")}", (80, 24))
  expect frame.runs() == frame_after(mislabeled(), "/h4\r", (80, 24)).runs()
}

test "a whole group may be aside" {
  lines = screen(mislabeled(), "Gxkxkx")
  expect beside(lines, "2 fen") == "-----" and divider(lines).ends_with("▼{"─".repeat(67)}")
  expect lines.has("doesn't separate (0 columns do): hill A×3 -×1 | fen no plants")
}

test "every plant may be aside" {
  all_aside = "xj".repeat(7)
  lines = screen(mislabeled(), all_aside)
  expect beside(lines, "consensus") == "-----" and beside(lines, "agreement") == "·····"
  expect plant_rows(lines, 7).map(line => "{line[..2]}{line[12..]}")
    == ["x -CGAT", "x ACGAC", "x ACGAT", "x AT-GT", "x ATAGC", "x ATAGC", "x ATARC"]

  expect lines.has("column 1: no known letter (no plants)")
  expect beside(screen(mislabeled(), "{all_aside}-", (15, 24)), "coverage") == "···"
  expect screen(mislabeled(), "{all_aside}Xg") == screen(mislabeled(), "")
}

test "with no groups, a plant that's aside is marked, and dimmed by the consensus of the others" {
  state = opened(">a\nAC\n>b\nAG")
  expect plant_rows(screen(state, "xd"), 2) == ["x a         AC", "  b         AG"]
  frame = frame_after(state, "xdj", (80, 24))
  expect beside(screen(state, "xd"), "consensus") == "AG"
  expect styled(frame, "consensus", theme.tie) == ".." and styled(frame, "x a", theme.faint) == "A."
}

test "x and X keep the cursor and the zoom" {
  lines = screen(diagonal(2, 1000), "jc333\r--x")
  expect heading_line(lines) == "2 plants × 1,000 columns · 1 set aside · 5 to a cell · test.fasta"
  expect lines.has("A at position 333 of 1000 in p2")
  expect screen(diagonal(2, 1000), "jc333\r--xX") == screen(diagonal(2, 1000), "jc333\r--")
}

test "setting a plant aside finds the marks afresh" {
  expect diamonds(screen(mislabeled(), "/h4\rx")) == ".◆◆◇◇"
  lines = screen(mislabeled(), "/h4\rxc{each(4, 5)}\r")
  expect beside(lines, "◇ separates").starts_with("without 1 plant:")
}

// Compares the plants tagged x with those tagged y. Returns the rows above the plants, the counts
// below them, and the suspects.
fn findings(plants: [model.Sequence], typed: Str) -> List<Text> {
  rows = List<Size>.filled_by(plants.size, row => row)
  named = ["x", "y"].map(tag => {
    Group { name: "*{tag}*", rows: rows.filter(row => plants[row].name.contains(tag)) }
  })

  contents = plants.map(plant => ">{plant.name}\n{plant.letters}\n").join("")
  state = opened(contents, more_groups: named)
  lines = screen(state, typed, (200, 24))
  shown = summary_rows(lines) + [divider(lines), column_line(lines), groups_line(lines)]
  shown.map(line => line.words().list().join(" "))
    + listed_unpadded(screen(state, "{typed}s", (200, 80)))
}

test "with a plant aside, the findings are those of a file that never had it" {
  seed = each(0..20)
  var plants = model.made_up(u16(seed))
  for edit plant in plants { plant.name = plant.name.cut(' ').0 }  // so the grid doesn't shift
  row = seed % plants.size
  with_it_aside = findings(plants, "{"j".repeat(row)}xt99\r")
  _ = plants.remove(row)
  expect with_it_aside == findings(plants, "t99\r")
}
