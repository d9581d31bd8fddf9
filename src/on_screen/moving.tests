// Moving, jumping and zooming, and where the screen says that the cursor is.
import extra/term_ui as ui
import ./examples { Symbol, diagonal, gappy, long_plant, opened, six_plants, tagged_fasta }
import ./user {
  beside, column_on, divider, frame_after, heading_line, plant_line, plant_rows, screen,
  upper_ruler,
}

test "the names stay pinned while the letters pan" {
  lines = screen(diagonal(30, 40), "L{"j".repeat(19)}", (24, 12))
  expect beside(lines, "column") == "20" and beside(lines, "p20") == "AAAAAAAGAAAA"
  expect not lines.any(line => line.starts_with("p1 "))
}

test "the cursor stops at each edge" {
  expect ui.highlighted_text(frame_after(diagonal(30, 40), "hkHK", (40, 12))).starts_with("p1")
  expect beside(screen(diagonal(40, 40), "G$ljLJ", (24, 12)), "p40") == "AAAAAAAAAAAG"
  expect screen(diagonal(30, 40), "G$g0", (40, 12)) == screen(diagonal(30, 40), "", (40, 12))
}

test "the arrows do what the letter keys do" {
  (arrow, letter) = each(
    ("\x1b[A", "k"),
    ("\x1b[B", "j"),
    ("\x1b[C", "l"),
    ("\x1b[D", "h"),
    ("\x1b[1;2C", "L"),
    ("\x1b[1;2D", "H"),
    ("\x1b[5~", "K"),
    ("\x1b[6~", "J"),
    ("\x1b[H", "0"),
    ("\x1b[F", "$"),
  )
  by_arrow = frame_after(diagonal(30, 40), "LJ{arrow}", (24, 12))
  expect by_arrow.runs() == frame_after(diagonal(30, 40), "LJ{letter}", (24, 12)).runs()
}

test "Shift-Down and Shift-Up move by a screenful" {
  state = opened(List.filled_by(60, row => ">p{row + 1}\nA\n").join(""))
  expect plant_line(screen(state, "\x1b[1;2B")) == "A at position 1 of 1 in p16"
  expect plant_line(screen(state, "G\x1b[1;2A")) == "A at position 1 of 1 in p45"
}

type Move = Int where 0 <= it < 18

const moves = [
  "h", "j", "k", "l", "H", "J", "K", "L", "0", "$", "g", "G", "d", "-", "+", "p17\r", "c9\r",
  "/4\r",
]

test "each letter is beside its plant's name and under its column" (
  columns: List<[Symbol; 6]>,
  made: List<Move>,
) {
  rows = six_plants(columns)
  typed = made.first_items(12).map(move => moves[move]).join("")
  lines = screen(opened(tagged_fasta(rows)), "{typed}+++", (32, 12))
  cursor = divider(lines).char_list().find('▼') else panic("there's no cursor")
  first = column_on(lines) - 1 - (cursor - 12)
  for line in plant_rows(lines, 3) {
    whole = rows[Int(line[1] - '0')]
    expect line[12..] == whole[first..min(first + 20, whole.size)]
  }

  ruler = upper_ruler(lines)
  for x in 12..ruler.size {
    if ruler[x - 1] == ' ' and ruler[x] != ' ' {
      expect ruler[x..].cut(' ').0 == "{first + x - 12 + 1}"
    }
  }
}

test "the cursor's place is given in the plant's own numbering" {
  (typed, line) = each(
    ("", "dash before position 1 in oak"),
    ("ll", "A at position 1 of 12 in oak"),
    ("llll", "dash after position 2 of 12 in oak"),
    ("llllj", "A at position 5 of 18 in ash"),
    ("$", "dash after position 12 of 12 in oak"),
    ("G", "only dashes in elm"),
  )
  expect screen(opened(gappy), typed).has(line)
}

test "the lower ruler skips the current plant's dashes" {
  expect screen(opened(gappy), "", (32, 14)).has("position ─────1──────────10─────")
  expect screen(opened(gappy), "j", (32, 14)).has("position ───1────────10─────────")
}

test "p goes to a position of the current plant, and c to a column" {
  expect screen(opened(gappy), "p3\r").has("G at position 3 of 12 in oak")
  expect screen(opened(gappy), "p3\rj").has("G at position 7 of 18 in ash")
  expect screen(opened(gappy), "c3\r").has("A at position 1 of 12 in oak")
  expect screen(diagonal(1, 2000), "p 1,500 \r").has("A at position 1500 of 2000 in p1")
}

test "a jump puts the cursor in the middle" {
  expect beside(screen(diagonal(50, 90), "Gc50\r", (23, 12)), "p50") == "AAAAAGAAAAA"
}

test "zooming out stops once the whole alignment fits" {
  lines = screen(diagonal(2, 1000), "-".repeat(20))
  expect heading_line(lines) == "2 plants × 1,000 columns · 20 to a cell · test.fasta"
  expect beside(lines, "column") == "1        200       400       600       800       1000"
  expect lines.has("▇ all agree  ▆ 95%+  ▄ 85%+  ▃ 70%+  ▁ fewer  · no known letters")
}

test "= zooms in, as + does" {
  lines = screen(long_plant(), each("---=", "---+"))
  expect heading_line(lines) == "1 plant × 2,000 columns · 5 to a cell · a.fa"
}

test "zooming keeps the cursor's column, and a step moves by a band" {
  expect screen(diagonal(2, 1000), "c333\r----++++++") == screen(diagonal(2, 1000), "c333\r")
  expect screen(diagonal(2, 1000), "---ll").has("A at position 21 of 1000 in p1")
  expect screen(diagonal(2, 1000), "---$").has("A at position 1000 of 1000 in p1")
}

test "a jump zooms in to the letters" {
  expect screen(diagonal(2, 1000), "---p333\r") == screen(diagonal(2, 1000), "p333\r")
}
