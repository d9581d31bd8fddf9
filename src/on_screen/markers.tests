// Which columns get ◆ and ◇, the limit for a ◇, and the keys n and N.
import ../model
import ./examples {
  Symbol, banded, four_odd, hill_and_fen, mislabeled, opened, six_plants, tagged_fasta, tied,
  woodland,
}
import ./user {
  beside, column_on, diamonds, divider, group_rows, groups_line, heading_line, last_line,
  plant_rows, screen,
}

test "the chosen groups have their own rows, and each separating column is marked" {
  lines = screen(woodland(), "", (19, 24))
  expect group_rows(lines) + [divider(lines)] + plant_rows(lines, 5) == [
    "1 hill      AAC-YAT",
    "2 fen       AGYAGGT",
    "────────────▼◆──◆◇─",
    "1 oak1      AAC-TAT",
    "1 oak2      AAC-CAT",
    "2 ash1      AGCAGGT",
    "2 ash2      AGTA-RT",
    "  yew       CAC-TAT",
  ]
}

test "a file with one group chooses it, and compares nothing" {
  state = opened(">a\nAC\n>b\nAG", "a,hill")
  lines = screen(state, "")
  expect group_rows(lines) == ["1 hill      AC"]
  expect plant_rows(lines, 2) == ["1 a         AC", "  b         AG"]
  expect not lines.any(line => line.contains(" | "))
  expect last_line(screen(state, "n")) == "Choose two groups first, with the keys 1 and 2."
}

test "choosing another group finds its separating columns afresh" {
  expect screen(woodland(), "2yar\r").has("◆ separates (1 of 1): hill A×2 | yard C×1")
  expect screen(woodland(), "1\x1b[B\x1b[B\r").has("◆ separates (1 of 3): yard C×1 | fen A×2")
}

test "a plant that's in both groups is pointed out" {
  lines = screen(woodland(), "2ak1\r")
  expect lines.has("doesn't separate (0 columns do), 1 plant is in both: hill A×2 | *ak1* A×1")
  expect beside(lines, "+ oak1") == "AAC-TAT"
}

test "n and N go from one separating column to the next" {
  (typed, line) = each(
    ("", "doesn't separate (2 columns do): hill A×2 | fen A×2"),
    ("n", "◆ separates (1 of 2): hill A×2 | fen G×2"),
    ("nn", "◆ separates (2 of 2): hill C×1 T×1 | fen G×1 -×1"),
    ("nnN", "◆ separates (1 of 2): hill A×2 | fen G×2"),
    ("nnn", "There are no more, so this is the first one again."),
    ("N", "There are none before that, so this is the last one."),
  )
  expect screen(woodland(), typed).has(line)
}

test "n visits every column that the spec says separates, in order" (columns: List<[Symbol; 6]>) {
  rows = six_plants(columns.first_items(8))
  var expected = List<Int>(), nearly = 0
  for column in 0..rows[0].size {
    cells = rows.map(row => row[column])
    (one, other) =
      (cells[..3].filter(cell => "ACGT".has(cell)), cells[3..].filter(cell => "ACGT".has(cell)))
    if one.size > 0 and other.size > 0 and not one.any(cell => other.has(cell)) {
      expected.push(column + 1)
    } else {
      samples = List.filled_by(6, row => {
        model.Sample { letter: "{Char(cells[row])}", is_first: row < 3, is_second: row >= 3 }
      })

      if not model.smallest_sets(samples, limit: 3).is_empty() { nearly += 1 }
    }
  }

  for visited, number in expected {
    expect column_on(
      screen(opened(tagged_fasta(rows)), "1x\r2y\r${"n".repeat(visited + 1)}", (50, 14))
    ) == number
  }

  ending = match nearly {
    0 => "."
    1 => ", but 1 nearly does. Press m for the list."
    else => ", but {nearly} nearly do. Press m for the list."
  }

  notice = last_line(screen(opened(tagged_fasta(rows)), "1x\r2y\rn", (80, 14)))
  expect notice.strip_prefix("No column separates these groups")
    == if expected.is_empty() { ending } else { none }
}

test "n says why it can't move" {
  lines = screen(opened(tied), each("n", "1a\rn", "2a\rN"))
  expect lines.has("Choose two groups first, with the keys 1 and 2.")
  expect screen(opened(tied), "1oak\r2ash\rn").has("No column separates these groups.")
}

test "where no column separates, n says how many nearly do" {
  expect last_line(screen(four_odd(), "n")) == "No column separates these groups."
  expect last_line(screen(four_odd(), "t4\r{each("n", "N")}"))
    == "No column separates these groups, but 1 nearly does. Press m for the list."

  lines = screen(hill_and_fen("AAA AAA AGG", "AGG"), "n")
  expect last_line(lines)
    == "No column separates these groups, but 2 nearly do. Press m for the list."
  expect column_on(lines) == 1
}

test "a column that nearly separates is marked, and its line gives the fewest plants" {
  expect beside(screen(mislabeled(), ""), "consensus") == "ATRRC"
  expect diamonds(screen(mislabeled(), "")) == ".◇◆◇◇"
  expect column_on(screen(mislabeled(), each("n", "nn", "N", "NN"))) == 3
  expect screen(mislabeled(), "l").has("◇ separates without 1 plant: hill C×3 T×1 | fen T×3")
  expect screen(mislabeled(), "lll").has("◇ separates without 2 plants: hill A×3 G×1 | fen G×2 R×1")
}

test "a plant that's in both groups counts as one plant" {
  state = opened(">a\nA\n>b\nA\n>c\nA\n>d\nG\n>e\nG", "a,hill\nb,hill\nc,hill\nc,fen\nd,fen\ne,fen")
  expect screen(state, "")
    .has("◇ separates without 1 plant, 1 plant is in both: hill A×3 | fen G×2 A×1")

  expect screen(state, "jjx").has("◆ separates (1 of 1): hill A×2 | fen G×2")
}

test "a column nearly separates only if at most three plants go, and most known letters stay" {
  (hill, typed, mark, verdict) = each(
    ("A G", "", ".", "doesn't separate"),
    ("A A G G", "", ".", "doesn't separate"),
    ("A G N -", "", ".", "doesn't separate"),
    ("A A G", "", "◇", "◇ separates without 1 plant:"),
    ("A A R R", "", "◇", "◇ separates without 2 plants:"),
    ("A A A A A G G G G", "", ".", "doesn't separate"),
    ("A A A A A G G G G", "/h9\rx", "◇", "◇ separates without 3 plants:"),
  )
  lines = screen(hill_and_fen(hill, "G G G"), typed)
  expect diamonds(lines, 1) == mark and groups_line(lines).starts_with(verdict)
}

test "t shows the limit and changes it, and 0 turns ◇ off" {
  expect last_line(screen(mislabeled(), "t")).contains("(0 to 99, now 3)")
  expect last_line(screen(mislabeled(), "t1\rt")).contains("(0 to 99, now 1)")
  expect diamonds(screen(mislabeled(), "t1\r")) == ".◇◆.◇"
  expect diamonds(screen(mislabeled(), "t1\r1hill\rxx")) == ".◇◆.◇"
  expect diamonds(screen(mislabeled(), "t0\r")) == "..◆.."
  expect screen(four_odd(), "t4\r").has("◇ separates without 4 plants: hill A×5 G×4 | fen G×3")
}

test "the highest limit reaches 99 plants, and no more" {
  odd = each(99, 100)
  lines = screen(hill_and_fen("A ".repeat(101) + "G ".repeat(odd), "G"), "t99\r")
  expect groups_line(lines)
    .starts_with(if odd == 99 { "◇ separates without 99 " } else { "doesn't" })
}

test "zoomed out, a band is marked if any of its columns separates" {
  expect screen(woodland(), "$-", (16, 24)).has("────────────◆─◆▼")
}

test "zoomed out, a band shows ◆ if it has one, and otherwise ◇ if it has one" {
  expect diamonds(screen(banded(), ""), 6) == "◇.◇◆.."
  expect diamonds(screen(banded(), "-"), 3) == "◇◆."
  lines = screen(banded(), "-Gx")
  expect diamonds(lines, 3) == "◆◆." and heading_line(lines).contains(" · 2 to a cell")
}
