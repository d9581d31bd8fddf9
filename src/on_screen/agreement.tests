// The consensus, dimming and the bars.
import ../app { App }
import ../theme
import ./examples { diagonal, opened, tied }
import ./user { beside, frame_after, screen, styled }

test "the consensus row marks a tie, and the column's line spells it out" {
  expect beside(screen(opened(tied), ""), "consensus") == "ARC-T"
  expect styled(frame_after(opened(tied), "", (80, 24)), "consensus", theme.tie) == ".R..."
  (typed, line) = each(
    ("", "column 1: 100% agree on A (A×4)"),
    ("l", "column 2: tie between A and G (A×2 G×2)"),
    ("ll", "column 3: 75% agree on C (C×3 T×1)"),
    ("lll", "column 4: no known letter (-×3 N×1)"),
  )
  expect screen(opened(tied), typed).has(line)
}

test "a tie names every tied letter, as the plants spell it" {
  (letters, line) = each(
    ("TGA", "column 1: tie between A and G and T (A×1 G×1 T×1)"),
    ("ACGT", "column 1: tie between A and C and G and T (A×1 C×1 G×1 T×1)"),
    ("AU", "column 1: tie between A and U (A×1 U×1)"),
    ("AATU", "column 1: tie between A and T (A×2 T×1 U×1)"),
  )
  expect screen(opened(letters.char_list().map(letter => ">p\n{letter}\n").join("")), "").has(line)
}

test "one odd plant in 300 isn't rounded away" {
  expect screen(diagonal(300, 300), "").has("column 1: 99% agree on A (A×299 G×1)")
}

test "d dims the letters that match the consensus, and no others" {
  frame = frame_after(opened(tied), "d", (80, 24))
  expect styled(frame, "ash", theme.faint) == "A.C.T"
  expect styled(frame, "elm", theme.faint) == "A...."
  expect styled(frame_after(opened(tied), each("", "dd"), (80, 24)), "ash", theme.faint) == "....."
}

test "each column has a bar for how well it agrees" {
  expect beside(screen(opened(tied), ""), "agreement") == "▇▁▃·▇"
}

fn patchy() -> App {
  usual = "A".repeat(45)
  odd = "{"A".repeat(10)}AAGAAAAGGA{"-".repeat(10)}{"A".repeat(14)}G"
  opened(">oak\n{usual}\n>ash\n{usual}\n>elm\n{odd}")
}

test "zoomed out, the bands show where a plant differs and where it has no letters" {
  lines = screen(patchy(), "--", (24, 16))
  expect beside(lines, "oak") == "▇▇▇▇▇▇▇▇▇"
  expect beside(lines, "elm") == "▇▇▃▁··▇▇▃"
  expect beside(lines, "agreement") == "▇▇▄▄▇▇▇▇▄"
  expect beside(lines, "coverage") == "▇▇▇▇▁▁▇▇▇"
  expect styled(frame_after(patchy(), "--d", (24, 16)), "elm", theme.faint) == "▇▇..··▇▇."
}

test "zoomed out, a band with an unknown letter isn't dimmed, but one with a dash may be" {
  usual = "A".repeat(20)
  state = opened(">oak\n{usual}\n>ash\n{usual}\n>elm\nAYANA?A-{"A".repeat(12)}")
  expect styled(frame_after(state, "-d", (24, 16)), "elm", theme.faint) == "...▇▇▇▇▇▇▇"
}

test "zoomed out, a band of nothing but unknown letters isn't dimmed either" {
  usual = "A".repeat(20)
  state = opened(">oak\n{usual}\n>ash\n{usual}\n>elm\nYYNN?---{"A".repeat(12)}")
  expect styled(frame_after(state, "-d", (24, 16)), "elm", theme.faint) == "...·▇▇▇▇▇▇"
}
