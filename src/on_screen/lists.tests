// The lists that m and s open.
import ./examples { banded, hill_and_fen, mislabeled, opened }
import ./user {
  column_on, diamonds, down, groups_line, last_line, listed_unpadded, says_nothing_to_list, screen,
}

test "m lists the marked columns, with the current plant's positions and both groups' counts" {
  expect listed_unpadded(screen(mislabeled(), "m")) == [
    "◇ 2 1 hill C×3 T×1 | fen T×3",
    "◆ 3 2 hill G×3 -×1 | fen A×3",
    "◇ 4 3 hill A×3 G×1 | fen G×2 R×1",
    "◇ 5 4 hill T×3 C×1 | fen C×3",
  ]

  expect listed_unpadded(screen(mislabeled(), "jjjm")).map(line => "{line.cut_text(" hill").0}")
    == ["◇ 2 2", "◆ 3 -", "◇ 4 3", "◇ 5 4"]

  expect listed_unpadded(screen(mislabeled(), "jjjxt0\rm"))
    == ["◆ 2 2 hill C×3 | fen T×3", "◆ 3 - hill G×3 | fen A×3"]
}

test "Enter in m jumps as c does, and Esc only closes it" {
  expect screen(mislabeled(), "jjjm{down}{down}\r") == screen(mislabeled(), "jjjc4\r")
  expect screen(banded(), "$-Gxm\r") == screen(banded(), "Gxc1\r")
  expect screen(banded(), "-m{down}\x1b") == screen(banded(), "-")
}

test "m scrolls" {
  state = hill_and_fen("A".repeat(300), "G".repeat(300))
  expect listed_unpadded(screen(state, "m{down.repeat(40)}")).last() == "◆ 41 41 hill A×1 | fen G×1"
  expect column_on(screen(state, "m{down.repeat(40)}\r")) == 41
  expect column_on(screen(state, "m\x1b[F\r")) == 300
}

test "s lists the suspects, with the most columns first and ties in the file's order" {
  expect listed_unpadded(screen(mislabeled(), "s")) == ["2 h4", "1 h2", "1 f3"]
  expect listed_unpadded(screen(mislabeled(), "jjjxs")) == ["1 h2", "1 f3"]
  expect listed_unpadded(screen(mislabeled(), "t1\rs")) == ["1 h2", "1 h4"]
  expect says_nothing_to_list(screen(mislabeled(), "t0\rs"))
}

test "Enter in s goes to the plant, and jumps to the first column where it's a suspect" {
  expect screen(mislabeled(), "s{down}{down}\r").has("R at position 4 of 5 in f3")
  expect screen(mislabeled(), "$s\r").has("T at position 2 of 4 in h4")
  expect screen(banded(), "$-s\r") == screen(banded(), "Gc1\r")
  expect screen(banded(), "$-s\x1b") == screen(banded(), "$-")
}

test "if either of two plants would do, both are suspects" {
  state = hill_and_fen("A A C", "G G C")
  expect groups_line(screen(state, "")).starts_with("◇ separates without 1 plant:")
  expect listed_unpadded(screen(state, "s")) == ["1 h3", "1 f3"]
  typed = each("jjx", "Gx")
  expect diamonds(screen(state, typed), 1) == "◆"
    and says_nothing_to_list(screen(state, "{typed}s"))
}

test "s scrolls" {
  state = hill_and_fen("A ".repeat(41) + "G ".repeat(40), "G")
  expect listed_unpadded(screen(state, "t40\rs{down.repeat(30)}")).last() == "1 h72"
  expect screen(state, "t40\rs{down.repeat(30)}\r").has("G at position 1 of 1 in h72")
}

test "an empty list says so, and stays open until Esc" {
  key = each("m", "s")
  expect says_nothing_to_list(screen(mislabeled(), "Gxkxkx{key}{each("", "\r")}"))
  expect screen(mislabeled(), "Gxkxkx{key}\r\x1b") == screen(mislabeled(), "Gxkxkx")
}

test "a list needs both groups" {
  typed = each("", "1a\r", "2b\r") + each("m", "s")
  expect last_line(screen(opened(">a\nAC\n>b\nAG"), typed))
    == "Choose two groups first, with the keys 1 and 2."
}
