// The screen as a whole. The tests of each subject have a file of their own in on_screen/.
import ./on_screen/examples { diagonal, opened, woodland }
import ./on_screen/user { frame_after, heading_line, screen }

test "the heading names the file and its size" {
  expect heading_line(screen(opened(">oak\nAC-T\n>ash\nACGT"), ""))
    == "2 plants × 4 columns · test.fasta"
}

test "a tiny window says so" {
  expect screen(diagonal(3, 3), "lj", (12, 12)).join(" ").contains("The window is too small.")
}

test "? lists the keys, and they all fit on a standard terminal" {
  text = screen(woodland(), "?").join("\n")
  expect text.contains("own numbering") and text.contains("R=AG") and not text.contains("…")
  expect text.contains("bring all back") and text.contains("◇ nearly does")
  expect text.contains("list the suspects") and text.starts_with("5 ╭") and text.contains("─╯")
  expect text.contains("widen the names") and text.contains("no known letters")
  expect text.contains("or to a column") and text.contains("the minimum of known letters")
  expect screen(woodland(), each("?\x1b", "??", "?q")) == screen(woodland(), "")
}

test "the help is as tall as it says" {
  expect screen(woodland(), "?", (80, 40)).count(line => line.contains("│")) + 2 == help.height
}

test "no keys cause a panic, at any size" (choices: List<u8>, columns: u8, rows: u8) {
  offered = "hjklHJKL0$gGdwxXtems-+/pc12nN?ao9\r\r\r\x1b\x7f\t"
  typed = choices.first_items(25).map(choice => "{Char(offered[choice % offered.size])}").join("")
  _ = frame_after(woodland(), typed, (columns % 50, rows % 20))
}
