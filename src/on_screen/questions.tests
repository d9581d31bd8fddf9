// The questions that take a number: what they show, and which answers they refuse.
import extra/term_ui as ui
import ../view { Screen }
import ./examples { diagonal, four_odd, gappy, long_plant, opened, ragged }
import ./user { all_but_last_line, column_on, last_line, render, screen }

test "a position that the plant lacks is refused, and the cursor stays" {
  answer = each("0", "13", "-1", "q", "99999999999999999999")
  lines = screen(opened(gappy), "llp{answer}\r")
  expect lines.has("There's no position {answer}. This plant has 12.")
  expect lines.has("A at position 1 of 12 in oak")
}

test "a column past the end is refused, and the next key clears the notice" {
  expect screen(opened(gappy), "c19\r").has("There's no column 19. The alignment has 18.")
  expect screen(opened(gappy), "c19\rh") == screen(opened(gappy), "")
}

test "a comma that doesn't separate thousands is refused, and the cursor stays" {
  (typed, notice) = each(
    ("p1,5", "There's no position 1,5. This plant has 2000."),
    ("p,150", "There's no position ,150. This plant has 2000."),
    ("p1,,500", "There's no position 1,,500. This plant has 2000."),
    ("p15,00", "There's no position 15,00. This plant has 2000."),
    ("p+1,500", "There's no position +1,500. This plant has 2000."),
    ("c15,", "There's no column 15,. The alignment has 2000."),
  )
  lines = screen(long_plant(), "{typed}\r")
  expect column_on(lines) == 1 and lines.has(notice)
}

test "a comma may separate thousands" {
  typed = each("p1,500", "p1500", "p+1500", "c1,500")
  expect column_on(screen(long_plant(), "{typed}\r")) == 1500
}

test "wherever an answer has commas, it moves the cursor just if they separate thousands" {
  (key, size) = (each("p", "c"), each(1..=9))
  for commas in 0..(1 << size) {
    shape = List.filled_by(size, at => ["1", ","][(commas >> at) & 1]).join("")
    is_valid = not shape.has(',') or shape.replace(",", "").to_int()?.with_commas() == shape

    // With zeros before it, the number is 7 however many digits it has.
    (before, after) = shape.cut_last('1')
    typed = if after is some(rest) { "{before.replace("1", "0")}7{rest}" } else { shape }
    lines = screen(diagonal(1, 9), "{key}{typed}\r", (30, 10))
    expect (typed, column_on(lines)) == (typed, if is_valid { 7 } else { 1 })
    expect last_line(lines).starts_with("There's no ") == not is_valid
  }
}

test "Esc or an empty answer drops the question" {
  expect screen(opened(gappy), each("p5\x1b", "p\r")) == screen(opened(gappy), "")
}

test "Esc or an empty answer leaves the limit, and any other that isn't 0 to 99 is refused" {
  expect screen(four_odd(), "t4\r{each("t\r", "t \r", "t1\x1b")}") == screen(four_odd(), "t4\r")
  typed = "t4\rt{each("100", "-1", "x", "1.5", "1 2", "99999999999999999999")}\r"
  expect last_line(screen(four_odd(), typed)) == "The limit must be from 0 to 99, so it's still 4."
  expect screen(four_odd(), "{typed}h") == screen(four_odd(), "t4\r")
}

test "e shows the minimum, and Esc or an empty answer leaves it" {
  expect last_line(screen(ragged(), "e")).contains("(1 to 999, now 1)")
  typed = "e3\r{each("e\r", "e \r", "e2\x1b")}"
  expect screen(ragged(), typed) == screen(ragged(), "e3\r")
  expect last_line(screen(ragged(), "{typed}e")).contains("(1 to 999, now 3)")
}

test "an answer that isn't 1 to 999 is refused, and the minimum stays" {
  typed = "e3\re{each("0", "1000", "-2", "2.5", "x", "1 2", "99999999999999999999")}\r"
  lines = screen(ragged(), typed)
  expect last_line(lines) == "The minimum must be from 1 to 999, so it's still 3."
  expect all_but_last_line(lines) == all_but_last_line(screen(ragged(), "e3\r"))
}

test "an answer may start with + or with zeros" {
  expect last_line(screen(long_plant(), "e+5\re")).ends_with("now 5):")
  expect last_line(screen(long_plant(), "e007\re")).ends_with("now 7):")
  expect last_line(screen(long_plant(), "t+5\rt")).ends_with("now 5):")
  expect column_on(screen(long_plant(), "c0,005\r")) == 5
}

test "e and t take no commas" {
  expect last_line(screen(long_plant(), "e0,005\r"))
    == "The minimum must be from 1 to 999, so it's still 1."
  expect last_line(screen(long_plant(), "t0,005\r"))
    == "The limit must be from 0 to 99, so it's still 3."
}

test "on 80 columns, e and t ask in full" {
  expect last_line(screen(ragged(), "e123", (80, 16)))
    == "Minimum known letters per group (1 to 999, now 1): 123"

  expect last_line(screen(ragged(), "t12", (80, 16)))
    == "Most plants to set aside for a ◇ (0 to 99, now 3): 12"
}

test "a question is shortened just when it would crowd out its answer" {
  (columns, typed, line) = each(
    (58, "e12", "Minimum known letters per group (1 to 999, now 1): 12"),
    (58, "t12", "Most plants to set aside for a ◇ (0 to 99, now 3): 12"),
    (57, "e12", "Minimum (1 to 999, now 1): 12"),
    (57, "t12", "Limit for a ◇ (0 to 99, now 3): 12"),
    (40, "p1,500", "Go to position (1 to 2000): 1,500"),
  )
  expect last_line(screen(long_plant(), typed, (columns, 24))) == line
}

test "in a narrow window, e and t show the present value and the answer" {
  size = (each(40, 48, 52, 54), 16)
  expect last_line(screen(ragged(), "e25\re123", size)) == "Minimum (1 to 999, now 25): 123"
  expect last_line(screen(ragged(), "e25\re123\x1bt12", size))
    == "Limit for a ◇ (0 to 99, now 3): 12"
}

// Each question that takes a number: its key, a word that tells it from the others, and what it
// says after the keys in `before`.
table Asked | key: Str | before: Str | word: Str  | value: Str {
  minimum   | "e"      | ""          | "Minimum"  | "now 1)"
  highest   | "e"      | "e999\r"    | "Minimum"  | "now 999)"
  limit     | "t"      | ""          | "◇"        | "now 3)"
  most      | "t"      | "t99\r"     | "◇"        | "now 99)"
  position  | "p"      | ""          | "position" | "to 7)"
  column    | "c"      | ""          | "column"   | "to 7)"
}

fn Asked.shows(self, line: Str, answer: Str) -> Bool {
  line.contains(@word) and line.trim_end().ends_with("{@value}: {answer}".trim_end())
}

test "from 40 columns up, a question shows which it is, its value and each digit of the answer" {
  asked = each(Asked.all)
  for columns in 40..=81 {
    for answer in ["", "1", "12", "123"] {
      line = last_line(screen(ragged(), "{asked.before}{asked.key}{answer}", (columns, 16)))
      expect (columns, line, asked.shows(line, answer)) == (columns, line, true)
    }
  }
}

test "a question shows its value and its answer after any resize, however short the window" (
  asked: Asked,
  sizes: List<(u8, u8)>,
) {
  var current = Screen { state: ragged() }, session = ui.Session.new((80, 24))
  session.send_keys("{asked.before}{asked.key}123", uses_alt: false)
  for (extra_columns, extra_rows) in sizes + [(0, 0)] {
    session.resize((40 + Int(extra_columns) % 40, 1 + Int(extra_rows) % 12))
    frame = render(edit session, edit current)
    expect frame.text().lines().any(line => asked.shows(line, "123"))
  }
}
