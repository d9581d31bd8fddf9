fn column_of(text: Str) -> List<Letter> {
  text.bytes.map(byte => Letter.from_byte(byte) else panic("that isn't a letter"))
}

expect summarize(column_of("AAGN-")) == Summary { letter: :a, agreeing: 2, known: 3 }
expect summarize(column_of("AAGGC")) == Summary { letter: :r, agreeing: 2, known: 5 }

expect summarize(column_of(each("", "--", "NR?")))
  == Summary { letter: :dash, agreeing: 0, known: 0 }

test "dashes and unknown letters don't outvote a known one" {
  expect summarize(column_of("---NNNRRRC")).letter == :c
}

test "each tie has its IUPAC code" {
  (tied, code) = each(
    ("AG", "R"),
    ("CT", "Y"),
    ("CG", "S"),
    ("AT", "W"),
    ("GT", "K"),
    ("AC", "M"),
    ("CGT", "B"),
    ("AGT", "D"),
    ("ACT", "H"),
    ("ACG", "V"),
    ("ACGT", "N"),
  )
  summary = summarize(column_of(tied))
  expect summary.letter.symbol == code and summary.is_tie()
  expect not Letter.all.any(letter => summary.matches(letter))
}

test "T and U are one letter, which is shown as U for RNA" {
  expect summarize(column_of("TUA")) == Summary { letter: :t, agreeing: 2, known: 3 }
  expect summarize(column_of("UUA")).letter == :u
  expect summarize(column_of("TT")).matches(:u)
}
