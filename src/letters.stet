// What a cell of an alignment can hold.

pub table Base | symbol: Str {
  a            | "A"
  c            | "C"
  g            | "G"
  t            | "T"
}

// The IUPAC codes for DNA and RNA. `base` is none unless the letter is known.
pub table Letter | symbol: Str | base: Base? {
  a              | "A"         | :a
  c              | "C"         | :c
  g              | "G"         | :g
  t              | "T"         | :t
  u              | "U"         | :t
  r              | "R"         | none
  y              | "Y"         | none
  s              | "S"         | none
  w              | "W"         | none
  k              | "K"         | none
  m              | "M"         | none
  b              | "B"         | none
  d              | "D"         | none
  h              | "H"         | none
  v              | "V"         | none
  n              | "N"         | none
  missing        | "?"         | none
  dash           | "-"         | none
}

const letters_by_byte: List<Letter?> = List.filled_by(256, byte => {
  Letter.all.first_where(letter => letter.symbol[0].lower_ascii() == u8(byte).lower_ascii())
})

// Reads a letter in either case.
pub fn Letter.from_byte(byte: u8) -> Letter? { letters_by_byte[byte] }

test "every letter is read from its symbol, in either case" {
  letter = each(Letter.all)
  expect Letter.from_byte(letter.symbol[0]) == letter
  expect Letter.from_byte(letter.symbol[0].lower_ascii()) == letter
}

expect Letter.from_byte(each('E', '.', '*', '1', 0, 255)) is none
