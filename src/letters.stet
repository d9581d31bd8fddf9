// What a cell of an alignment can hold.

pub table Base | symbol: Str {
  a            | "A"
  c            | "C"
  g            | "G"
  t            | "T"
}

// The IUPAC codes for DNA and RNA. `base` is none unless the letter is known.
pub table Letter | symbol: Str | base: Base? {
  a              | "A"         | :a
  c              | "C"         | :c
  g              | "G"         | :g
  t              | "T"         | :t
  u              | "U"         | :t
  r              | "R"         | none
  y              | "Y"         | none
  s              | "S"         | none
  w              | "W"         | none
  k              | "K"         | none
  m              | "M"         | none
  b              | "B"         | none
  d              | "D"         | none
  h              | "H"         | none
  v              | "V"         | none
  n              | "N"         | none
  missing        | "?"         | none
  dash           | "-"         | none
}

// Whether this letter stands for this base, either alone or as one possibility.
pub table Letter.may_be(self, base: Base) -> Bool {
  :a             | :a             => true
  :c             | :c             => true
  :g             | :g             => true
  :t or :u       | :t             => true
  :r             | :a or :g       => true
  :y             | :c or :t       => true
  :s             | :c or :g       => true
  :w             | :a or :t       => true
  :k             | :g or :t       => true
  :m             | :a or :c       => true
  :b             | :c or :g or :t => true
  :d             | :a or :g or :t => true
  :h             | :a or :c or :t => true
  :v             | :a or :c or :g => true
  :n or :missing | _              => true
  _              | _              => false
}

// The claims elsewhere read both tables, so the two must agree on what's known.
claim every letter: Letter {
  if letter.base is some(known) {
    every base: Base { letter.may_be(base) == (base == known) }
  }
}

// Returns the letter that stands for exactly these bases.
pub table code_for(has_a: Bool, has_c: Bool, has_g: Bool, has_t: Bool) -> Letter {
  true  | false | false | false => :a
  false | true  | false | false => :c
  false | false | true  | false => :g
  false | false | false | true  => :t
  true  | false | true  | false => :r
  false | true  | false | true  => :y
  false | true  | true  | false => :s
  true  | false | false | true  => :w
  false | false | true  | true  => :k
  true  | true  | false | false => :m
  false | true  | true  | true  => :b
  true  | false | true  | true  => :d
  true  | true  | false | true  => :h
  true  | true  | true  | false => :v
  true  | true  | true  | true  => :n
  false | false | false | false => :dash
}

const letters_by_byte: List<Letter?> = List.filled_by(256, byte => {
  Letter.all.first_where(letter => letter.symbol[0].lower_ascii() == u8(byte).lower_ascii())
})

// Reads a letter in either case.
pub fn Letter.from_byte(byte: u8) -> Letter? { letters_by_byte[byte] }

test "every letter is read from its symbol, in either case" {
  letter = each(Letter.all)
  expect Letter.from_byte(letter.symbol[0]) == letter
  expect Letter.from_byte(letter.symbol[0].lower_ascii()) == letter
}

expect Letter.from_byte(each('E', '.', '*', '1', 0, 255)) is none
