fn tells_apart(first: Str, second: Str) -> Bool {
  [one, other] = [first, second].map(text => {
    text.bytes.map(byte => Letter.from_byte(byte) else panic("that isn't a letter"))
  }) else panic("there are two groups")

  expect separates(one, other) == separates(other, one)
  separates(one, other)
}

test "groups that share no letter are separated, even if they vary or have gaps" {
  expect tells_apart("AAA", "GG") and tells_apart("AC", "GT") and tells_apart("A-N?", "G-N?")
}

test "one shared letter is enough to spoil a column" {
  expect not tells_apart("AAAAAAG", "GGG") and not tells_apart("T", "U")
}

test "a group with no known letter is separated from nothing" {
  expect not tells_apart(each("", "--", "N", "?", "R"), each("C", "-", ""))
}

test "an ambiguity code spoils a column only if it may be the other group's letter" {
  expect not tells_apart("AR", "G") and not tells_apart("AR", "CS")
  expect tells_apart("AR", "C") and tells_apart("AR", "CY")
}

test "the search leaves the current column, and goes round at either end" {
  separating = [false, true, false, true, true, false]
  expect List.filled_by(6, from => next(separating, from, :forward)) == [1, 3, 3, 4, 1, 1]
  expect List.filled_by(6, from => next(separating, from, :backward)) == [4, 4, 1, 1, 3, 4]
}

expect next([true], 0, each(SeekDirection.all)) == 0
expect next([false, false], 0, each(SeekDirection.all)) is none
