// The rule for when a column separates two groups, and the way from one such column to the next.
//
// The program never runs the rule. A ◆ comes from `near.by_column`, which finds the fewest plants
// that each column separates without. It's proved to find 0 just where `separates_at` holds.
// `Comparison` keeps the answers, and `marks.for_separation` shows them.
import ./alignment { Alignment }
import ./letters { Base, Letter }

// The fewest known letters that each group must have in a column, for it to separate them.
pub type Minimum = Int where lowest_minimum <= it <= highest_minimum
pub const lowest_minimum = 1
pub const highest_minimum = 999

pub spec fn has_known(cells: [Letter]) -> Bool {
  any cell in cells { cell.base is not none }
}

// The spec's rule: both groups have known letters, and they share none.
pub spec fn known_letters_differ(first: [Letter], second: [Letter]) -> Bool {
  has_known(first) and has_known(second) and every one in first {
    every other in second { one.base is none or one.base != other.base }
  }
}

// A code such as R, which narrows a letter down without settling it.
pub spec fn is_ambiguous(letter: Letter) -> Bool {
  letter.base is none and not letter is :n | :missing | :dash
}

// Whether this is an ambiguity code that may be the same base as the other letter.
pub spec fn casts_doubt(code: Letter, other: Letter) -> Bool {
  is_ambiguous(code)
    and (other.base is not none or is_ambiguous(other))
    and any base: Base { code.may_be(base) and other.may_be(base) }
}

// Whether there's any sign of this base. N and ? could be anything, so they're a sign of nothing.
fn may_carry(cells: [Letter], base: Base) -> Bool {
  cells.any(cell => cell.may_be(base) and not cell is :n | :missing)
}

// Takes what each group has in one column. The column has to meet the minimum as well. This is a
// part of the rule, and is ordinary code only so that tests can run it.
pub fn separates(first: [Letter], second: [Letter]) -> Bool {
  claim if result { known_letters_differ(first, second) }

  // Nobody is offered a marker that an ambiguous plant may have on the wrong side.
  claim if result {
    every one in first {
      every other in second {
        every base: Base {
          if one.may_be(base) and other.may_be(base) {
            one is :n | :missing or other is :n | :missing
          }
        }
      }
    }
  }

  // A column that meets the spec's rule is refused only for a code that may be the other group's
  // letter.
  claim if known_letters_differ(first, second) and not result {
    any one in first {
      any other in second { casts_doubt(one, other) or casts_doubt(other, one) }
    }
  }

  first.any(cell => cell.base is not none)
    and second.any(cell => cell.base is not none)
    and not Base.all.any(base => may_carry(first, base) and may_carry(second, base))
}

// How many of the plants in these rows have a known letter in a column. Each plant counts once.
pub spec fn known_in(aligned: Alignment, rows: [Size], column: Size) -> Int {
  range_list(0, aligned.plants.size).count(row => {
    rows.has(row)
      and column < aligned.width
      and aligned.plants[row].letters[column].base is not none
  })
}

// The whole rule, between the plants in these two lists of rows.
pub spec fn separates_at(
  aligned: Alignment,
  first: [Size],
  second: [Size],
  column: Size,
  minimum: Minimum,
) -> Bool {
  separates(aligned.cells(first, column), aligned.cells(second, column))
    and known_in(aligned, first, column) >= minimum
    and known_in(aligned, second, column) >= minimum
}

pub type SeekDirection = forward | backward

// How many steps it takes to get from one column to another, going round at the alignment's end.
// Getting back to the start takes a whole lap.
pub spec fn steps(from: Int, to: Int, direction: SeekDirection, width: Int) -> Int {
  ahead = if direction is :forward { to - from } else { from - to }
  if ahead > 0 { ahead } else { ahead + width }
}

// Returns the first separating column that's met on leaving `from`, or none if there isn't any.
pub fn next(separating: [Bool], from: Size, direction: SeekDirection) -> Size? {
  require from < separating.size
  claim (result is none) == not separating.has(true)
  claim if result is some(found) {
    found < separating.size and separating[found] and every column, is_separating in separating {
      if is_separating {
        steps(from, found, direction, separating.size)
          <= steps(from, column, direction, separating.size)
      }
    }
  }

  match direction {
    :forward =>
      separating[from + 1..].find(true).map(offset => from + 1 + offset) else separating.find(true)
    :backward =>
      separating[..from].find_last_where(it => it) else separating.find_last_where(it => it)
  }
}
