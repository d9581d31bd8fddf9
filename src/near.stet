// Finds the fewest plants that each column separates two groups without, and which plants those
// are.
// Both marks come from here: a column is ◆ if that's 0, and ◇ if it's from 1 to the limit.
//
// A column separates when the four bases can be split between the groups, so that no plant shows a
// sign of a base that belongs to the other side. Each split thus has its misfits, and all of them
// have to go. So the search is among the splits, and not among the far more numerous sets of
// plants.
part near_proofs

import ./alignment { Alignment }
import ./comparison { Side }
import ./letters { Base, Letter }
import ./samples { Sample, Tally }
import ./separation { Minimum }

// A group's letters, without the plants in the rows that are gone.
pub spec fn letters_left(column: [Sample], side: Side, gone: [Int]) -> [Letter] {
  range_list(0, column.size)
    .filter(row => column[row].is_on(side) and not gone.has(row))
    .map(row => column[row].letter)
}

pub spec fn keeps_most(column: [Sample], side: Side, gone: [Int]) -> Bool {
  2 * letters_left(column, side, gone).count(letter => letter.base is not none)
    > letters_left(column, side, []).count(letter => letter.base is not none)
}

pub spec fn keeps_minimum(column: [Sample], side: Side, gone: [Int], minimum: Minimum) -> Bool {
  letters_left(column, side, gone).count(letter => letter.base is not none) >= minimum
}

// The rule itself, which knows nothing of splits.
pub spec fn separates_without(column: [Sample], gone: [Int], minimum: Minimum) -> Bool {
  separation.separates(letters_left(column, :first, gone), letters_left(column, :second, gone))
    and keeps_minimum(column, :first, gone, minimum)
    and keeps_minimum(column, :second, gone, minimum)
    and keeps_most(column, :first, gone)
    and keeps_most(column, :second, gone)
}

// Whether the column separates without these plants, and without no fewer.
pub spec fn is_smallest_set(column: [Sample], gone: [Int], minimum: Minimum) -> Bool {
  opaque
  separates_without(column, gone, minimum) and every other: List<Int> {
    if separates_without(column, other, minimum) { gone.size <= other.size }
  }
}

// A split is written as the code for the first group's bases. The second group gets the rest.
const splits: List<Letter> = [:a, :c, :g, :t, :r, :y, :s, :w, :k, :m, :b, :d, :h, :v]

// The bases that a letter is a sign of, as a bit each for A, C, G and T. This repeats
// `Letter.may_be` for speed: `is_misfit` is in the search's innermost loop, and with bits it tests
// all four bases at once. `misfit_has_foreign_base` proves that the two tables agree.
table signs(letter: Letter) -> u8 {
  :a                      => 0b1000
  :c                      => 0b0100
  :g                      => 0b0010
  :t or :u                => 0b0001
  :r                      => 0b1010
  :y                      => 0b0101
  :s                      => 0b0110
  :w                      => 0b1001
  :k                      => 0b0011
  :m                      => 0b1100
  :b                      => 0b0111
  :d                      => 0b1011
  :h                      => 0b1101
  :v                      => 0b1110
  :n or :missing or :dash => 0b0000
}

fn is_misfit(sample: Sample, split: Letter) -> Bool {
  foreign: u8 = match sample.membership {
    :neither => 0b0000
    :first => ~signs(split)
    :second => signs(split)
    :both => 0b1111
  }

  (signs(sample.letter) & foreign) != 0
}

// Whether a group keeps the minimum, and more than half of its known letters, without the misfits.
fn can_spare(tally: Tally, split: Letter, side: Side, minimum: Minimum) -> Bool {
  kept = tally.count(sample => sample.is_known_on(side) and not is_misfit(sample, split))
  kept >= minimum and 2 * kept > tally.count(sample => sample.is_known_on(side))
}

// How many misfits this split has. Returns none if a group can't spare them.
fn cost(tally: Tally, split: Letter, minimum: Minimum) -> Size? {
  claim (result is not none) == is_affordable(tally.column, split, minimum)
  claim if result is some(count) { count == misfits(tally.column, split).size }

  if not can_spare(tally, split, :first, minimum) or not can_spare(tally, split, :second, minimum) {
    return none
  }

  tally.count(sample => is_misfit(sample, split))
}

fn least_cost(tally: Tally, minimum: Minimum) -> Size? {
  claim every split in splits {
    if is_affordable(tally.column, split, minimum) {
      result is some(least) and least <= misfits(tally.column, split).size
    }
  }

  claim if result is some(least) {
    any split in splits {
      is_affordable(tally.column, split, minimum) and misfits(tally.column, split).size == least
    }
  }

  splits.filter_map(split => cost(tally, split, minimum)).min()
}

// The fewest plants that this column separates without, which is 0 if it already does. Returns none
// if it can't while each group keeps the minimum, and more than half of its known letters.
pub fn fewest(column: [Sample], minimum: Minimum) -> Size? {
  // Some set of that many plants will do, and no smaller one will.
  claim if result is some(least) {
    any gone: List<Int> {
      separates_without(column, gone, minimum) and gone.size == least
    }
  }

  claim every gone: List<Int> {
    if separates_without(column, gone, minimum) { result is some(least) and least <= gone.size }
  }

  prove every split in splits {
    if is_affordable(column, split, minimum) {
      separates_without(column, misfits(column, split), minimum)
    }
  } by {
    misfits_are_enough(column, split, minimum)
  }

  prove every gone: List<Int> {
    if separates_without(column, gone, minimum) {
      split = split_left(column, gone)
      splits.has(split)
        and is_affordable(column, split, minimum)
        and misfits(column, split).size <= gone.size
    }
  } by {
    misfits_must_go(column, gone, minimum)
  }

  least_cost(Tally.of(column), minimum)
}

// Returns `fewest` for each column, between the plants in these two lists of rows.
pub fn by_column(
  aligned: Alignment,
  first: [Size],
  second: [Size],
  minimum: Minimum,
) -> List<Size?> {
  proved require aligned.has_rows(first) and aligned.has_rows(second)
  claim result.size == aligned.width
  claim every at, count in result {
    count == fewest(
      samples.in_column(aligned, samples.memberships(aligned, first, second), at),
      minimum,
    )
  }

  claim every at, count in result {
    (count == 0) == separation.separates_at(aligned, first, second, at, minimum)
  } by {
    zero_means_separating(aligned, first, second, at, minimum)
  }

  members = samples.memberships(aligned, first, second)
  List.filled_by(aligned.width, at => fewest(samples.in_column(aligned, members, at), minimum))
}

fn cheapest_splits(tally: Tally, minimum: Minimum) -> List<Letter> {
  claim every split: Letter {
    result.has(split) == (splits.has(split) and is_cheapest(tally.column, split, minimum))
  }

  least = least_cost(tally, minimum) else return []
  splits.filter(split => cost(tally, split, minimum) == least)
}

// The rows of the plants that are a misfit in any of these splits.
fn misfit_rows(column: [Sample], kinds: [Sample], best: [Letter]) -> List<Size> {
  proved require every sample in column { kinds.has(sample) }
  claim result.all_distinct(row => row)
  claim every row: Size {
    result.has(row) == (row < column.size and any split in best { is_misfit(column[row], split) })
  }

  blamed = kinds.filter(kind => best.any(split => is_misfit(kind, split)))
  rows = List<Size>.filled_by(column.size, row => row)
  rows.filter(row => blamed.has(column[row]))
}

// The rows of the plants that are in any smallest set that this column separates without.
pub fn suspects(column: [Sample], minimum: Minimum) -> List<Size> {
  claim result.all_distinct(row => row)
  claim every row: Size {
    result.has(row)
      == any gone: List<Int> { is_smallest_set(column, gone, minimum) and gone.has(row) }
  } by {
    smallest_sets_are_misfits(column, row, minimum)
  }

  tally = Tally.of(column)
  misfit_rows(column, tally.kinds, cheapest_splits(tally, minimum))
}
