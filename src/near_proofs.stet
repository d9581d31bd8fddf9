// Why a search of the 14 splits finds what a search of every set of plants would.
part of near

// The most items that a list in a running program can have, so it rules out no real column. A
// proof's lists have no such limit, but `separates_without` passes them to `separation.separates`,
// which is ordinary code. Unless a lemma requires this, the prover takes minutes to get past that
// call.
const longest_list = 1 << 48

spec fn is_sign_of(letter: Letter, base: Base) -> Bool {
  letter.may_be(base) and not letter is :n | :missing
}

// What the bits in `is_misfit` mean.
proof fn misfit_has_foreign_base(sample: Sample, split: Letter) {
  require splits.has(split)
  claim is_misfit(sample, split) == any base: Base {
    is_sign_of(sample.letter, base)
      and sample.is_on(if split.may_be(base) { :second } else { :first })
  }
}

spec fn misfits(column: [Sample], split: Letter) -> [Int] {
  claim result.size == column.count(sample => is_misfit(sample, split))
  claim result.all_distinct(row => row)
  claim every row: Int {
    result.has(row) == (0 <= row < column.size and is_misfit(column[row], split))
  }

  range_list(0, column.size).filter(row => is_misfit(column[row], split))
}

spec fn is_affordable(column: [Sample], split: Letter, minimum: Minimum) -> Bool {
  every side: Side {
    kept = column.count(sample => sample.is_known_on(side) and not is_misfit(sample, split))
    kept >= minimum and 2 * kept > column.count(sample => sample.is_known_on(side))
  }
}

// Whether a plant that's left in this group shows a sign of this base.
spec fn carries(column: [Sample], side: Side, gone: [Int], base: Base) -> Bool {
  any row, sample in column {
    sample.is_on(side) and not gone.has(row) and is_sign_of(sample.letter, base)
  }
}

spec fn known_left(column: [Sample], side: Side, gone: [Int]) -> Int {
  claim result == letters_left(column, side, gone).count(letter => letter.base is not none)

  range_list(0, column.size).count(row => column[row].is_known_on(side) and not gone.has(row))
}

proof fn keeps_most_by_rows(column: [Sample], side: Side, gone: [Int]) {
  claim keeps_most(column, side, gone)
    == (2 * known_left(column, side, gone) > column.count(sample => sample.is_known_on(side)))

  prove known_left(column, side, []) == column.count(sample => sample.is_known_on(side))
}

proof fn carries_by_letters(column: [Sample], side: Side, gone: [Int]) {
  claim every base: Base {
    carries(column, side, gone, base)
      == any letter in letters_left(column, side, gone) { is_sign_of(letter, base) }
  }

  claim if keeps_most(column, side, gone) { separation.has_known(letters_left(column, side, gone)) }
  claim if keeps_most(column, side, gone) {
    any base: Base { carries(column, side, gone, base) }
  }
}

proof fn rule_by_bases(column: [Sample], gone: [Int], minimum: Minimum) {
  require column.size <= longest_list
  claim separates_without(column, gone, minimum)
    == (keeps_most(column, :first, gone)
      and keeps_most(column, :second, gone)
      and known_left(column, :first, gone) >= minimum
      and known_left(column, :second, gone) >= minimum
      and every base: Base {
        not (carries(column, :first, gone, base) and carries(column, :second, gone, base))
      })

  carries_by_letters(column, :first, gone)
  carries_by_letters(column, :second, gone)
}

proof fn misfits_are_enough(column: [Sample], split: Letter, minimum: Minimum) {
  require column.size <= longest_list
  require splits.has(split) and is_affordable(column, split, minimum)
  claim separates_without(column, misfits(column, split), minimum)

  gone = misfits(column, split)
  prove every side: Side {
    keeps_most(column, side, gone) and known_left(column, side, gone) >= minimum
  } by {
    keeps_most_by_rows(column, side, gone)
    prove known_left(column, side, gone)
      == column.count(sample => sample.is_known_on(side) and not is_misfit(sample, split))
  }

  prove every row, sample in column {
    every base: Base {
      if is_sign_of(sample.letter, base) and not gone.has(row) {
        not sample.is_on(if split.may_be(base) { :second } else { :first })
      }
    }
  } by {
    misfit_has_foreign_base(sample, split)
  }

  rule_by_bases(column, gone, minimum)
}

// Gives the first group just the bases that it still carries.
spec fn split_left(column: [Sample], gone: [Int]) -> Letter {
  claim every base: Base { result.may_be(base) == carries(column, :first, gone, base) }
  claim result != :u

  letters.code_for(
    carries(column, :first, gone, :a),
    carries(column, :first, gone, :c),
    carries(column, :first, gone, :g),
    carries(column, :first, gone, :t),
  )
}

// Any set that will do has all of one split's misfits, and those alone would do.
proof fn misfits_must_go(column: [Sample], gone: [Int], minimum: Minimum) {
  require column.size <= longest_list
  require separates_without(column, gone, minimum)

  spec split = split_left(column, gone)
  claim splits.has(split) and is_affordable(column, split, minimum)
  claim misfits(column, split).size <= gone.size
  claim if misfits(column, split).size == gone.size {
    every row in gone { misfits(column, split).has(row) }
  }

  rule_by_bases(column, gone, minimum)
  prove splits.has(split) by {
    carries_by_letters(column, :first, gone)
    carries_by_letters(column, :second, gone)
  }

  prove every row, sample in column {
    if is_misfit(sample, split) { gone.has(row) }
  } by {
    misfit_has_foreign_base(sample, split)
  }

  prove every side: Side {
    known_left(column, side, gone)
      <= column.count(sample => sample.is_known_on(side) and not is_misfit(sample, split))
  }

  keeps_most_by_rows(column, :first, gone)
  keeps_most_by_rows(column, :second, gone)
  pigeonhole(misfits(column, split), row => row, gone)
}

spec fn is_cheapest(column: [Sample], split: Letter, minimum: Minimum) -> Bool {
  is_affordable(column, split, minimum) and every other in splits {
    if is_affordable(column, other, minimum) {
      misfits(column, split).size <= misfits(column, other).size
    }
  }
}

proof fn cheapest_is_smallest(column: [Sample], split: Letter, minimum: Minimum) {
  require column.size <= longest_list
  require splits.has(split) and is_cheapest(column, split, minimum)
  claim is_smallest_set(column, misfits(column, split), minimum)

  misfits_are_enough(column, split, minimum)
  prove every other: List<Int> {
    if separates_without(column, other, minimum) { misfits(column, split).size <= other.size }
  } by {
    misfits_must_go(column, other, minimum)
  }
}

proof fn smallest_is_cheapest(column: [Sample], gone: [Int], minimum: Minimum) {
  require column.size <= longest_list
  require is_smallest_set(column, gone, minimum)

  spec split = split_left(column, gone)
  claim splits.has(split) and is_cheapest(column, split, minimum)
  claim every row in gone { misfits(column, split).has(row) }

  misfits_must_go(column, gone, minimum)
  prove every other in splits {
    if is_affordable(column, other, minimum) { gone.size <= misfits(column, other).size }
  } by {
    misfits_are_enough(column, other, minimum)
  }
}

proof fn smallest_sets_are_misfits(column: [Sample], row: Int, minimum: Minimum) {
  require column.size <= longest_list
  claim (any gone: List<Int> { is_smallest_set(column, gone, minimum) and gone.has(row) })
    == any split in splits {
      is_cheapest(column, split, minimum) and misfits(column, split).has(row)
    }

  prove every split in splits {
    if is_cheapest(column, split, minimum) {
      is_smallest_set(column, misfits(column, split), minimum)
    }
  } by {
    cheapest_is_smallest(column, split, minimum)
  }

  prove every gone: List<Int> {
    if is_smallest_set(column, gone, minimum) and gone.has(row) {
      any split in splits {
        is_cheapest(column, split, minimum) and misfits(column, split).has(row)
      }
    }
  } by {
    smallest_is_cheapest(column, gone, minimum)
  }
}

// A minimum of 1 adds nothing to the rules for ◆ and ◇.
pub proof fn one_is_no_minimum(
  aligned: Alignment,
  first: [Size],
  second: [Size],
  at: Size,
  gone: [Int],
) {
  require aligned.has_rows(first) and aligned.has_rows(second) and at < aligned.width

  spec column = samples.in_column(aligned, samples.memberships(aligned, first, second), at)
  claim separation.separates_at(aligned, first, second, at, 1)
    == separation.separates(aligned.cells(first, at), aligned.cells(second, at))

  claim every side: Side {
    if keeps_most(column, side, gone) { keeps_minimum(column, side, gone, 1) }
  }

  // The rule already asks each group for one known letter.
  known_means_counted(aligned, first, at)
  known_means_counted(aligned, second, at)  // The same goes for the other group.
}

proof fn known_means_counted(aligned: Alignment, rows: [Size], at: Size) {
  require aligned.has_rows(rows) and at < aligned.width
  claim if separation.has_known(aligned.cells(rows, at)) {
    separation.known_in(aligned, rows, at) >= 1
  }

  prove every row in rows { range_list(0, aligned.plants.size)[row] == row }
}

// So ◆ needs no search of its own.
proof fn zero_means_separating(
  aligned: Alignment,
  first: [Size],
  second: [Size],
  at: Size,
  minimum: Minimum,
) {
  require aligned.has_rows(first) and aligned.has_rows(second) and at < aligned.width

  spec column = samples.in_column(aligned, samples.memberships(aligned, first, second), at)
  claim (fewest(column, minimum) == 0)
    == separation.separates_at(aligned, first, second, at, minimum)

  same_letters(column, :first, first, aligned.cells(first, at))
  same_letters(column, :second, second, aligned.cells(second, at))
  prove known_left(column, :first, []) == separation.known_in(aligned, first, at)
  prove known_left(column, :second, []) == separation.known_in(aligned, second, at)
  rule_by_bases(column, [], minimum)
  prove (fewest(column, minimum) == 0) == separates_without(column, [], minimum)
}

proof fn same_letters(column: [Sample], side: Side, rows: [Size], cells: [Letter]) {
  require cells.size == rows.size
  require every index, row in rows { row < column.size and cells[index] == column[row].letter }
  require every row, sample in column { sample.is_on(side) == rows.has(row) }
  claim keeps_most(column, side, []) == separation.has_known(cells)
  claim every base: Base {
    carries(column, side, [], base) == any cell in cells { is_sign_of(cell, base) }
  }

  keeps_most_by_rows(column, side, [])
  prove separation.has_known(cells) == any sample in column { sample.is_known_on(side) }
  prove known_left(column, side, []) == column.count(sample => sample.is_known_on(side))
}
