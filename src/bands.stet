// Zoomed out, each cell of the screen is a band of neighboring columns. `scale` is how many.
import ./consensus { Summary }
import ./letters { Letter }
import ./window { Count, Span }

// The scales are 1, 2, 5, 10, 20, 50 and so on, which keeps the ruler's numbers round.
pub fn wider(scale: Count) -> Count {
  if "{scale}".starts_with("2") { scale * 5 / 2 } else { scale * 2 }
}

pub fn narrower(scale: Count) -> Count {
  var below: Count = 1
  while wider(below) < scale { below = wider(below) }
  below
}

// Returns the columns in a band. The last band may be short.
pub fn columns_in(band: Size, scale: Count, width: Size) -> Span {
  Span { first: band * scale, end: min((band + 1) * scale, width) }
}

pub proof fn no_column_is_left_out(column: Size, scale: Count, width: Size) {
  require column < width
  claim column / scale < width.ceil_div(scale)
  claim columns_in(column / scale, scale, width).first <= column
  claim column < columns_in(column / scale, scale, width).end
}

// Most columns of a gene nearly agree, so the steps are finer at the top.
pub table Grade | least_percent: Int {
  perfect       | 100
  high          | 95
  fair          | 85
  low           | 70
  poor          | 0
}

// Returns none if there's nothing to judge.
pub fn grade(part: Size, whole: Size) -> Grade? {
  require part <= whole

  // However wide the band, one difference shows.
  claim (result == :perfect) == (0 < part == whole)

  // It's the best grade that the share reaches.
  claim (result is none) == (whole == 0)
  claim if result is some(given) {
    every level: Grade {
      (part * 100 >= level.least_percent * whole) == (level.least_percent <= given.least_percent)
    }
  }

  if whole == 0 { return none }
  Grade.all.first_where(level => part * 100 >= level.least_percent * whole)
}

// How many of the known letters in these columns are their column's commonest.
pub fn agreement(summaries: [Summary]) -> Grade? {
  // A full bar never covers a column in which the plants disagree.
  claim if result == :perfect {
    every summary in summaries { summary.agreeing == summary.known }
  }

  grade(summaries.sum(summary => summary.agreeing), summaries.sum(summary => summary.known))
}

// How many of the cells in these columns have a known letter.
pub fn coverage(summaries: [Summary], plants: Size) -> Grade? {
  known = summaries.sum(summary => summary.known)
  if known == 0 { none } else { grade(known, summaries.size * plants) }
}

// How one plant's band compares with the consensus.
pub data Likeness {
  // How many of its known letters match.
  grade: Grade?,
  // Whether it may be dimmed. A perfect grade isn't enough, since that leaves out letters such as
  // Y, which may well differ.
  is_usual: Bool,
}

// Zoomed all the way out, this reads every letter of every plant in view, so it makes one pass.
pub fn likeness(cells: [Letter], summaries: [Summary]) -> Likeness {
  require cells.size == summaries.size

  // A full bar never covers a known letter that differs.
  claim (result.grade is none) == cells.all(cell => cell.base is none)
  claim if result.grade is some(given) {
    (given == :perfect)
      == every index, cell in cells { cell.base is none or summaries[index].matches(cell) }
  }

  claim result.is_usual
    == ((any cell in cells { cell != :dash })
      and every index, cell in cells { cell == :dash or summaries[index].matches(cell) })

  var matching = 0, known = 0, has_unknown = false
  for index, cell in cells {
    // The two counts stay equal until a known letter differs.
    invariant (matching == known)
      == every at in 0..index { cells[at].base is none or summaries[at].matches(cells[at]) }

    if cell.base is not none { known += 1 } else if cell != :dash { has_unknown = true }
    if summaries[index].matches(cell) { matching += 1 }
  }

  Likeness { grade: grade(matching, known), is_usual: 0 < matching == known and not has_unknown }
}

test "zooming in undoes zooming out" {
  scales = [1, 2, 5, 10, 20, 50, 100, 200, 500]
  index = each(1..scales.size)
  expect wider(scales[index - 1]) == scales[index] and narrower(scales[index]) == scales[index - 1]
}

expect narrower(1) == 1
expect columns_in(2, 5, 12) == Span { first: 10, end: 12 }

expect [100, 99, 95, 94, 85, 70, 69, 0].map(part => grade(part, 100))
  == [:perfect, :high, :high, :fair, :fair, :low, :poor, :poor]

expect grade(0, 0) is none
