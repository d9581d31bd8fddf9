// Converts between the alignment's columns and a plant's own positions, which count from 1 and skip
// its dashes.
import ./letters { Letter }

// How many positions these cells hold, in the spec's words.
pub spec fn without_dashes(cells: [Letter]) -> Int {
  cells.size - cells.count(cell => cell == :dash)
}

pub fn length(cells: [Letter]) -> Size {
  claim result == without_dashes(cells)

  cells.size - cells.count(cell => cell == :dash)
}

// Returns none if the plant has a dash in this column.
pub fn position_at(cells: [Letter], column: Size) -> Size? {
  require column < cells.size
  claim (result is none) == (cells[column] == :dash)
  claim if result is some(position) { position == without_dashes(cells[..column]) + 1 }

  if cells[column] == :dash { none } else { length(cells[..column]) + 1 }
}

// Returns none if the plant has no such position.
pub fn column_of(cells: [Letter], position: Int) -> Size? {
  claim (result is not none) == (1 <= position <= without_dashes(cells))
  claim if result is some(column) {
    column < cells.size
      and cells[column] != :dash
      and position == without_dashes(cells[..column]) + 1
  }

  var seen = 0
  for column, cell in cells {
    // `seen` is the last position so far, and the one that is wanted is still to come.
    invariant seen == without_dashes(cells[..column]) and not 1 <= position <= seen

    if cell == :dash { continue }
    seen += 1
    if seen == position { return column }
  }

  none
}

pub proof fn position_comes_back(cells: [Letter], position: Int) {
  require 1 <= position <= without_dashes(cells)
  claim column_of(cells, position) is some(column) and position_at(cells, column) == position
}

pub proof fn column_comes_back(cells: [Letter], column: Size) {
  require column < cells.size and cells[column] != :dash
  claim position_at(cells, column) is some(position) and column_of(cells, position) == column
}

test "dashes aren't counted, but unknown letters are" {
  cells: List<Letter> = [:dash, :a, :n, :dash, :dash, :missing, :dash]
  expect length(cells) == 3
  expect List.filled_by(7, column => position_at(cells, column))
    == [none, 1, 2, none, none, 3, none]
  expect List.filled_by(5, position => column_of(cells, position)) == [none, 1, 2, 5, none]
}

test "a position leads to the letter that it would if the dashes were taken out" (
  cells: List<Letter>,
) {
  for index, letter in cells.filter(cell => cell != :dash) {
    expect column_of(cells, index + 1) is some(column) and cells[column] == letter
  }
}
