// The lines under the grid, which say in words what's at the cursor.
import ./app { App }
import ./letters { Base, Letter }
import ./numbering

// Where the cursor is, in the current plant's own numbering. The name is last, as it may be long.
pub fn plant_line(state: App) -> Text {
  plant = state.plant()
  length = numbering.length(plant.letters)
  before = numbering.length(plant.letters[..state.column])
  place = if numbering.position_at(plant.letters, state.column) is some(position) {
    "{plant.letters[state.column].symbol} at position {position} of {length}"
  } else if length == 0 {
    "only dashes"
  } else if before == 0 {
    "dash before position 1"
  } else {
    "dash after position {before} of {length}"
  }

  "{place} in {plant.name}"
}

pub fn column_line(state: App) -> Text {
  summary = state.profile.value[state.column]
  verdict = if summary.known == 0 {
    "no known letter"
  } else if summary.is_tie() {
    tied = Base.all.filter(base => summary.letter.may_be(base))
    "tie between {tied.map(base => base.symbol).join(" and ")}"
  } else {
    // This rounds down, so that 100% means all.
    "{summary.agreeing * 100 / summary.known}% agree on {summary.letter.symbol}"
  }

  cells = state.alignment.cells(state.alignment.all_rows(), state.column)
  "column {state.column + 1}: {verdict} ({census(cells)})"
}

// Counts each kind of letter, with the commonest first.
fn census(cells: [Letter]) -> Text {
  Letter.all
    .map(letter => (letter, cells.count(cell => cell == letter)))
    .filter(((_, count)) => count > 0)
    .sorted_by(((_, count)) => -count)
    .map(((letter, count)) => "{letter.symbol}×{count}")
    .join(" ")
}
