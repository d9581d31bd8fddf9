// The lines under the grid, which say in words what's at the cursor.
import ./app { App }
import ./numbering

// Where the cursor is, in the current plant's own numbering. The name is last, as it may be long.
pub fn plant_line(state: App) -> Text {
  plant = state.plant()
  length = numbering.length(plant.letters)
  before = numbering.length(plant.letters[..state.column])
  place = if numbering.position_at(plant.letters, state.column) is some(position) {
    "{plant.letters[state.column].symbol} at position {position} of {length}"
  } else if length == 0 {
    "only dashes"
  } else if before == 0 {
    "dash before position 1"
  } else {
    "dash after position {before} of {length}"
  }

  "{place} in {plant.name}"
}
