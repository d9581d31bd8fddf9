// The lines of the lists that m and s open.
import ./app { App }
import ./counts
import ./naming
import ./numbering
import ./suspects { Suspect }

// The headings of the lines that `marked_line` makes.
pub const marked_headings = "  column  position"

// One line of the list of the columns that separate, or nearly do.
pub fn marked_line(state: App, column: Size, columns: Size) -> Text {
  mark = if state.comparison.separating[column] { "◆" } else { "◇" }
  position = numbering.position_at(state.plant().letters, column).map(own => "{own}") else "-"
  counts.of_both_groups(
    "{mark} {"{column + 1}".pad_start(6)}  {position.pad_start(8)} ",
    state,
    column,
    columns,
  )
}

pub const suspect_headings = "◇ columns  plant"

// One line of the list of suspects. The name is last, as it may be long.
pub fn suspect_line(state: App, suspect: Suspect) -> Text {
  "{"{suspect.count}".pad_start(9)}  {naming.as_shown(state.alignment.plants[suspect.row].name)}"
}
