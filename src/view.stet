// Puts the screen together, and passes each key to the part that handles it.
import extra/term_ui as ui
import ./app { App }
import ./details
import ./grid
import ./help
import ./keys
import ./prompts { Prompt }
import ./theme
import ./window { Room }

pub data Screen { state: App, prompt: Prompt = Prompt {} }

const hints = "-/+ zoom  / plant  p position  1/2 groups  n next ◆  d dim  ? help  q quit"

// This runs several times for each key, so change the state only inside a handler.
pub fn show(edit screen: Screen) {
  ui.with_size((columns, rows) => {
    // A window of one row keeps it for the last line, where a question is answered.
    if rows > 1 { ui.label(heading(screen.state), style: theme.strong) }
    show_grid(edit screen)
    if has_room_for_details(screen.prompt, rows) { show_details(screen.state, columns) }
    if screen.prompt.question is some(question) {
      prompts.show(edit screen.prompt, edit screen.state, question, columns)
    } else if screen.prompt.notice.is_empty() {
      ui.label(hints, style: theme.faint)
    } else {
      ui.label(screen.prompt.notice, style: theme.notice)
    }
  })
}

fn show_grid(edit screen: Screen) {
  ui.with_size((columns, rows) => {
    layout = grid.lay_out(screen.state, columns, rows)
    if layout is some(places) {
      ui.canvas((edit frame) => grid.draw(edit frame, screen.state, places))
    } else {
      ui.text("The window is too small.")
    }

    room = layout?.room else Room { columns: 1, rows: 1 }
    if screen.prompt.question is none { keys.handle(edit screen.prompt, edit screen.state, room) }
  })
}

// The heading, one row for the grid, the four lines under it and the last line. From this height
// up, the dialogs that take 70% of the window also leave its last two rows clear.
const rows_for_details = 7

// The help is centered, with any odd row below it. So it needs one row above it to have two below.
const rows_for_details_behind_help = 1 + help.height + 2

// Whether the window is tall enough for the two lines of counts to be clear of its edge, and of a
// dialog in its middle. Either could hide a part of a count.
fn has_room_for_details(prompt: Prompt, rows: Size) -> Bool {
  is_help_open = prompt.question is some(:help)
  rows >= if is_help_open { rows_for_details_behind_help } else { rows_for_details }
}

fn show_details(state: App, columns: Size) {
  if state.scale > 1 { ui.styled_text(details.legend(), wraps: false) }
  ui.label(details.plant_line(state))
  ui.label(details.column_line(state, columns))
  if details.groups_line(state, columns) is some(line) { ui.label(line) }
}

// The file's name is last, as it may be long.
fn heading(state: App) -> Text {
  plants = state.alignment.plants.size.with_noun("plant", "plants")
  columns = state.alignment.width.with_noun("column", "columns")
  aside = if state.aside.is_empty() { "" } else { " · {state.aside.size.with_commas()} set aside" }
  zoom = if state.scale > 1 { " · {state.scale} to a cell" } else { "" }
  minimum = if state.minimum > 1 { " · min {state.minimum} per group" } else { "" }
  "{plants} × {columns}{aside}{zoom}{minimum} · {state.title}"
}
