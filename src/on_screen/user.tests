// Types keys and reads the screen, as a user would. A Session runs the view with no terminal.
import extra/term_ui as ui
import extra/tui
import ../app { App }
import ../view { Screen }

pub fn render(edit session: ui.Session, edit current: Screen) -> tui.Frame {
  session.render((edit provider) => with ui.View = edit provider { view.show(edit current) })
}

pub fn frame_after(take state: App, typed: Str, size: (Int, Int)) -> tui.Frame {
  var current = Screen { state }, session = ui.Session.new(size)
  session.send_keys(typed, uses_alt: false)
  render(edit session, edit current)
}

// Returns the lines on the screen after these keys are typed.
pub fn screen(take state: App, typed: Str, size: (Int, Int) = (80, 24)) -> List<Text> {
  var lines = frame_after(state, typed, size).text().lines().map(line => "{line.trim_end()}")
  lines.grow_to(size.1, "")  // A blank row at the bottom has no line of text.
  lines
}

pub const down = "\x1b[B"

// This line and the next ones are each read from the row where they belong, and not searched for.
pub fn heading_line(lines: [Text]) -> Text { lines[0] }

pub fn below_heading(lines: [Text]) -> List<Text> { lines[1..] }

pub fn upper_ruler(lines: [Text]) -> Text { lines[1] }

// The consensus and agreement rows come between the ruler and the groups' rows.
const first_group_row = 4

// A row for each group that's chosen.
pub fn group_rows(lines: [Text]) -> List<Text> {
  lines[first_group_row..][..2].filter(line => line.starts_with("1 ") or line.starts_with("2 "))
}

fn divider_row(lines: [Text]) -> Size { first_group_row + group_rows(lines).size }

// The consensus, the agreement and the groups' rows.
pub fn summary_rows(lines: [Text]) -> List<Text> { lines[2..divider_row(lines)] }

pub fn divider(lines: [Text]) -> Text { lines[divider_row(lines)] }

// The rows of the first few plants in view.
pub fn plant_rows(lines: [Text], count: Size) -> List<Text> {
  lines[divider_row(lines) + 1..][..count]
}

// Where a question, a notice or the hints are.
pub fn last_line(lines: [Text]) -> Text { lines[lines.size - 1] }

pub fn all_but_last_line(lines: [Text]) -> List<Text> { lines[..lines.size - 1] }

// This line is only there once both groups are chosen.
pub fn groups_line(lines: [Text]) -> Text { lines[lines.size - 2] }

fn column_line_row(lines: [Text]) -> Size {
  lines.size - if group_rows(lines).size == 2 { 3 } else { 2 }
}

pub fn column_line(lines: [Text]) -> Text { lines[column_line_row(lines)] }

pub fn plant_line(lines: [Text]) -> Text { lines[column_line_row(lines) - 1] }

// The column's line and the groups' line, while a dialog is open and there's no last line.
pub fn counts_behind_dialog(lines: [Text]) -> List<Text> { lines.last_items(2) }

// Returns what's beside this name or label on the screen.
pub fn beside(lines: [Text], name: Str) -> Text {
  line = lines.first_where(line => line.starts_with("{name} ")) else panic("no {name} in {lines}")
  line[name.size..].trim_start()
}

pub fn column_on(lines: [Text]) -> Int {
  line = lines.last_where(line => line.starts_with("column ")) else panic("no column in {lines}")
  line["column ".size..].cut(':').0.to_int() else panic("no number in {line}")
}

// Returns the divider's marks over the first few cells, with a dot for each that has none.
pub fn diamonds(lines: [Text], count: Size = 5) -> Text {
  divider(lines)
    .char_list()[12..12 + count]
    .map(char => if char is '◆' | '◇' { "{char}" } else { "." })
    .join("")
}

// Returns the letters on a line of the screen that have this style, with a dot for each other cell.
pub fn styled(frame: tui.Frame, name: Str, style: tui.Style) -> Text {
  y = frame.text().lines().find_where(line => line.starts_with(name)) else panic("no {name}")
  pieces = frame.runs()[y].map(run => {
    run.text.char_list().map(char => if char == ' ' or run.style == style { "{char}" } else { "." })
  })

  "{pieces.flat_map(piece => piece).join("").words().last() else panic("the line is blank")}"
}

// Returns what the open dialog lists under its input or its headings, spaced as on the screen.
pub fn listed(lines: [Text]) -> List<Text> {
  inside = lines.filter_map(line => line.split_text("│").get(1).map(text => "{text.trim()}"))
  inside[1..].filter(text => not text.is_empty() and not text.starts_with("─"))
}

// Returns the same for m or s, without the scroll bar and the padding between the columns.
pub fn listed_unpadded(lines: [Text]) -> List<Text> {
  listed(lines).map(line => line.replace("┃", "").words().list().join(" "))
}

pub fn says_nothing_to_list(lines: [Text]) -> Bool {
  lines.any(line => line.contains("There's nothing to list.")) and listed_unpadded(lines).is_empty()
}
