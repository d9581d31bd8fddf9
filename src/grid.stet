// Draws the alignment. The names are pinned at the left, and the rulers above and below.
import unicode
import extra/tui { Frame, Style }
import ./app { App }
import ./consensus { Summary }
import ./numbering
import ./theme
import ./window { Count, Room, Span }

// The rows above the plants are the ruler, the consensus and a divider.
const rows_above = 3
const rows_below = 1
const narrowest_names = 12
const ruler_step = 10

// The letters start at the cell (left, top).
pub data Layout { left: Size, top: Size, room: Room }

// Returns none if there's no room for a single letter.
pub fn lay_out(state: App, columns: Size, rows: Size) -> Layout? {
  longest = state.alignment.plants.map(plant => unicode.display_width(plant.name)).max()
  left = max(min((longest else panic("an alignment has plants")) + 1, columns / 3), narrowest_names)
  room = Room {
    columns: try Count.of(columns - left),
    rows: try Count.of(rows - rows_above - rows_below),
  }

  Layout { left, top: rows_above, room }
}

pub fn draw(edit frame: Frame, state: App, layout: Layout) {
  shown = state.window(layout.room)
  draw_ruler(edit frame, layout, shown.columns)
  put_name(edit frame, layout, 1, "consensus", theme.strong)
  draw_consensus(edit frame, state.profile.value, layout, shown.columns, 1)
  draw_divider(edit frame, state, layout, shown.columns)
  draw_own_ruler(edit frame, state, layout, shown.columns)
  for row in shown.rows.first..shown.rows.end {
    draw_plant(edit frame, state, layout, shown.columns, row, layout.top + row - shown.rows.first)
  }
}

fn put_name(edit frame: Frame, layout: Layout, y: Int, name: Str, style: Style) {
  frame.put(0, y, unicode.truncate(name, layout.left - 1), style)
}

// A number starts at the column that it names. One that doesn't fit whole is left out, since a part
// of it would read as another number.
fn put_number(edit frame: Frame, x: Int, y: Int, number: Size, style: Style) {
  label = "{number}"
  if x + label.size <= frame.columns { frame.put(x, y, label, style) }
}

fn draw_ruler(edit frame: Frame, layout: Layout, shown: Span) {
  put_name(edit frame, layout, 0, "column", theme.faint)
  for column in shown.first..shown.end {
    x = layout.left + column - shown.first
    if is_labeled(column + 1) { put_number(edit frame, x, 0, column + 1, theme.faint) }
  }
}

// The ruler under the plants is in the current plant's own numbering.
fn draw_own_ruler(edit frame: Frame, state: App, layout: Layout, shown: Span) {
  y = layout.top + layout.room.rows
  frame.put(0, y, "position {"─".repeat(frame.columns)}", theme.faint)
  cells = state.plant().letters
  var position = numbering.length(cells[..shown.first])
  for offset, cell in cells[shown.first..shown.end] {
    if cell == :dash { continue }
    position += 1
    if is_labeled(position) {
      put_number(edit frame, layout.left + offset, y, position, theme.plain)
    }
  }
}

fn is_labeled(number: Size) -> Bool { number == 1 or number % ruler_step == 0 }

fn draw_consensus(edit frame: Frame, profile: [Summary], layout: Layout, shown: Span, y: Int) {
  for offset, summary in profile[shown.first..shown.end] {
    style = if summary.is_tie() { theme.tie } else { theme.letter_style(summary.letter) }
    frame.put(layout.left + offset, y, summary.letter.symbol, style)
  }
}

fn draw_divider(edit frame: Frame, state: App, layout: Layout, shown: Span) {
  y = layout.top - 1
  frame.put(0, y, "─".repeat(frame.columns), theme.faint)
  for column in shown.first..shown.end {
    x = layout.left + column - shown.first
    if column == state.column {
      frame.put(x, y, "▼", theme.strong)
    } else if is_labeled(column + 1) {
      frame.put(x, y, "┴", theme.faint)
    }
  }
}

fn draw_plant(edit frame: Frame, state: App, layout: Layout, shown: Span, row: Size, y: Int) {
  plant = state.alignment.plants[row]
  is_current = row == state.row
  put_name(edit frame, layout, y, plant.name, if is_current { theme.selected } else { theme.plain })
  for column in shown.first..shown.end {
    letter = plant.letters[column]
    style = if is_current and column == state.column {
      theme.selected
    } else if state.dims_matches and state.profile.value[column].matches(letter) {
      theme.faint
    } else {
      theme.letter_style(letter)
    }

    frame.put(layout.left + column - shown.first, y, letter.symbol, style)
  }
}
