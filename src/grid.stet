// Draws the alignment. The names are pinned at the left, and the rulers above and below.
import extra/tui { Frame, Style }
import ./app { App }
import ./comparison { Side }
import ./marks
import ./naming
import ./rulers
import ./theme { Mark }
import ./window { Count, Room, Span }

// The rows above the plants are the ruler, two that sum up each column, and a divider. Each
// chosen group adds one.
const rows_above = 4
const rows_below = 1
const narrowest_names = 12

// The letters start at the cell (left, top).
pub data Layout { left: Size, top: Size, room: Room }

// Returns none if there's no room for a single letter.
pub fn lay_out(state: App, columns: Size, rows: Size) -> Layout? {
  chosen = Side.all.count(side => state.comparison.on(side) is not none)
  (left, top) = (names_width(state, columns), rows_above + chosen)
  room = Room { columns: try Count.of(columns - left), rows: try Count.of(rows - top - rows_below) }

  Layout { left, top, room }
}

// How many of the screen's columns go to the names, with the tags before them and a space after.
fn names_width(state: App, columns: Size) -> Size {
  tag = if has_tags(state) { "  " } else { "" }
  widths = state.alignment.plants.map(plant => tui.display_width(naming.as_shown(plant.name)))
  needed = tag.size + (widths.max() else panic("an alignment has plants")) + 1
  most = if state.has_wide_names { columns * 2 / 3 } else { columns / 3 }
  max(min(needed, most), narrowest_names)
}

// Where the columns are on the screen. Every row is drawn through this, so they all line up.
type Strip { left: Size, scale: Count, cells: List<Span> }

pub fn draw(edit frame: Frame, state: App, layout: Layout) {
  shown = state.window(layout.room)
  strip = Strip { left: layout.left, scale: state.scale, cells: state.columns_shown(layout.room) }

  draw_ruler(edit frame, strip, 0)
  draw_summaries(edit frame, state, strip, 1)
  draw_groups(edit frame, state, strip, 3)
  draw_divider(edit frame, state, strip, layout.top - 1)
  for row in shown.rows.first..shown.rows.end {
    draw_plant(edit frame, state, strip, row, layout.top + row - shown.rows.first)
  }

  draw_own_ruler(edit frame, state, strip, layout.top + layout.room.rows)
}

// A name gets a frame of its own, so that it can't move the letters on a terminal that measures it
// differently.
fn Strip.put_name(self, edit frame: Frame, y: Int, name: Str, style: Style) {
  var box = Frame.new((@left - 1, 1))
  box.put(0, 0, tui.truncate(naming.as_shown(name), box.columns), style)
  frame.put_frame(0, y, box)
}

// Fills a row with a mark for the columns in each cell.
fn Strip.put_marks(self, edit frame: Frame, y: Int, mark_for: fn(Span) -> Mark) {
  for offset, columns in @cells {
    mark = mark_for(columns)
    frame.put(@left + offset, y, mark.symbol, mark.style)
  }
}

// A number starts at the cell that it names. One that doesn't fit whole is left out, since a part
// of it would read as another number.
fn put_number(edit frame: Frame, x: Int, y: Int, number: Size, style: Style) {
  text = "{number}"
  if x + text.size <= frame.columns { frame.put(x, y, text, style) }
}

fn draw_ruler(edit frame: Frame, strip: Strip, y: Int) {
  strip.put_name(edit frame, y, "column", theme.faint)
  for offset, columns in strip.cells {
    if rulers.column_label(columns, strip.scale) is some(number) {
      put_number(edit frame, strip.left + offset, y, number, theme.plain)
    }
  }
}

// The ruler under the plants is in the current plant's own numbering.
fn draw_own_ruler(edit frame: Frame, state: App, strip: Strip, y: Int) {
  proved require window.is_unbroken(strip.cells, state.alignment.width)

  frame.put(0, y, "position {"─".repeat(frame.columns)}", theme.faint)
  for offset, label in rulers.position_labels(state.plant().letters, strip.cells, strip.scale) {
    if label is some(number) {
      put_number(edit frame, strip.left + offset, y, number, theme.plain)
    }
  }
}

// Draws two rows. A band has no one letter, so zoomed out, coverage takes the consensus's place.
fn draw_summaries(edit frame: Frame, state: App, strip: Strip, y: Int) {
  if strip.scale == 1 {
    strip.put_name(edit frame, y, "consensus", theme.strong)
    strip.put_marks(edit frame, y, columns => marks.for_consensus(state, columns.first))
  } else {
    strip.put_name(edit frame, y, "coverage", theme.strong)
    strip.put_marks(edit frame, y, columns => marks.for_coverage(state, columns))
  }

  strip.put_name(edit frame, y + 1, "agreement", theme.strong)
  strip.put_marks(edit frame, y + 1, columns => marks.for_agreement(state, columns))
}

// Draws a row for each chosen group.
fn draw_groups(edit frame: Frame, state: App, strip: Strip, top: Int) {
  var y = top
  for side in Side.all {
    chosen = state.comparison.on(side) else continue
    strip.put_name(edit frame, y, "{side.tag} {chosen.group.name}", theme.strong)
    strip.put_marks(edit frame, y, columns => marks.for_group(state, side, columns))
    y += 1
  }
}

fn has_tags(state: App) -> Bool {
  not state.aside.is_empty() or Side.all.any(side => state.comparison.on(side) is not none)
}

// What goes before a plant's name, to say that it's set aside, or which chosen group it's in.
fn plant_tag(state: App, row: Size) -> Text {
  if not has_tags(state) { return "" }
  if state.aside.has(row) { return "x " }
  match state.comparison.sides_of(row) {
    [] => "  "
    [side] => "{side.tag} "
    else => "+ "
  }
}

fn draw_divider(edit frame: Frame, state: App, strip: Strip, y: Int) {
  frame.put(0, y, "─".repeat(frame.columns), theme.faint)
  strip.put_marks(edit frame, y, columns => {
    is_current = columns.has(state.column)
    if marks.for_separation(state, columns) is some(mark) {
      return Mark { ..mark, style: Style { ..mark.style, reverse: is_current } }
    }

    if is_current { return Mark { symbol: "▼", style: theme.strong } }
    is_labeled = rulers.column_label(columns, strip.scale) is not none
    Mark { symbol: if is_labeled { "┴" } else { "─" }, style: theme.faint }
  })
}

fn draw_plant(edit frame: Frame, state: App, strip: Strip, row: Size, y: Int) {
  name = plant_tag(state, row) + state.alignment.plants[row].name
  strip.put_name(edit frame, y, name, if row == state.row { theme.selected } else { theme.plain })
  strip.put_marks(edit frame, y, columns => marks.for_plant(state, row, columns))
}
