// Takes the same steps in the program and in the model, and reads the screen after each one.
import extra/term_ui as ui
import extra/tui
import ./app { App }
import ./fasta
import ./groups
import ./model { Model, Sequence, Step, cut_short }
import ./view

data Cell { symbol: Char, style: tui.Style }

// What a user sees. Only where the grid is gets read from it, and the rest is checked.
data Seen { lines: List<List<Cell>>, left: Int, top: Int, bottom: Int }

fn text_of(cells: [Cell]) -> Text { cells.map(cell => "{cell.symbol}").join("") }

fn Seen.of(frame: tui.Frame) -> Seen {
  lines = frame.runs().map(runs => {
    var cells = runs.flat_map(run => {
      run.text.char_list().map(symbol => Cell { symbol, style: run.style })
    })

    cells.grow_to(frame.columns, Cell { symbol: ' ', style: tui.Style {} })
    cells
  })

  left = lines[3].find_where(cell => not cell.symbol is 'a'..='z' | ' ') else panic("no bars")
  divider = lines.find_where(line => line[0].symbol == '─') else panic("no divider")
  bottom = lines.find_where(line => text_of(line).starts_with("position ")) else panic("no ruler")
  Seen { lines, left, top: divider + 1, bottom }
}

fn Seen.room(self) -> (Int, Int) { (@lines[0].size - @left, @bottom - @top) }

fn Seen.name(self, y: Int) -> Text { text_of(@lines[y][..@left]).trim_end() }

fn Seen.marks(self, y: Int) -> Text { text_of(@lines[y][@left..]).trim_end() }

// Returns which of a line's marks have such a style.
fn Seen.styled(self, y: Int, has_style: fn(tui.Style) -> Bool) -> List<Int> {
  model.indexes(0, @room().0).filter(offset => has_style(@lines[y][@left + offset].style))
}

// Returns the columns that each cell stands for, going by where the divider shows the cursor.
fn bands_on(seen: Seen, truth: Model) -> List<List<Int>> {
  divider = seen.lines[seen.top - 1][seen.left..]
  cursor = divider.find_where(cell => cell.symbol == '▼' or cell.style.reverse)
    else panic("the cursor's column is out of view")

  first = (truth.column / truth.scale - cursor) * truth.scale
  end = min(first + seen.room().0 * truth.scale, truth.width())
  bands = model.indexes(first, end).chunks(truth.scale).map(band => copy band)
  expect first >= 0 and (first == 0 or bands.size == seen.room().0)
  bands
}

// Returns the row of the plant on each line, going by which name is highlighted.
fn rows_on(seen: Seen, truth: Model) -> List<Int> {
  cursor = seen.lines[seen.top..seen.bottom].find_where(line => line[0].style.reverse)
    else panic("the cursor's plant is out of view")

  first = truth.row - cursor
  model.indexes(first, first + min(seen.room().1, truth.plants.size))
}

fn check_plant(seen: Seen, truth: Model, bands: [List<Int>], row: Int, y: Int) {
  plant = truth.plants[row]
  tag = match truth.groups.map(group => group.map(it => plant.name.contains(it.tag))) {
    _ if truth.aside.has(row) => "x "
    [none, none] if truth.aside.is_empty() => ""
    [some(true), some(true)] => "+ "
    [some(true), _] => "1 "
    [_, some(true)] => "2 "
    else => "  "
  }

  expect seen.name(y) == cut_short(tag + plant.name, seen.left - 1)
  for offset, band in bands {
    own = plant.letters[band[0]..band[0] + band.size]
    usual = band.count(at => model.is_usual(plant.letters[at..=at], truth.letters_in(at)))
    known = model.known(own).size
    cell = seen.lines[y][seen.left + offset]
    expect "{cell.symbol}" == if truth.scale == 1 { "{own}" } else { model.bar(usual, known) }

    is_cursor = row == truth.row and band.has(truth.column)
    expect (cell.style.reverse or cell.style.background != :usual) == is_cursor

    // The dot for a band of nothing but dashes is always faint.
    is_gap = truth.scale > 1 and model.positions_in(own) == 0
    is_dimmed = truth.is_dimming and 0 < usual == model.positions_in(own)
    expect cell.style.dim == (not is_cursor and (is_dimmed or is_gap))
  }

  expect seen.marks(y).char_count() == bands.size
}

// `numbers` has the numbers that fall in each cell.
fn check_ruler(seen: Seen, y: Int, numbers: [List<Int>], scale: Int) {
  var expected = ""
  for offset, held in numbers {
    label = held.first_where(number => number == 1 or number % (10 * scale) == 0) else continue
    if offset + "{label}".size <= seen.room().0 { expected = "{expected.pad_end(offset)}{label}" }
  }

  expect seen.marks(y).replace("─", " ").trim_end() == expected
}

fn check_rulers(seen: Seen, truth: Model, bands: [List<Int>]) {
  check_ruler(seen, 1, bands.map(band => band.map(at => at + 1)), truth.scale)
  own = truth.plants[truth.row].letters
  positions = bands.map(band => {
    band.filter(at => own[at] != '-').map(at => model.positions_in(own[..=at]))
  })

  check_ruler(seen, seen.bottom, positions, truth.scale)
}

// Checks a consensus row, of the plants with this tag.
fn check_consensus(seen: Seen, truth: Model, bands: [List<Int>], tag: Str, y: Int) {
  columns = bands.map(band => truth.letters_in(band[0], tag))
  expect seen.marks(y) == columns.map(column => model.consensus(column)).join("")
  expect seen.styled(y, style => style.reverse)
    == model.indexes(0, columns.size).filter(at => model.leaders(columns[at]).size > 1)
}

fn check_agreement(seen: Seen, truth: Model, bands: [List<Int>], tag: Str, y: Int) {
  bars = bands.map(band => {
    columns = band.map(at => truth.letters_in(at, tag))
    model.bar(columns.sum(column => model.agreeing(column)), model.known(columns.join("")).size)
  })

  expect seen.marks(y) == bars.join("")
}

fn check_coverage(seen: Seen, truth: Model, bands: [List<Int>], y: Int) {
  bars = bands.map(band => {
    known = band.sum(at => model.known(truth.letters_in(at)).size)
    if known == 0 { "·" } else { model.bar(known, band.size * truth.present().size) }
  })

  expect seen.marks(y) == bars.join("")
}

fn check_summaries(seen: Seen, truth: Model, bands: [List<Int>]) {
  if truth.scale == 1 {
    expect seen.name(2) == "consensus"
    check_consensus(seen, truth, bands, "", 2)
  } else {
    expect seen.name(2) == "coverage"
    check_coverage(seen, truth, bands, 2)
  }

  expect seen.name(3) == "agreement"
  check_agreement(seen, truth, bands, "", 3)
}

fn check_groups(seen: Seen, truth: Model, bands: [List<Int>]) {
  var y = 4
  for side, choice in truth.groups {
    group = choice else continue
    expect seen.name(y) == "{side + 1} {group.name}"
    if truth.scale == 1 {
      check_consensus(seen, truth, bands, group.tag, y)
    } else {
      check_agreement(seen, truth, bands, group.tag, y)
    }

    y += 1
  }

  // The divider comes next.
  expect y == seen.top - 1
  for offset, cell in seen.lines[y][seen.left..] {
    mark: Char? = if cell.symbol is '◆' | '◇' { cell.symbol } else { none }
    expect mark == if bands.get(offset) is some(band) { truth.mark(band) } else { none }
  }
}

fn check_details(seen: Seen, truth: Model) {
  columns = seen.lines[0].size
  expected: List<Text?> = [truth.plant_line(), truth.column_line(), truth.groups_line(columns)]

  // Zoomed out, the legend comes first, and the last line is for hints and notices.
  lines = seen.lines[seen.bottom + if truth.scale > 1 { 2 } else { 1 }..seen.lines.size - 1]
  expect lines.map(line => "{text_of(line).trim_end()}")
    == expected.filter_map(line => line.map(text => model.cut_between_counts(text, columns)))
}

fn check_screen(seen: Seen, truth: Model) {
  expect seen.left == truth.names_width(seen.lines[0].size)
  bands = bands_on(seen, truth)
  check_rulers(seen, truth, bands)
  check_summaries(seen, truth, bands)
  check_groups(seen, truth, bands)
  check_details(seen, truth)
  for line, row in rows_on(seen, truth) { check_plant(seen, truth, bands, row, seen.top + line) }
}

// With a groups file, the x and y plants are compared from the start.
fn browse(plants: [Sequence], has_groups_file: Bool, size: (Int, Int), steps: [Step]) {
  var truth = Model { plants: copy plants }, listed = ""
  if has_groups_file {
    truth.groups = [model.Group { name: "hill", tag: "x" }, model.Group { name: "fen", tag: "y" }]
    for row, plant in plants { listed.add("{plant.name},{["hill", "fen"][row % 2]}\n") }
  }

  aligned = fasta.parse(plants.map(plant => ">{plant.name}\n{plant.letters}\n").join(""))
  named = groups.parse(listed, aligned)
  var screen = view.Screen { state: App.new("test.fasta", aligned, named) }
  var session = ui.Session.new(size)
  for taken in 0..=steps.size {
    frame =
      session.render((edit provider) => with ui.View = edit provider { view.show(edit screen) })
    seen = Seen.of(frame)
    check_screen(seen, truth)
    if steps.get(taken) is some(step) {
      session.send_keys(truth.follow(step, seen.room()), uses_alt: false)
    }
  }
}

test "after any steps, the screen shows what the file says" (
  seed: u16,
  has_groups_file: Bool,
  size: (u8, u8),
  steps: List<Step>,
) {
  (columns, rows) = (24 + Int(size.0) % 50, 14 + Int(size.1) % 8)
  browse(model.made_up(seed), has_groups_file, (columns, rows), steps.first_items(12))
}

// A few random steps seldom pan, zoom, dim and choose groups all at once.
const tour: List<Step> = [
  :press(:dim),
  :press(:page_right),
  :press(:page_down),
  :choose(true, :z),
  :press(:end),
  :press(:zoom_out),
  :press(:page_left),
  :choose(false, :y),
  :press(:zoom_out),
  :press(:bottom),
  :press(:previous),
  :choose(true, :x),
  :press(:next),
  :go_to_position(70),
  :press(:zoom_out),
]

test "on a tour that pans, zooms, dims and compares, the screen shows what the file says" {
  seed = each(0..24)
  browse(model.made_up(u16(seed)), seed % 2 == 0, (36, 17), tour)
}

test "on that tour, it does so too if the names are widened for some of the way" {
  seed = each(0..14)
  var steps = copy tour
  steps.insert(seed / 2, :press(:widen))
  steps.insert(seed / 2 + 10, :press(:widen))
  browse(model.made_up(u16(seed)), seed % 2 == 0, (36 + seed, 17), steps)
}

test "on that tour, it does so too as plants are set aside and brought back" {
  seed = each(0..16)
  var steps = copy tour
  steps.insert(13, :press(:all_back))
  for at in reverse 0..5 {
    steps.insert(3 * at, :press(:aside))
    steps.insert(3 * at, :find_plant(u8(seed + at * at)))
  }

  browse(model.made_up(u16(seed)), seed % 2 == 0, (36, 17), steps)
}

test "on a hunt for the plants that hide a marker, the screen shows what the file says" {
  seed = each(0..24)
  steps: List<Step> = [
    :pick_marked(u8(seed)),
    :choose(true, if seed % 3 == 0 { :z } else { :y }),
    :set_limit(u8(seed)),
    :press(:zoom_out),
    :pick_suspect(0),
    :press(:aside),
    :pick_suspect(u8(seed)),
    :press(:aside),
    :pick_marked(u8(7 * seed)),
    :press(:all_back),
  ]

  browse(model.made_up(u16(seed)), true, (60, 17), steps)
}

test "with a minimum that some columns just meet, the screen shows what the file says" {
  seed = each(0..24)
  plants = model.made_up(u16(seed))
  steps: List<Step> = [
    :set_minimum(u8(max(plants.size / 2 - 1 - seed % 3, 1))),
    :press(:next),
    :pick_suspect(u8(seed)),
    :press(:aside),
    :press(:zoom_out),
    :choose(true, if seed % 4 == 0 { :z } else { :y }),
    :set_minimum(1),
    :pick_marked(u8(seed)),
    :set_minimum(0),
  ]

  browse(plants, true, (60, 17), steps)
}

test "on a screen that's wide enough for them whole, the details are right column after column" {
  set_time_limit(120s)
  seed = each(0..12)
  browse(model.made_up(u16(seed)), true, (200, 14), List.filled(40, Step.press(:right)))
}
