// What the user is looking at, and what she can do. This module knows nothing about the terminal.
import ./alignment { Alignment, Plant }
import ./bands
import ./comparison { Comparison, Side }
import ./consensus { Summary }
import ./groups { Group }
import ./near
import ./numbering
import ./samples
import ./separation { Minimum, SeekDirection }
import ./suspects { Suspect }
import ./window { Count, Room, Span, Window }

pub type Direction = left | right | up | down

pub type Action =
  | step(Direction)  // by one cell
  | page(Direction)  // by a screenful
  | edge(Direction)  // as far as it goes
  | zoom_in
  | zoom_out
  | toggle_dimming
  | toggle_wide_names
  | toggle_aside  // the current plant
  | bring_all_back

// The most plants that a column may have to lose, and still be said to nearly separate.
pub type Limit = Int where lowest_limit <= it <= highest_limit
pub const lowest_limit = 0
pub const highest_limit = 99

// The state is copied for every key, so whatever is large is Frozen.
pub type App {
  pub readonly title: Text,
  pub readonly alignment: Frozen<Alignment>,
  pub readonly profile: Frozen<List<Summary>>,
  pub readonly groups: Frozen<List<Group>>,
  pub readonly comparison: Frozen<Comparison>,
  // The rows of the plants that are set aside.
  pub readonly aside: List<Size> = [],
  pub readonly limit: Limit = 3,
  pub readonly minimum: Minimum,
  pub readonly dims_matches: Bool = false,
  pub readonly has_wide_names: Bool = false,
  // How many columns each cell of the screen stands for.
  pub readonly scale: Count = 1,
  pub readonly row: Size = 0,
  pub readonly column: Size = 0,
  // Where the window last started. After a jump it's none, which puts the cursor in the middle.
  top: Int? = none,
  left: Int? = none,
}
  // The cursor is always on a cell of the alignment.
  claim @row < @alignment.plants.size and @column < @alignment.width
  // What's stored always belongs to the plants that it's shown for, less those that are aside.
  claim consensus.is_profile_of(
    @profile,
    @alignment,
    alignment.without(@alignment.all_rows(), @aside),
  )
  claim @comparison.is_up_to_date(@alignment, @aside, @minimum)

// The first two groups start out being compared.
pub fn App.new(title: Str, take aligned: Alignment, take named: List<Group> = []) -> App {
  claim result.alignment.plants == (old aligned).plants and result.aside.is_empty()

  profile = Frozen.of(consensus.profile(aligned, aligned.all_rows()))
  minimum: Minimum = 1
  var compared = Comparison.new(aligned, [], minimum, none, none)
  for index, group in named.first_items(2) {
    compared = compared.choosing(aligned, [], minimum, Side.all[index], group)
  }

  App {
    title,
    alignment: Frozen.of(aligned),
    profile,
    groups: Frozen.of(named),
    comparison: Frozen.of(compared),
    minimum,
  }
}

// The plant that the cursor is on.
pub fn App.plant(self) -> read Plant { @alignment.plants[@row] }

// The rows of the plants that aren't set aside.
pub fn App.counted(self) -> List<Size> { alignment.without(@alignment.all_rows(), @aside) }

// How many plants this column separates without. Returns none unless it nearly separates.
pub fn App.near_miss(self, column: Size) -> Size? {
  require column < @alignment.width
  claim if @comparison.first is some(one) and @comparison.second is some(other) {
    members = samples.memberships(@alignment, one.counted, other.counted)
    least = near.fewest(samples.in_column(@alignment, members, column), @minimum)
    is_near = not @comparison.separating[column] and least is some(count) and count <= @limit
    result == if is_near { least } else { none }
  } else {
    result is none
  }

  fewest = try @comparison.fewest[column]
  if 1 <= fewest <= @limit { fewest } else { none }
}

// The columns that nearly separate, in order.
pub fn App.near_columns(self) -> List<Size> {
  claim result.all_distinct(column => column)
  claim every column: Size {
    result.has(column) == (column < @alignment.width and @near_miss(column) is not none)
  }

  @alignment.all_columns().filter(column => @near_miss(column) is not none)
}

// The columns that separate or nearly do, in order.
pub fn App.marked_columns(self) -> List<Size> {
  @alignment.all_columns()
    .filter(column => @comparison.separating[column] or @near_miss(column) is not none)
}

// The plants that keep those columns from separating. This is too slow to do for every key.
pub fn App.suspects(self) -> List<Suspect> {
  claim if @comparison.first is some(one) and @comparison.second is some(other) {
    result == suspects.rank(
      @alignment,
      samples.memberships(@alignment, one.counted, other.counted),
      @near_columns(),
      @minimum,
    )
  }

  (some(first), some(second)) = (@comparison.first, @comparison.second) else return []
  members = samples.memberships(@alignment, first.counted, second.counted)
  suspects.rank(@alignment, members, @near_columns(), @minimum)
}

fn App.band_count(self) -> Size { @alignment.width.ceil_div(@scale) }

pub fn App.window(self, room: Room) -> Window {
  Window {
    bands: window.span_in_view(@left, @column / @scale, room.columns, @band_count()),
    rows: window.span_in_view(@top, @row, room.rows, @alignment.plants.size),
  }
}

// The columns that each cell across the window stands for.
pub fn App.columns_shown(self, room: Room) -> List<Span> {
  // They all fit, none is skipped or shown twice, and the cursor's is among them.
  claim result.size <= room.columns and window.is_unbroken(result, @alignment.width)
  claim result[0].first <= @column < result[result.size - 1].end
  claim every columns in result { columns.end - columns.first <= @scale }

  shown = @window(room).bands
  List.filled_by(shown.end - shown.first, offset => {
    bands.columns_in(shown.first + offset, @scale, @alignment.width)
  })
}

pub fn App.apply(edit self, action: Action, room: Room) {
  // Only two actions change which plants are aside, and they leave the cursor and the zoom alone.
  claim every row: Size {
    @aside.has(row) == match action {
      :toggle_aside => (old @aside).has(row) != (row == old @row)
      :bring_all_back => false
      else => (old @aside).has(row)
    }
  }

  claim if action is :toggle_aside | :bring_all_back {
    @row == old @row and @column == old @column and @scale == old @scale
  }

  claim every side: Side {
    @comparison.on(side)?.group == (old @comparison).on(side)?.group
  }

  claim @minimum == old @minimum

  shown = @window(room)
  (@left, @top) = (shown.bands.first, shown.rows.first)
  match action {
    :step(direction) => @move_cursor(direction.offset(1, 1))
    :page(direction) => {
      (across, down) = direction.offset(room.columns, room.rows)
      (@left, @top) = (shown.bands.first + across, shown.rows.first + down)
      @move_cursor((across, down))
    }
    :edge(direction) => @move_cursor(direction.offset(@band_count(), @alignment.plants.size))
    :zoom_in => if @scale > 1 { (@scale, @left) = (bands.narrower(@scale), none) }
    :zoom_out => if @band_count() > room.columns { (@scale, @left) = (bands.wider(@scale), none) }
    :toggle_dimming => @dims_matches = not @dims_matches
    :toggle_wide_names => @has_wide_names = not @has_wide_names
    :toggle_aside if @aside.has(@row) => @set_aside(alignment.without(@aside, [@row]))
    :toggle_aside => @set_aside(@aside + [@row])
    :bring_all_back => if not @aside.is_empty() { @set_aside([]) }
  }
}

// Works everything out again without these plants, and with all of the others.
fn App.set_aside(edit self, take rows: List<Size>) {
  @profile =
    Frozen.of(consensus.profile(@alignment, alignment.without(@alignment.all_rows(), rows)))
  @comparison = Frozen.of(@comparison.recounting(@alignment, rows, @minimum))
  @aside = rows
}

// Goes to a position in the current plant's own numbering. Returns false if it has no such
// position.
pub fn App.go_to_position(edit self, position: Int) -> Bool {
  claim result == (1 <= position <= numbering.without_dashes((old self).plant().letters))
  claim @row == old @row and identical(@alignment, old @alignment)
  claim if result {
    numbering.position_at(@plant().letters, @column) == position
  } else {
    @column == old @column
  }

  column = numbering.column_of(@plant().letters, position) else return false
  @go_to_column(column)
  true
}

// Goes to a column as the ruler numbers it, from 1. Returns false if there's no such column.
pub fn App.go_to_column_number(edit self, number: Int) -> Bool {
  claim result == (1 <= number <= (old @alignment).width)
  claim @row == old @row and @column == if result { number - 1 } else { old @column }

  if not 1 <= number <= @alignment.width { return false }
  @go_to_column(number - 1)
  true
}

pub fn App.choose(edit self, side: Side, take group: Group) {
  claim @comparison.on(side) is some(chosen) and chosen.group == old group
  claim every other: Side {
    other == side or @comparison.on(other) == (old @comparison).on(other)
  }

  claim @aside == old @aside and @minimum == old @minimum

  @comparison = Frozen.of(@comparison.choosing(@alignment, @aside, @minimum, side, group))
}

pub fn App.set_limit(edit self, limit: Limit) { @limit = limit }

pub fn App.set_minimum(edit self, minimum: Minimum) {
  // Only the minimum changes, and what's found with it.
  claim identical(self, App { ..old self, minimum, comparison: @comparison })
  claim every side: Side { @comparison.on(side) == (old @comparison).on(side) }

  @comparison = Frozen.of(@comparison.with_minimum(@alignment, @aside, minimum))
  @minimum = minimum
}

// Nobody is offered a marker that rests on fewer plants than she asked for, or on ones that she has
// set aside.
pub proof fn markers_rest_on_enough_plants(state: App, column: Size, side: Side) {
  require column < state.alignment.width and state.comparison.separating[column]
  claim state.comparison.on(side) is some(chosen)
    and state.minimum <= range_list(0, state.alignment.plants.size).count(row => {
      chosen.group.rows.has(row)
        and not state.aside.has(row)
        and state.alignment.plants[row].letters[column] is :a | :c | :g | :t | :u
    })
}

// Returns false if no column separates the groups.
pub fn App.go_to_separating(edit self, direction: SeekDirection) -> Bool {
  claim identical(@comparison, old @comparison) and identical(@alignment, old @alignment)
  claim result == @comparison.separating.has(true)
  claim if result {
    @column == separation.next(@comparison.separating, old @column, direction)
  }

  column = separation.next(@comparison.separating, @column, direction) else return false
  @go_to_column(column)
  true
}

pub fn App.go_to_row(edit self, row: Size) {
  require row < @alignment.plants.size

  (@row, @top) = (row, none)
}

// A jump is to one column, so it zooms in to the letters.
pub fn App.go_to_column(edit self, column: Size) {
  require column < @alignment.width
  claim @column == column and @row == old @row

  (@column, @left, @scale) = (column, none, 1)
}

fn Direction.offset(self, across: Size, down: Size) -> (Int, Int) {
  match self {
    :left => (-across, 0)
    :right => (across, 0)
    :up => (0, -down)
    :down => (0, down)
  }
}

// Moves by cells of the screen. The cursor stops at the alignment's edges.
fn App.move_cursor(edit self, offset: (Int, Int)) {
  @column = (@column + offset.0 * @scale).clamp(0, @alignment.width - 1)
  @row = (@row + offset.1).clamp(0, @alignment.plants.size - 1)
}
