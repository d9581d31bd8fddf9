// What the user is looking at, and what she can do. This module knows nothing about the terminal.
import ./alignment { Alignment, Plant }
import ./window { Room, Window }

pub type Direction = left | right | up | down

pub type Action =
  | step(Direction)  // by one cell
  | page(Direction)  // by a screenful
  | edge(Direction)  // as far as it goes

// The state is copied for every key, so whatever is large is Frozen.
pub type App {
  pub readonly title: Text,
  pub readonly alignment: Frozen<Alignment>,
  pub readonly row: Size = 0,
  pub readonly column: Size = 0,
  // Where the window should start. The room changes with the terminal, so `window` has the last
  // word.
  top: Int = 0,
  left: Int = 0,
}
  // The cursor is always on a cell of the alignment.
  claim @row < @alignment.plants.size and @column < @alignment.width

pub fn App.new(title: Str, take aligned: Alignment) -> App {
  App { title, alignment: Frozen.of(aligned) }
}

// The plant that the cursor is on.
pub fn App.plant(self) -> read Plant { @alignment.plants[@row] }

pub fn App.window(self, room: Room) -> Window {
  Window {
    columns: window.visible(@left, @column, room.columns, @alignment.width),
    rows: window.visible(@top, @row, room.rows, @alignment.plants.size),
  }
}

pub fn App.apply(edit self, action: Action, room: Room) {
  shown = @window(room)
  (@left, @top) = (shown.columns.first, shown.rows.first)
  match action {
    :step(direction) => @move_cursor(direction.offset(1, 1))
    :page(direction) => {
      (across, down) = direction.offset(room.columns, room.rows)
      (@left, @top) = (@left + across, @top + down)
      @move_cursor((across, down))
    }
    :edge(direction) => @move_cursor(direction.offset(@alignment.width, @alignment.plants.size))
  }
}

fn Direction.offset(self, across: Size, down: Size) -> (Int, Int) {
  match self {
    :left => (-across, 0)
    :right => (across, 0)
    :up => (0, -down)
    :down => (0, down)
  }
}

// The cursor stops at the alignment's edges.
fn App.move_cursor(edit self, offset: (Int, Int)) {
  @column = (@column + offset.0).clamp(0, @alignment.width - 1)
  @row = (@row + offset.1).clamp(0, @alignment.plants.size - 1)
}
