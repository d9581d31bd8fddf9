// The colors and marks that the screen uses.
import extra/tui { Color, Style }
import ./bands { Grade }
import ./consensus { Summary }
import ./letters { Base, Letter }

pub const plain = Style {}
pub const strong = Style { bold: true }
pub const faint = Style { dim: true }
pub const selected = Style { bold: true, reverse: true }

// A bar in reverse video would read as its opposite.
pub const selected_bar = Style { color: :white, background: :numbered(8), bold: true }
pub const tie = Style { color: :magenta, bold: true, reverse: true }
pub const separating = Style { color: :magenta, bold: true }
pub const nearly_separating = Style { color: :magenta }
pub const notice = Style { color: :yellow, bold: true }

// These are the colors of a sequencing trace, with yellow for its black.
table base_color(base: Base) -> Color {
  :a => :green
  :c => :cyan
  :g => :yellow
  :t => :red
}

// What's drawn in one cell.
pub data Mark { symbol: Str, style: Style }

pub fn letter_mark(letter: Letter) -> Mark {
  base = letter.base else return Mark { symbol: letter.symbol, style: plain }
  Mark { symbol: letter.symbol, style: Style { color: base_color(base), bold: true } }
}

pub fn consensus_mark(summary: Summary) -> Mark {
  mark = letter_mark(summary.letter)
  if summary.is_tie() { Mark { ..mark, style: tie } } else { mark }
}

// The heights tell the grades apart without color. None is full, so that rows don't run together.
pub table bar(grade: Grade?) -> Mark {
  some(:perfect) => Mark { symbol: "▇", style: Style { color: :blue } }
  some(:high)    => Mark { symbol: "▆", style: Style { color: :cyan } }
  some(:fair)    => Mark { symbol: "▄", style: Style { color: :yellow } }
  some(:low)     => Mark { symbol: "▃", style: Style { color: :magenta } }
  some(:poor)    => Mark { symbol: "▁", style: Style { color: :red } }
  none           => Mark { symbol: "·", style: faint }
}
