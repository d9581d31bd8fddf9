// The colors and marks that the screen uses.
import extra/tui { Color, Style }
import ./letters { Base, Letter }

pub const plain = Style {}
pub const strong = Style { bold: true }
pub const faint = Style { dim: true }
pub const selected = Style { bold: true, reverse: true }
pub const tie = Style { color: :magenta, bold: true, reverse: true }
pub const notice = Style { color: :yellow, bold: true }

// These are the colors of a sequencing trace, with yellow for its black.
table base_color(base: Base) -> Color {
  :a => :green
  :c => :cyan
  :g => :yellow
  :t => :red
}

pub fn letter_style(letter: Letter) -> Style {
  if letter.base is some(base) { Style { color: base_color(base), bold: true } } else { plain }
}
