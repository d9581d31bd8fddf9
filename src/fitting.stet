// Fits a line of text to the width of the screen.
import extra/tui

// A part of a line. One that must stay whole is left out if it doesn't fit, and any other just
// loses its end.
pub data Piece { text: Text, must_stay_whole: Bool = false }

fn joined(pieces: [Piece]) -> Text { pieces.map(piece => piece.text[..]).join(" ") }

// How many columns the pieces take, with a space between each two.
pub fn width(pieces: [Piece]) -> Size { tui.display_width(joined(pieces)) }

// Joins the pieces into a line. One that's too long is cut, and ends with ….
pub fn line(pieces: [Piece], columns: Size) -> Text {
  whole = joined(pieces)
  if tui.display_width(whole) <= columns { return whole }
  kept = tui.truncate(whole, columns).trim_suffix("…").size
  var start = 0
  for piece in pieces {
    end = start + piece.text.size
    if piece.must_stay_whole and start < kept < end { return "{whole[..start]}…" }
    start = end + " ".size
  }

  "{whole[..kept]}…"
}

// Each text gets half of the columns, and whatever the other doesn't need, but at least one.
pub fn share(first: Str, second: Str, columns: Int) -> (Text, Text) {
  half = max(columns / 2, 1)
  shortened = tui.truncate(second, max(columns - tui.display_width(first), half))
  (tui.truncate(first, max(columns - tui.display_width(shortened), 1)), shortened)
}
