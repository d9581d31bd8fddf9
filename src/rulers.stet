// Which numbers the two rulers show.
import ./letters { Letter }
import ./numbering
import ./window { Count, Span }

const cells_per_label = 10

// Returns the round number, if any, in a cell that comes after the number `before` and ends with
// `last`.
fn label(before: Size, last: Size, scale: Count) -> Size? {
  claim if result is some(number) { before < number <= last }

  if before == 0 and last > 0 { return 1 }
  round = last - last % (cells_per_label * scale)
  if round > before { round } else { none }
}

// The upper ruler's number, if any, for the cell that shows these columns.
pub fn column_label(columns: Span, scale: Count) -> Size? {
  claim if result is some(number) { columns.has(number - 1) }

  label(columns.first, columns.end, scale)
}

// The lower ruler's number, if any, for each cell, in this plant's own numbering.
pub fn position_labels(own: [Letter], cells: [Span], scale: Count) -> List<Size?> {
  proved require window.is_unbroken(cells, own.size)

  // A number is one of the positions that the plant has in that cell, wherever the window starts.
  claim result.size == cells.size and every offset, shown in result {
    if shown is some(position) {
      numbering.without_dashes(own[..cells[offset].first]) < position
        and position <= numbering.without_dashes(own[..cells[offset].end])
    }
  }

  var labels = List<Size?>(), before = numbering.length(own[..cells[0].first])
  for offset, columns in cells {
    invariant offset == cells.size or before == numbering.without_dashes(own[..cells[offset].first])

    last = before + numbering.length(own[columns.first..columns.end])
    labels.push(label(before, last, scale))
    before = last
  }

  labels
}
