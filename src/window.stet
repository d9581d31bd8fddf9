// Which part of the alignment is on the screen.

pub type Count = Size where it >= 1

// How many cells the screen has for letters.
pub data Room { columns: Count, rows: Count }

// The items from `first` up to, but not including, `end`.
pub data Span { first: Size, end: Size }

pub fn Span.has(self, item: Size) -> Bool { @first <= item < @end }

// Whether there are spans, all within `total` items, and each starts where the one before it ends.
pub spec fn is_unbroken(spans: [Span], total: Int) -> Bool {
  spans.size > 0
    and (every span in spans { span.first < span.end <= total })
    and every index in 1..spans.size { spans[index].first == spans[index - 1].end }
}

// At a scale of 1, a band is a column.
pub data Window { bands: Span, rows: Span }

// Returns the items to show out of `total`, starting as near to `wanted` as the cursor allows. If
// nothing is wanted, the cursor goes in the middle.
pub fn span_in_view(wanted: Int?, cursor: Size, room: Count, total: Size) -> Span {
  require cursor < total

  // The cursor is in view, and no room is wasted.
  claim result.first <= cursor < result.end <= total
  claim result.end - result.first == min(room, total)

  size = min(room, total)
  first =
    (wanted else (cursor - size / 2)).clamp(max(cursor - size + 1, 0), min(cursor, total - size))
  Span { first, end: first + size }
}

expect span_in_view(none, 50, 10, 100) == Span { first: 45, end: 55 }

test "the window moves only as far as it has to" {
  expect span_in_view(20, 25, 10, 100) == Span { first: 20, end: 30 }
  expect span_in_view(20, 30, 10, 100) == Span { first: 21, end: 31 }
  expect span_in_view(20, 19, 10, 100) == Span { first: 19, end: 29 }
  expect span_in_view(98, 99, 10, 100) == Span { first: 90, end: 100 }
  expect span_in_view(-4, 1, 10, 3) == Span { first: 0, end: 3 }
}
