// Ends a line with the counts of a column's letters, such as "A×3 G×1", in the room that there is.
import ./app { App }
import ./comparison { Side }
import ./fitting { Piece }
import ./letters { Letter }
import ./naming

// Counts each kind of letter, with the commonest first. A count must stay whole, since a part of
// T×15 would read as T×1.
fn census(cells: [Letter]) -> List<Piece> {
  if cells.is_empty() { return [Piece { text: "no plants" }] }
  Letter.all
    .map(letter => (letter, cells.count(cell => cell == letter)))
    .filter(((_, count)) => count > 0)
    .sorted_by(((_, count)) => -count)
    .map(((letter, count)) => Piece { text: "{letter.symbol}×{count}", must_stay_whole: true })
}

// Ends a line with the counts of these cells, in brackets.
pub fn in_brackets(start: Str, cells: [Letter], columns: Size) -> Text {
  var counts = census(cells)
  counts[0].text.insert(0, "(")
  counts[counts.size - 1].text.add(")")
  fitting.line([Piece { text: start }] + counts, columns)
}

// Ends a line with both groups' names and counts in a column. If the line is too long, the names
// give way first, since the counts say how much a marker rests on.
pub fn of_both_groups(start: Str, state: App, column: Size, columns: Size) -> Text {
  (first, second) = (GroupCounts.of(state, :first, column), GroupCounts.of(state, :second, column))
  spare = columns - fitting.width(layout(start, ("", ""), first.counts, second.counts))
  names = fitting.share(first.name, second.name, spare)
  fitting.line(layout(start, names, first.counts, second.counts), columns)
}

type GroupCounts { name: Text, counts: List<Piece> }

fn GroupCounts.of(state: App, side: Side, column: Size) -> GroupCounts {
  chosen = state.comparison.on(side) else panic("both groups are chosen")
  cells = state.alignment.cells(chosen.counted, column)
  GroupCounts { name: naming.as_shown(chosen.group.name), counts: census(cells) }
}

fn layout(start: Str, names: (Text, Text), first: [Piece], second: [Piece]) -> List<Piece> {
  [Piece { text: start }, Piece { text: names.0 }]
    + first
    + [Piece { text: "|" }, Piece { text: names.1 }]
    + second
}
