// What each cell of the grid shows. These functions are given the cell's columns and know nothing
// of the window, so panning can't change an answer. Their claims go back to the plants' letters.
import ./alignment { Alignment }
import ./app { App }
import ./bands
import ./comparison { Side }
import ./consensus
import ./letters { Letter }
import ./theme { Mark }
import ./window { Span }

// Whether this is the consensus of these letters, highlighted if and only if they tie.
spec fn shows_consensus(mark: Mark, cells: [Letter]) -> Bool {
  mark.symbol == consensus.summarize(cells).letter.symbol
    and mark.style.reverse == consensus.is_tied(cells)
}

// Whether, in these columns, all the known letters of the plants in these rows are the commonest.
spec fn is_unanimous(aligned: Alignment, rows: [Size], columns: Span) -> Bool {
  every column in columns.first..columns.end {
    summary = consensus.summarize(aligned.cells(rows, column))
    summary.agreeing == summary.known
  }
}

pub fn for_consensus(state: App, column: Size) -> Mark {
  require column < state.alignment.width
  claim shows_consensus(result, state.alignment.cells(state.counted(), column))

  theme.consensus_mark(state.profile.value[column])
}

pub fn for_agreement(state: App, columns: Span) -> Mark {
  require columns.first < columns.end <= state.alignment.width
  claim if result == theme.bar(:perfect) { is_unanimous(state.alignment, state.counted(), columns) }

  theme.bar(bands.agreement(state.profile.value[columns.first..columns.end]))
}

pub fn for_coverage(state: App, columns: Span) -> Mark {
  summaries = state.profile.value[columns.first..columns.end]
  theme.bar(bands.coverage(summaries, state.counted().size))
}

// A group's own consensus or, zoomed out, its own agreement.
pub fn for_group(state: App, side: Side, columns: Span) -> Mark {
  require columns.first < columns.end <= state.alignment.width
  claim state.comparison.on(side) is some(chosen)
    and if state.scale == 1 {
      shows_consensus(result, state.alignment.cells(chosen.counted, columns.first))
    } else {
      result == theme.bar(bands.agreement(chosen.profile[columns.first..columns.end]))
        and if result == theme.bar(:perfect) {
          is_unanimous(state.alignment, chosen.counted, columns)
        }
    }

  chosen = state.comparison.on(side) else panic("only a chosen group has a row")
  if state.scale == 1 { return theme.consensus_mark(chosen.profile[columns.first]) }
  theme.bar(bands.agreement(chosen.profile[columns.first..columns.end]))
}

// ◆ if one of these columns separates the groups, or else ◇ if one nearly does.
pub fn for_separation(state: App, columns: Span) -> Mark? {
  require columns.first < columns.end <= state.alignment.width
  claim if any column in columns.first..columns.end { state.comparison.separating[column] } {
    result is some(mark) and mark.symbol == "◆"
  } else if any column in columns.first..columns.end { state.near_miss(column) is not none } {
    result is some(mark) and mark.symbol == "◇"
  } else {
    result is none
  }

  if state.comparison.separating[columns.first..columns.end].has(true) {
    return Mark { symbol: "◆", style: theme.separating }
  }

  for column in columns.first..columns.end {
    if state.near_miss(column) is not none {
      return Mark { symbol: "◇", style: theme.nearly_separating }
    }
  }

  none
}

// A plant's letter or, zoomed out, its likeness to the consensus.
pub fn for_plant(state: App, row: Size, columns: Span) -> Mark {
  require row < state.alignment.plants.size and columns.first < columns.end <= state.alignment.width
  claim if state.scale == 1 {
    result.symbol == state.alignment.plants[row].letters[columns.first].symbol
  }

  // No letter is faint unless dimming is on and it matches.
  claim if result.style.dim {
    every column in columns.first..columns.end {
      letter = state.alignment.plants[row].letters[column]
      cells = state.alignment.cells(state.counted(), column)
      letter == :dash or (state.dims_matches and consensus.summarize(cells).matches(letter))
    }
  }

  own = state.alignment.plants[row].letters[columns.first..columns.end]
  likeness = bands.likeness(own, state.profile.value[columns.first..columns.end])
  (mark, cursor_style) = if state.scale == 1 {
    (theme.letter_mark(own[0]), theme.selected)
  } else if likeness.grade is none and own.any(cell => cell != :dash) {
    // Letters that aren't known may well differ, so their dot isn't faint like that of a gap.
    (Mark { ..theme.bar(none), style: theme.plain }, theme.selected_bar)
  } else {
    (theme.bar(likeness.grade), theme.selected_bar)
  }

  if row == state.row and columns.has(state.column) { return Mark { ..mark, style: cursor_style } }
  if state.dims_matches and likeness.is_usual { Mark { ..mark, style: theme.faint } } else { mark }
}
