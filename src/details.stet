// The lines under the grid, which say in words what's at the cursor.
import extra/tui { Run }
import ./app { App }
import ./bands { Grade }
import ./consensus
import ./counts
import ./naming
import ./numbering
import ./theme

// Where the cursor is, in the current plant's own numbering. The name is last, as it may be long.
pub fn plant_line(state: App) -> Text {
  plant = state.plant()
  length = numbering.length(plant.letters)
  before = numbering.length(plant.letters[..state.column])
  place = if numbering.position_at(plant.letters, state.column) is some(position) {
    "{plant.letters[state.column].symbol} at position {position} of {length}"
  } else if length == 0 {
    "only dashes"
  } else if before == 0 {
    "dash before position 1"
  } else {
    "dash after position {before} of {length}"
  }

  "{place} in {naming.as_shown(plant.name)}"
}

pub fn column_line(state: App, columns: Size) -> Text {
  cells = state.alignment.cells(state.counted(), state.column)
  summary = state.profile.value[state.column]
  verdict = if summary.known == 0 {
    "no known letter"
  } else if summary.is_tie() {
    "tie between {consensus.commonest(cells).map(letter => letter.symbol).join(" and ")}"
  } else {
    "{summary.percent()}% agree on {summary.letter.symbol}"
  }

  counts.in_brackets("column {state.column + 1}: {verdict}", cells, columns)
}

// Says whether this column separates the groups. Returns none until both are chosen.
pub fn groups_line(state: App, columns: Size) -> Text? {
  first = try state.comparison.on(:first)
  second = try state.comparison.on(:second)
  separating = state.comparison.separating
  total = separating.count(it => it)
  shared = first.counted.count(row => second.counted.has(row))
  verdict = if separating[state.column] {
    "◆ separates ({separating[..=state.column].count(it => it)} of {total})"
  } else if state.near_miss(state.column) is some(fewest) {
    "◇ separates without {fewest.with_noun("plant", "plants")}"
  } else {
    "doesn't separate ({total.with_noun("column does", "columns do")})"
  }

  overlap = if shared > 0 { ", {shared.with_noun("plant is", "plants are")} in both" } else { "" }
  counts.of_both_groups("{verdict}{overlap}:", state, state.column, columns)
}

// Says what the bars mean.
pub fn legend() -> List<Run> {
  var runs = List<Run>()
  for grade in Grade.all {
    mark = theme.bar(grade)
    share = match grade {
      :perfect => "all agree"
      :high | :fair | :low => "{grade.least_percent}%+"
      :poor => "fewer"
    }

    runs.append([Run { text: mark.symbol, style: mark.style }, Run { text: " {share}  " }])
  }

  runs + [Run { text: "{theme.bar(none).symbol} no known letters" }]
}
