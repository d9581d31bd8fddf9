// Adds up, over the columns that nearly separate, which plants keep them from doing so.
import ./alignment { Alignment }
import ./near
import ./samples { Membership }
import ./separation { Minimum }

// A plant, how many columns it's a suspect in, and the first of them.
pub data Suspect { row: Size, count: Size, first_column: Size }

// In how many of these columns the plant in this row is a suspect.
pub spec fn times_suspected(
  aligned: Alignment,
  members: [Membership],
  columns: [Size],
  row: Size,
  minimum: Minimum,
) -> Int {
  columns.count(column => {
    column < aligned.width
      and members.size == aligned.plants.size
      and near.suspects(samples.in_column(aligned, members, column), minimum).has(row)
  })
}

// Lists each suspect in these columns once. The one with the most columns is first, and ties are in
// the file's order.
pub fn rank(
  aligned: Alignment,
  members: [Membership],
  columns: [Size],
  minimum: Minimum,
) -> List<Suspect> {
  claim result.all_distinct(suspect => suspect.row)
  claim every row in 0..aligned.plants.size {
    result.any(suspect => suspect.row == row)
      == (times_suspected(aligned, members, columns, row, minimum) > 0)
  }

  claim every suspect in result {
    suspect.row < aligned.plants.size
      and suspect.count == times_suspected(aligned, members, columns, suspect.row, minimum)
  }

  var tallies =
    List.filled_by(aligned.plants.size, row => Suspect { row, count: 0, first_column: 0 })
  for done, column in columns {
    invariant every row, tally in tallies {
      tally.row == row
        and tally.count == times_suspected(aligned, members, columns[..done], row, minimum)
    }

    blame(edit tallies, near.suspects(samples.in_column(aligned, members, column), minimum), column)
  }

  tallies.filter(tally => tally.count > 0).sorted_by(tally => -tally.count)
}

// Counts one more column against the plants in these rows.
fn blame(edit tallies: [Suspect], rows: [Size], column: Size) {
  proved require rows.all_distinct(row => row)
  claim every row, tally in tallies {
    tally.row == (old tallies)[row].row
      and tally.count == (old tallies)[row].count + Int(rows.has(row))
  }

  for row in rows {
    edit tally = tallies[row]
    if tally.count == 0 { tally.first_column = column }
    tally.count += 1
  }
}
