// Adds up, over the columns that nearly separate, which plants keep them from doing so.
import ./alignment { Alignment }
import ./near
import ./samples { Membership }

// A plant, how many columns it's a suspect in, and the first of them.
pub data Suspect { row: Size, count: Size, first_column: Size }

// Lists each suspect in these columns once. The one with the most columns is first, and ties are in
// the file's order.
pub fn rank(aligned: Alignment, members: [Membership], columns: [Size]) -> List<Suspect> {
  var tallies =
    List.filled_by(aligned.plants.size, row => Suspect { row, count: 0, first_column: 0 })
  for column in columns {
    for row in near.suspects(samples.in_column(aligned, members, column)) {
      edit tally = tallies[row]
      if tally.count == 0 { tally.first_column = column }
      tally.count += 1
    }
  }

  tallies.filter(tally => tally.count > 0).sorted_by(tally => -tally.count)
}
