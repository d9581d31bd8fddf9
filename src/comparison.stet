// The two groups that the user has chosen, and what's worked out about them when she chooses.
import ./alignment { Alignment }
import ./consensus { Summary }
import ./groups { Group }
import ./separation

pub table Side | tag: Str {
  first        | "1"
  second       | "2"
}

pub data Chosen { group: Group, profile: List<Summary> }

pub data Comparison { first: Chosen?, second: Chosen?, separating: List<Bool> }

spec fn has_own_profile(choice: Chosen?, aligned: Alignment) -> Bool {
  if choice is some(chosen) {
    consensus.is_profile_of(chosen.profile, aligned, chosen.group.rows)
  }
}

// Whether the profiles and `separating` are right for these groups. No column separates until both
// are chosen.
pub spec fn Comparison.is_up_to_date(self, aligned: Alignment) -> Bool {
  has_own_profile(@first, aligned)
    and has_own_profile(@second, aligned)
    and @separating.size == aligned.width
    and if @first is some(one) and @second is some(other) {
      every column, is_separating in @separating {
        is_separating == separation.separates(
          aligned.cells(one.group.rows, column),
          aligned.cells(other.group.rows, column),
        )
      }
    } else {
      not @separating.has(true)
    }
}

pub fn Comparison.new(aligned: Alignment, take first: Chosen?, take second: Chosen?) -> Comparison {
  proved require has_own_profile(first, aligned) and has_own_profile(second, aligned)
  claim result.is_up_to_date(aligned)
  claim result.first == old first and result.second == old second

  separating = if first is some(one) and second is some(other) {
    separation.by_column(aligned, one.group.rows, other.group.rows)
  } else {
    List.filled(aligned.width, false)
  }

  Comparison { first, second, separating }
}

pub fn Comparison.choosing(self, aligned: Alignment, side: Side, take group: Group) -> Comparison {
  proved require @is_up_to_date(aligned)
  claim result.is_up_to_date(aligned)
  claim result.on(side) is some(chosen) and chosen.group == old group
  claim every other: Side { other == side or result.on(other) == @on(other) }

  chosen = Chosen { profile: consensus.profile(aligned, group.rows), group }
  match side {
    :first => Comparison.new(aligned, chosen, copy @second)
    :second => Comparison.new(aligned, copy @first, chosen)
  }
}

pub fn Comparison.on(self, side: Side) -> read Chosen? {
  match side {
    :first => @first
    :second => @second
  }
}

// The sides whose group has the plant in this row.
pub fn Comparison.sides_of(self, row: Size) -> List<Side> {
  Side.all.filter(side => @on(side) is some(chosen) and chosen.group.rows.has(row))
}
