// The two groups that the user has chosen, and what's worked out about them when she chooses or
// sets a plant aside.
import ./alignment { Alignment }
import ./consensus { Summary }
import ./groups { Group }
import ./near
import ./samples
import ./separation { Minimum }

pub table Side | tag: Str {
  first        | "1"
  second       | "2"
}

// The group keeps all of its plants, and `counted` has the rows of those that aren't set aside.
pub data Chosen { group: Group, counted: List<Size>, profile: List<Summary> }

pub data Comparison {
  first: Chosen?,
  second: Chosen?,
  // Which columns are ◆. They're just those whose `fewest` is 0, as `is_up_to_date` says. But every
  // key counts them across the whole alignment, and a list of Bools is far less to go through.
  separating: List<Bool>,
  // For each column, the fewest plants that it separates without, however many that is.
  fewest: List<Size?>,
}

spec fn has_own_profile(choice: Chosen?, aligned: Alignment, aside: [Size]) -> Bool {
  if choice is some(chosen) {
    chosen.counted == alignment.without(chosen.group.rows, aside)
      and consensus.is_profile_of(chosen.profile, aligned, chosen.counted)
  }
}

fn Chosen.new(aligned: Alignment, aside: [Size], take group: Group) -> Chosen {
  claim has_own_profile(result, aligned, aside) and result.group == old group

  counted = alignment.without(group.rows, aside)
  Chosen { profile: consensus.profile(aligned, counted), group, counted }
}

// Whether the profiles, `separating` and `fewest` are right for these groups and this minimum,
// without the plants that are aside. No column separates until both are chosen.
pub spec fn Comparison.is_up_to_date(
  self,
  aligned: Alignment,
  aside: [Size],
  minimum: Minimum,
) -> Bool {
  has_own_profile(@first, aligned, aside)
    and has_own_profile(@second, aligned, aside)
    and @separating.size == aligned.width
    and @fewest.size == aligned.width
    and (every column, count in @fewest { @separating[column] == (count == 0) })
    and if @first is some(one) and @second is some(other) {
      members = samples.memberships(aligned, one.counted, other.counted)
      every column, is_separating in @separating {
        is_separating
            == separation.separates_at(aligned, one.counted, other.counted, column, minimum)
          and @fewest[column] == near.fewest(samples.in_column(aligned, members, column), minimum)
      }
    } else {
      not @separating.has(true) and every count in @fewest { count is none }
    }
}

pub fn Comparison.new(
  aligned: Alignment,
  aside: [Size],
  minimum: Minimum,
  take first: Chosen?,
  take second: Chosen?,
) -> Comparison {
  proved require has_own_profile(first, aligned, aside) and has_own_profile(second, aligned, aside)
  claim result.is_up_to_date(aligned, aside, minimum)
  claim result.first == old first and result.second == old second

  fewest: List<Size?> = if first is some(one) and second is some(other) {
    near.by_column(aligned, one.counted, other.counted, minimum)
  } else {
    List.filled(aligned.width, none)
  }

  Comparison { first, second, separating: fewest.map(count => count == 0), fewest }
}

pub fn Comparison.choosing(
  self,
  aligned: Alignment,
  aside: [Size],
  minimum: Minimum,
  side: Side,
  take group: Group,
) -> Comparison {
  proved require @is_up_to_date(aligned, aside, minimum)
  claim result.is_up_to_date(aligned, aside, minimum)
  claim result.on(side) is some(chosen) and chosen.group == old group
  claim every other: Side { other == side or result.on(other) == @on(other) }

  chosen = Chosen.new(aligned, aside, group)
  match side {
    :first => Comparison.new(aligned, aside, minimum, chosen, copy @second)
    :second => Comparison.new(aligned, aside, minimum, copy @first, chosen)
  }
}

// Compares the same groups afresh, with these plants aside.
pub fn Comparison.recounting(
  self,
  aligned: Alignment,
  aside: [Size],
  minimum: Minimum,
) -> Comparison {
  claim result.is_up_to_date(aligned, aside, minimum)
  claim every side: Side { result.on(side)?.group == @on(side)?.group }

  first = @first.map(chosen => Chosen.new(aligned, aside, chosen.group))
  second = @second.map(chosen => Chosen.new(aligned, aside, chosen.group))
  Comparison.new(aligned, aside, minimum, first, second)
}

// Compares the same groups afresh, with this minimum. Their profiles don't depend on it.
pub fn Comparison.with_minimum(
  self,
  aligned: Alignment,
  aside: [Size],
  minimum: Minimum,
) -> Comparison {
  proved require has_own_profile(@first, aligned, aside)
    and has_own_profile(@second, aligned, aside)
  claim result.is_up_to_date(aligned, aside, minimum)
  claim every side: Side { result.on(side) == @on(side) }

  Comparison.new(aligned, aside, minimum, copy @first, copy @second)
}

pub fn Comparison.on(self, side: Side) -> read Chosen? {
  match side {
    :first => @first
    :second => @second
  }
}

pub fn Comparison.has_both(self) -> Bool { @first is not none and @second is not none }

// The sides whose group has the plant in this row.
pub fn Comparison.sides_of(self, row: Size) -> List<Side> {
  Side.all.filter(side => @on(side) is some(chosen) and chosen.group.rows.has(row))
}
