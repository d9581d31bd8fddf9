// A column as the search for suspects sees it: each plant's letter, and which groups it's in.
import ./alignment { Alignment }
import ./comparison { Side }
import ./letters { Letter }

pub type Membership = neither | first | second | both

pub data Sample { letter: Letter, membership: Membership }

pub fn Sample.is_on(self, side: Side) -> Bool {
  match side {
    :first => @membership is :first | :both
    :second => @membership is :second | :both
  }
}

pub fn Sample.is_known_on(self, side: Side) -> Bool { @is_on(side) and @letter.base is not none }

table Membership.of(in_first: Bool, in_second: Bool) -> Membership {
  false | false => :neither
  true  | false => :first
  false | true  => :second
  true  | true  => :both
}

// Says for each plant which of these two lists of rows it's in.
pub fn memberships(aligned: Alignment, first: [Size], second: [Size]) -> List<Membership> {
  List.filled_by(aligned.plants.size, row => Membership.of(first.has(row), second.has(row)))
}

pub fn in_column(aligned: Alignment, members: [Membership], column: Size) -> List<Sample> {
  require members.size == aligned.plants.size and column < aligned.width

  List.filled_by(members.size, row => {
    Sample { letter: aligned.plants[row].letters[column], membership: members[row] }
  })
}

const kind_count = Letter.all.size * Membership.all.size

fn Sample.index(self) -> Size { Int(@letter) * Membership.all.size + Int(@membership) }

// How many there are of each kind of sample. A column of hundreds of plants has only a few kinds.
pub type Tally { pub readonly kinds: List<Sample>, counts: [Size; kind_count] }

pub fn Tally.of(column: [Sample]) -> Tally {
  var kinds = List<Sample>(), counts: [Size; kind_count] = [0; kind_count]
  for sample in column {
    if counts[sample.index()] == 0 { kinds.push(sample) }
    counts[sample.index()] += 1
  }

  Tally { kinds, counts }
}

// How many of the samples pass this test.
pub fn Tally.count(self, passes: fn(Sample) -> Bool) -> Size {
  @kinds.sum(kind => if passes(kind) { @counts[kind.index()] } else { 0 })
}
