// Finds the columns that would separate two groups but for a few plants, and which plants those
// are.
//
// A column separates when the four bases can be split between the groups, so that no plant shows a
// sign of a base that belongs to the other side. Each split thus has its misfits, and all of them
// have to go. So the search is among the splits, and not among the far more numerous sets of
// plants.
import ./comparison { Side }
import ./letters { Base, Letter }
import ./samples { Sample, Tally }

// A split is written as the code for the first group's bases. The second group gets the rest.
const splits: List<Letter> = [:a, :c, :g, :t, :r, :y, :s, :w, :k, :m, :b, :d, :h, :v]

// The bases that a letter is a sign of, as a bit each for A, C, G and T.
table signs(letter: Letter) -> u8 {
  :a                      => 0b1000
  :c                      => 0b0100
  :g                      => 0b0010
  :t or :u                => 0b0001
  :r                      => 0b1010
  :y                      => 0b0101
  :s                      => 0b0110
  :w                      => 0b1001
  :k                      => 0b0011
  :m                      => 0b1100
  :b                      => 0b0111
  :d                      => 0b1011
  :h                      => 0b1101
  :v                      => 0b1110
  :n or :missing or :dash => 0b0000
}

fn is_misfit(sample: Sample, split: Letter) -> Bool {
  foreign: u8 = match sample.membership {
    :neither => 0b0000
    :first => ~signs(split)
    :second => signs(split)
    :both => 0b1111
  }

  (signs(sample.letter) & foreign) != 0
}

// Whether a group keeps more than half of its known letters without the misfits.
fn can_spare(tally: Tally, split: Letter, side: Side) -> Bool {
  kept = tally.count(sample => sample.is_known_on(side) and not is_misfit(sample, split))
  2 * kept > tally.count(sample => sample.is_known_on(side))
}

// How many misfits this split has. Returns none if a group can't spare them.
fn cost(tally: Tally, split: Letter) -> Size? {
  if not can_spare(tally, split, :first) or not can_spare(tally, split, :second) { return none }
  tally.count(sample => is_misfit(sample, split))
}

fn least_cost(tally: Tally) -> Size? { splits.filter_map(split => cost(tally, split)).min() }

// The fewest plants that this column separates without, which is 0 if it already does. Returns none
// if it can't while each group keeps more than half of its known letters.
pub fn fewest(column: [Sample]) -> Size? { least_cost(Tally.of(column)) }

// The rows of the plants that are in any smallest set that this column separates without.
pub fn suspects(column: [Sample]) -> List<Size> {
  tally = Tally.of(column)
  least = least_cost(tally) else return []
  best = splits.filter(split => cost(tally, split) == least)
  blamed = tally.kinds.filter(kind => best.any(split => is_misfit(kind, split)))
  List<Size>.filled_by(column.size, row => row).filter(row => blamed.has(column[row]))
}
