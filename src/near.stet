// Finds the columns that would separate two groups but for a few plants, and which plants those
// are.
//
// A column separates when the four bases can be split between the groups, so that no plant shows a
// sign of a base that belongs to the other side. Each split thus has its misfits, and all of them
// have to go. So the search is among the splits, and not among the far more numerous sets of
// plants.
import ./alignment { Alignment }
import ./letters { Base, Letter }

// A split is written as the code for the first group's bases. The second group gets the rest.
const splits: List<Letter> = [:a, :c, :g, :t, :r, :y, :s, :w, :k, :m, :b, :d, :h, :v]

// The rows of two groups, and for each plant in the alignment, whether it's among them.
pub type Pair {
  pub readonly first: List<Size>,
  pub readonly second: List<Size>,
  in_first: List<Bool>,
  in_second: List<Bool>,
}

pub fn Pair.new(aligned: Alignment, first: [Size], second: [Size]) -> Pair {
  Pair {
    first,
    second,
    in_first: List.filled_by(aligned.plants.size, row => first.has(row)),
    in_second: List.filled_by(aligned.plants.size, row => second.has(row)),
  }
}

// Whether this letter is a sign of a base that the split gives to the first group, or doesn't.
fn shows(letter: Letter, split: Letter, is_firsts: Bool) -> Bool {
  not letter is :n | :missing
    and Base.all.any(base => letter.may_be(base) and split.may_be(base) == is_firsts)
}

// `cells` has every plant's letter in one column.
fn Pair.is_misfit(self, cells: [Letter], split: Letter, row: Size) -> Bool {
  (@in_first[row] and shows(cells[row], split, false))
    or (@in_second[row] and shows(cells[row], split, true))
}

// Whether the group in these rows keeps more than half of its known letters without the misfits.
fn Pair.keeps_most(self, cells: [Letter], split: Letter, rows: [Size]) -> Bool {
  kept = rows.count(row => cells[row].base is not none and not @is_misfit(cells, split, row))
  2 * kept > rows.count(row => cells[row].base is not none)
}

// How many misfits this split has. Returns none if a group can't spare them.
fn Pair.cost(self, cells: [Letter], split: Letter) -> Size? {
  if not @keeps_most(cells, split, @first) or not @keeps_most(cells, split, @second) { return none }
  var count = 0
  for row in 0..cells.size {
    if @is_misfit(cells, split, row) { count += 1 }
  }

  count
}

// The fewest plants that this column separates without, which is 0 if it already does. Returns none
// if it can't while each group keeps more than half of its known letters.
pub fn Pair.fewest(self, aligned: Alignment, column: Size) -> Size? {
  cells = aligned.cells(aligned.all_rows(), column)
  splits.filter_map(split => @cost(cells, split)).min()
}

// The rows of the plants that are in any smallest set that this column separates without.
pub fn Pair.suspects(self, aligned: Alignment, column: Size) -> List<Size> {
  least = @fewest(aligned, column) else return []
  cells = aligned.cells(aligned.all_rows(), column)
  best = splits.filter(split => @cost(cells, split) == least)
  aligned.all_rows().filter(row => best.any(split => @is_misfit(cells, split, row)))
}
