// Plants whose letters are lined up in columns. Rows and columns count from 0 in the code, and from
// 1 on the screen.
import ./letters { Letter }

pub data Plant { name: Text, letters: List<Letter> }

pub type Alignment { pub readonly plants: List<Plant>, pub readonly width: Size }
  claim @plants.size > 0 and @width > 0
  claim every plant in @plants { plant.letters.size == @width }

pub type NotAligned =
  | no_letters
  | uneven(name: Text, width: Size, first_name: Text, first_width: Size)

pub fn NotAligned.message(self) -> Text {
  match self {
    :no_letters => "it has no sequences"
    :uneven(name, width, first_name, first_width) => {
      columns = width.with_noun("column", "columns")
      "it isn't aligned: {name} has {columns}, but {first_name} has {first_width}"
    }
  }
}

pub fn Alignment.new(take plants: List<Plant>) -> Alignment {
  claim if succeeds { result.plants == old plants }
  claim succeeds
    == ((old plants).first() is some(first)
      and first.letters.size > 0
      and every plant in old plants { plant.letters.size == first.letters.size })

  if plants.is_empty() { fail NotAligned.no_letters }
  width = plants[0].letters.size
  if plants.first_where(plant => plant.letters.size != width) is some(odd) {
    fail NotAligned.uneven(odd.name, odd.letters.size, plants[0].name, width)
  }

  if width == 0 { fail NotAligned.no_letters }
  Alignment { plants, width }
}

pub spec fn Alignment.has_rows(self, rows: [Size]) -> Bool {
  every row in rows { row < @plants.size }
}

pub fn Alignment.all_rows(self) -> List<Size> {
  claim result.size == @plants.size and every index, row in result { row == index }

  List.filled_by(@plants.size, row => row)
}

pub fn Alignment.all_columns(self) -> List<Size> {
  claim result.size == @width and every index, column in result { column == index }

  List.filled_by(@width, column => column)
}

// The rows that still count once some plants are set aside.
pub fn without(rows: [Size], aside: [Size]) -> List<Size> {
  claim every row: Size { result.has(row) == (rows.has(row) and not aside.has(row)) }

  rows.filter(row => not aside.has(row))
}

// Returns what the plants in these rows have in one column.
pub fn Alignment.cells(self, rows: [Size], column: Size) -> List<Letter> {
  require column < @width and every row in rows { row < @plants.size }
  claim result.size == rows.size
  claim every index, row in rows { result[index] == @plants[row].letters[column] }

  rows.map(row => @plants[row].letters[column])
}
