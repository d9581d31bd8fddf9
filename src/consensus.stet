// What the plants in a column have in common. Only known letters vote.
import ./alignment { Alignment }
import ./letters { Base, Letter }

pub data Summary {
  // The commonest letter. A tie is the IUPAC code for all the tied letters, and a dash means that
  // no letter is known.
  letter: Letter,
  // How many plants have the commonest letter, or in a tie, any one of the tied letters.
  agreeing: Size,
  known: Size,
} where agreeing <= known

pub spec fn votes(cells: [Letter], base: Base) -> Int { cells.count(cell => cell.base == base) }

// Whether some plant has this base, and no other base is more common.
pub spec fn is_commonest(cells: [Letter], base: Base) -> Bool {
  votes(cells, base) > 0 and every other: Base { votes(cells, other) <= votes(cells, base) }
}

pub spec fn is_tied(cells: [Letter]) -> Bool {
  any one: Base {
    any other: Base {
      one != other and is_commonest(cells, one) and is_commonest(cells, other)
    }
  }
}

pub fn count(cells: [Letter], base: Base) -> Size { cells.count(cell => cell.base == base) }

pub fn summarize(cells: [Letter]) -> Summary {
  claim every base: Base { result.letter.may_be(base) == is_commonest(cells, base) }

  // No letter is shown as the winner unless it beats every other outright.
  claim if result.letter.base is some(winner) {
    every other: Base {
      other == winner or votes(cells, other) < votes(cells, winner)
    }
  }

  // The percentages and the bars come from these two counts.
  claim result.known == cells.count(cell => cell.base is not none)
  claim every base: Base { votes(cells, base) <= result.agreeing }
  claim any base: Base { votes(cells, base) == result.agreeing }

  claim result.is_tie() == is_tied(cells)
  claim (result.letter == :dash) == (result.known == 0)
  claim if result.letter.base == :t { (result.letter == :u) == not cells.has(:t) }

  (a, c, g, t) = (count(cells, :a), count(cells, :c), count(cells, :g), count(cells, :t))
  most = max(max(a, c), max(g, t))
  if most == 0 { return Summary { letter: :dash, agreeing: 0, known: 0 } }
  code = letters.code_for(a == most, c == most, g == most, t == most)
  Summary { letter: as_spelled_in(cells, code), agreeing: most, known: a + c + g + t }
}

// RNA has U in place of T.
fn as_spelled_in(cells: [Letter], letter: Letter) -> Letter {
  if letter == :t and not cells.has(:t) { :u } else { letter }
}

// Returns a column's commonest letters, of which a tie has several.
pub fn commonest(cells: [Letter]) -> List<Letter> {
  claim every base: Base {
    result.any(letter => letter.base == base) == is_commonest(cells, base)
  }

  // No letter is named that the plants don't have.
  claim every letter in result { letter.base is not none and cells.has(letter) }

  // A base that has a vote is in the column, in one spelling or the other.
  prove every base: Base {
    votes(cells, base) == 0 or any cell in cells { cell.base == base }
  }

  code = summarize(cells).letter
  bases: List<Letter> = [:a, :c, :g, as_spelled_in(cells, :t)]
  bases.filter(letter => letter.base is some(base) and code.may_be(base))
}

pub fn Summary.is_tie(self) -> Bool { @letter != :dash and @letter.base is none }

// The share of the known letters that are the commonest. It rounds down, so that 100% means all.
pub fn Summary.percent(self) -> Int {
  require @known > 0
  claim result * @known <= @agreeing * 100 < (result + 1) * @known
  claim (result == 100) == (@agreeing == @known)

  @agreeing * 100 / @known
}

// Whether this letter is the usual one, and so may be dimmed. A tie has no usual letter, and
// dimming both sides of one would hide the columns that differ most.
pub fn Summary.matches(self, letter: Letter) -> Bool {
  letter.base is not none and letter.base == @letter.base
}

pub proof fn only_the_outright_winner_is_dimmed(cells: [Letter], letter: Letter) {
  claim summarize(cells).matches(letter)
    == (letter.base is some(base)
      and every other: Base { other == base or votes(cells, other) < votes(cells, base) })
}

// Whether these are the summaries of every column, for all of the plants in these rows.
pub spec fn is_profile_of(summaries: [Summary], aligned: Alignment, rows: [Size]) -> Bool {
  aligned.has_rows(rows)
    and summaries.size == aligned.width
    and every column, summary in summaries { summary == summarize(aligned.cells(rows, column)) }
}

// Summarizes each column, for the plants in these rows.
pub fn profile(aligned: Alignment, rows: [Size]) -> List<Summary> {
  require every row in rows { row < aligned.plants.size }
  claim is_profile_of(result, aligned, rows)

  List.filled_by(aligned.width, column => summarize(aligned.cells(rows, column)))
}
