// The plants that several files of tests look at. Every test opens its plants by `opened`, or by a
// function here that writes the two files for it.
import ../app { App }
import ../fasta
import ../groups { Group }

// Takes what's in the two files. `more_groups` is for groups that no file could give, such as one
// with no plants, or with a line break in its name.
pub fn opened(
  contents: [u8],
  groups_file: [u8] = "",
  more_groups: [Group] = [],
  title: Str = "test.fasta",
) -> App {
  aligned = fasta.parse(contents)
  named = groups.parse(groups_file, aligned) + more_groups
  App.new(title, aligned, named)
}

// Takes each group's sequences, with spaces between them. The plants in hill are named h1, h2 and
// so on, and those in fen f1, f2 and so on.
pub fn hill_and_fen(hill: Str, fen: Str) -> App {
  var contents = "", members = ""
  for (group, sequences) in [("hill", hill), ("fen", fen)] {
    for index, letters in sequences.words().list() {
      contents.add(">{group[..1]}{index + 1}\n{letters}\n")
      members.add("{group[..1]}{index + 1},{group}\n")
    }
  }

  opened(contents, members)
}

// Returns the plants p1, p2 and so on. Each has only As, but for a G in the column of its number.
pub fn diagonal(plants: Size, width: Size) -> App {
  var contents = ""
  for row in 0..plants {
    contents.add(">p{row + 1}\n{"A".repeat(row)}G{"A".repeat(width - row - 1)}\n")
  }

  opened(contents)
}

pub fn long_plant() -> App { opened(">a\n{"ACGT".repeat(500)}", title: "a.fa") }

pub const gappy = ">oak\n--AC--GTACGTACGT--\n>ash\nTTACAAGTACGTACGTCC\n>elm\n------------------"

pub const tied = ">oak\nAAC-T\n>ash\nAAC-T\n>elm\nAGTNN\n>yew\nAGC--"

// Three groups, of which hill and fen are separated by columns 2 and 5.
pub fn woodland() -> App {
  opened(
    ">oak1\nAAC-TAT\n>oak2\nAAC-CAT\n>ash1\nAGCAGGT\n>ash2\nAGTA-RT\n>yew\nCAC-TAT",
    "oak1,hill\noak2,hill\nash1,fen\nash2,fen\nyew,yard",
  )
}

// h4 looks like a fen plant.
pub fn mislabeled() -> App { hill_and_fen("-CGAT ACGAC ACGAT AT-GT", "ATAGC ATAGC ATARC") }

// One column that would separate without four plants.
pub fn four_odd() -> App { hill_and_fen("A A A A A G G G G", "G G G") }

// Six plants of 200 columns. Columns 1 and 3 nearly separate, and column 4 does.
pub fn banded() -> App {
  [usual, early, late] =
    ["A", "GAGG", "AAAGAG"].map(start => start.pad_end(200, 'A')) else panic("there are three")

  hill_and_fen("{usual} {usual} {usual}", "{early} {early} {late}")
}

// The groups have fewer known letters in some columns than in others.
pub const ragged_fasta =
  ">h1\nACACTAA\n>h2\n-CACTAA\n>h3\n--ATTAA\n>h4\n--ANT-A\n>f1\nGTGACCA\n>f2\nGTGACCA\n>f3\nG-GA?YA"

pub fn ragged() -> App {
  opened(ragged_fasta, "h1,hill\nh2,hill\nh3,hill\nh4,hill\nf1,fen\nf2,fen\nf3,fen")
}

pub type Symbol = Int where 0 <= it < 8

// Returns the letters of six plants, p0 to p5. A long stretch is shared, so that there's room to
// pan.
pub fn six_plants(columns: [[Symbol; 6]]) -> List<Text> {
  List.filled_by(6, row => {
    own = columns.first_items(30).map(column => "{Char("AG-CTNAG"[column[row]])}").join("")
    "{own}ACGTTGCAAC-GGTCA{own}"
  })
}

// The first three plants' names end in x, and the others' in y.
pub fn tagged_fasta(rows: [Text]) -> Text {
  names = List.filled_by(rows.size, row => "p{row}{if row < 3 { "x" } else { "y" }}")
  List.filled_by(rows.size, row => ">{names[row]}\n{rows[row]}\n").join("")
}
