// Browses 500 sequences, each as long as a chloroplast genome, in the built program.
import exec
import io
import random
import settings
import ./driver

const width = 150_000

// The odd plants start with 30 dashes, and have a G in column 149,000, where the even ones have an
// A. Columns 1,001 to 148,000 would separate them too, but for plant7 and some misread letters.
fn write_files() {
  var rng = random.new(1), fasta = List<u8>(), groups = ""
  ancestor = List.filled_by(width, _ => "ACGT"[rng.below(4)])
  for number in 0..500 {
    is_odd = number % 2 == 1
    var letters = copy ancestor
    if is_odd and number != 7 {
      for edit letter in letters[1000..148_000] {
        letter = if letter == 'A' { 'C' } else { 'A' }
      }
    }

    for _ in 0..if number == 7 { 0 } else { 200 } {
      letters[rng.below(width)] = "ACGTN"[rng.below(5)]
    }

    letters[149_000 - 1] = if is_odd { 'G' } else { 'A' }
    if is_odd {
      for edit letter in letters[..30] { letter = '-' }
    }

    fasta.extend(concat([">plant{number}\n", letters, "\n"]))
    groups.add("plant{number},{if is_odd { "odd" } else { "even" }}\n")
  }

  io.save("large.fasta", fasta)
  io.save("large.csv", groups)
}

fn main() {
  write_files()
  program = settings.program("PROGRAM") else panic("PROGRAM isn't set")
  :started(child) = exec.start("{program} large.fasta large.csv", driver.on_terminal())
    else panic("it didn't start")

  driver.play(child, [
    ("", "500 plants × 150,000 columns"),
    ("n", "column 149000: tie between A and G (A×250 G×250)"),
    ("j", "G at position 148970 of 149970 in plant1"),
    ("---------", "1000 to a cell"),
    ("G", "in plant499"),
    ("p100000\r", "column 100030:"),
    ("2plant1\r", "55 plants are in both"),
    ("w/PLANT4\r", "position 100030 of 150000 in plant4"),
    ("2odd\rt99\rm", "◇   1001      1001"),
    ("\x1b[F\r", "◆ separates (1 of 1): even A×250 | odd G×250"),
    ("s", "147000  plant7"),
    ("\r", "at position 971 of 149970 in plant7"),
    ("xc149000\r", "even A×250 | odd G×249"),
    ("X", "◆ separates (1 of 1): even A×250 | odd G×250"),
    ("e251\r", "doesn't separate (0 columns do): even A×250 | odd G×250"),
    ("n", "No column separates these groups."),
    ("e250\r", "◆ separates (1 of 1): even A×250 | odd G×250"),
    ("---------", "1000 to a cell · min 250 per group"),
  ])
}
