// Opens README.md's examples in the built program.
import exec
import io
import settings
import ./driver

fn open(fasta: Str, groups: Str) -> exec.Child {
  io.save("plants.fasta", fasta)
  io.save("groups.csv", groups)
  program = settings.program("PROGRAM") else panic("PROGRAM isn't set")
  :started(child) = exec.start("{program} plants.fasta groups.csv", driver.on_terminal())
    else panic("it didn't start")

  child
}

fn browse_trees() {
  fasta = ">oak_1\nAC--GTAC\n>oak_2\nAC--GTAT\n>ash_1\nACTTGCAC\n>ash_2\nACTTGCNC\n"
  driver.play(open(fasta, "oak_1,hill\noak_2,hill\nash_1,fen\nash_2,fen\n"), [
    ("", "4 plants × 8 columns"),
    ("n", "T at position 4 of 6 in oak_1"),
    ("", "column 6: tie between C and T (C×2 T×2)"),
    ("", "◆ separates (1 of 1): hill T×2 | fen C×2"),
    ("/ash_2\rp4\r", "column 4: 100% agree on T"),
  ])
}

fn find_mislabeled_oak() {
  fasta = ">h1\n-CGAT\n>h2\nACGAC\n>h3\nACGAT\n>h4\nAT-GT\n>f1\nATAGC\n>f2\nATAGC\n>f3\nATARC\n"
  driver.play(open(fasta, "h1,hill\nh2,hill\nh3,hill\nh4,hill\nf1,fen\nf2,fen\nf3,fen\n"), [
    ("", "▼◇◆◇◇"),
    ("m", "hill T×3 C×1 | fen C×3"),
    ("\x1b", "▼◇◆◇◇"),
    ("s", "2  h4"),
    ("\r", "◇ separates without 1 plant: hill C×3 T×1 | fen T×3"),
    ("x", "◆ separates (1 of 2): hill C×3 | fen T×3"),
    ("X", "◇ separates without 1 plant"),
  ])
}

fn main() {
  browse_trees()
  find_mislabeled_oak()
}
