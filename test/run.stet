// Opens README.md's example in the built program.
import exec
import io
import settings
import ./driver

fn main() {
  io.save("trees.fasta", ">oak_1\nAC--GTAC\n>oak_2\nAC--GTAT\n>ash_1\nACTTGCAC\n>ash_2\nACTTGCNC\n")
  io.save("trees.csv", "oak_1,hill\noak_2,hill\nash_1,fen\nash_2,fen\n")
  program = settings.program("PROGRAM") else panic("PROGRAM isn't set")
  :started(child) = exec.start("{program} trees.fasta trees.csv", driver.on_terminal())
    else panic("it didn't start")

  driver.play(child, [
    ("", "4 plants × 8 columns"),
    ("n", "T at position 4 of 6 in oak_1"),
    ("/ash_2\rp4\r", "column 4: 100% agree on T"),
  ])
}
