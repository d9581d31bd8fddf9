// These tests run the real main on a fake terminal. Time is simulated, so waiting takes no time.
import sockets { FakeSignals }
import system { FakeDisk, FakeEnv, FakeLog, FakeStdin, FakeStdout }
import unicode
import unix { FakeTerminal }

fn disk_with_alignment() -> FakeDisk {
  var disk = FakeDisk.new()
  disk.files["trees.fasta"] = copy ">oak\nAC-T\n>ash\nACGA\n".bytes
  disk
}

with Env = FakeEnv { vars: Map(), arguments: ["trees.fasta"] },
  Fs, Disk = disk_with_alignment(),
  Log = FakeLog.new(),
  Signals = FakeSignals.new(),
  Stdin = FakeStdin { input: [], stays_open: true },
  Stdout, Console = FakeStdout.new(),
  Terminal = FakeTerminal.new()

test "q quits, and the terminal is put back" {
  // If the q were lost, the program would rightly keep running.
  run_as_written()
  Stdin.after(2s, "q")
  expect main() == 0 and Terminal.mode is :normal
  expect Stdout.out.contains("2 plants")
}

test "Ctrl-C isn't a success" {
  run_as_written()
  Stdin.after(1s, "\x03")
  expect main() == 130
}

test "the terminal is put back after SIGTERM" {
  run_as_written()  // If the signal were lost, the program would rightly keep running.
  Signals.after(1s, :term)
  _ = main()
  expect Terminal.mode is :normal and Signals.exit_signal == :term
}

test "it says so if there's no terminal" {
  Terminal.attached = false
  expect main() == 1 and Log.lines.any(line => line.contains("can't use the terminal"))
}

test "a file that isn't aligned is refused, with the plant that's at fault" {
  run_as_written()
  Fs.files["trees.fasta"] = copy ">oak\nACGT\n>ash\nACG\n".bytes
  expect main() == 1
  expect Log.lines == ["seqview: trees.fasta: it isn't aligned: ash has 3 columns, but oak has 4"]
}

test "a missing file is reported" {
  run_as_written()
  Env.arguments = ["shrubs.fasta"]
  expect main() == 1 and Log.lines == ["seqview: shrubs.fasta: no such file or folder"]
}

test "a file that isn't aligned FASTA is refused, with the reason" {
  run_as_written()
  (contents, message) = each(
    ("", "it has no sequences"),
    ("CLUSTAL W\n", "line 1: expected > and a name, as in aligned FASTA"),
    (">a\nAé\n", "line 2: the byte 195 isn't a DNA or RNA letter, or a dash"),
  )
  Fs.files["a.fa"] = copy contents.bytes
  Env.arguments = ["a.fa"]
  expect main() == 1 and Log.lines == ["seqview: a.fa: {message}"]
}

test "a missing groups file is reported" {
  run_as_written()
  Env.arguments = ["trees.fasta", "none.csv"]
  expect main() == 1 and Log.lines == ["seqview: none.csv: no such file or folder"]
}

test "the groups in a file are compared from the start" {
  run_as_written()
  Fs.files["groups.csv"] = copy "oak,old\nash,young\n".bytes
  Env.arguments = ["trees.fasta", "groups.csv"]
  Stdin.after(1s, "n")
  Stdin.after(2s, "q")
  expect main() == 0 and Stdout.out.contains("separates (1 of 1): old T×1 | young A×1")
}

test "a misspelled plant in the groups file is refused" {
  run_as_written()
  Fs.files["groups.csv"] = copy "oak,old\nahs,young\n".bytes
  Env.arguments = ["trees.fasta", "groups.csv"]
  expect main() == 1
  expect Log.lines == ["seqview: groups.csv: line 2: the alignment has no plant named ahs"]
}

// Runs the program on three plants and this groups file, and quits if it opens.
fn run_with_groups(listed: [u8], second_plant: [u8] = "b") -> u8 {
  Fs.files["trees.fasta"] = concat([">a\nAA\n>", second_plant, "\nAG\n>c\nCG\n"])
  Fs.files["groups.csv"] = copy listed
  Env.arguments = ["trees.fasta", "groups.csv"]
  Stdin.after(1s, "q")
  main()
}

test "groups whose names differ only in case are refused, with both spellings and their lines" {
  run_as_written()
  (first, second) = each(("hill", "Hill"), ("Öland", "öland"))
  expect run_with_groups("a,{first}\nc,fen\nb,{second}\n") == 1
  expect Log.lines == [
    "seqview: groups.csv: the groups {first} on line 1 and {second} on line 3 differ only in case",
  ]
}

test "an invisible character doesn't hide a slip of case, or stand for a group's name" {
  run_as_written()
  (line, message) = each(
    ("b,Hill\u{200b}", "the groups hill on line 1 and Hill on line 3 differ only in case"),
    ("b,\u{200b}", "line 3: expected a plant's name, a tab or a comma, and a group"),
    ("b,", "line 3: expected a plant's name, a tab or a comma, and a group"),
  )
  expect run_with_groups("a,hill\nc,fen\n{line}\n") == 1
  expect Log.lines == ["seqview: groups.csv: {message}"]
}

test "a group that's spelled the same on each line keeps all of its plants" {
  run_as_written()
  expect run_with_groups("a,hill\nc,fen\nb,hill\n") == 0
  expect Stdout.out.contains("separates (1 of 1): hill A×2 | fen C×1")
}

test "a misspelled name with a tab in it is refused in a file that uses commas" {
  run_as_written()
  expect run_with_groups("a,hill\nc,fen\nb\tKwe,hill\n", "b\tKew") == 1
  expect Log.lines == [
    "seqview: groups.csv: line 1 is split at a comma, but line 3 at a tab. Use one or the other, and check the spelling of any name that has a tab in it",
  ]
}

test "a name with a tab in it that's spelled rightly is in its group" {
  run_as_written()
  expect run_with_groups("a,hill\nc,fen\nb\tKew,hill\n", "b\tKew") == 0
  expect Stdout.out.contains("separates (1 of 1): hill A×2 | fen C×1")
}

test "in a file that uses tabs, a group's name may have a comma" {
  run_as_written()
  expect run_with_groups("a\thill, north\nc\tfen\n", "b\tKew") == 0
  expect Stdout.out.contains("separates (1 of 2): hill, north A×1 | fen C×1")
}

test "the demo has 300 plants, and columns that separate its groups" {
  run_as_written()
  Env.arguments = ["--demo"]
  Stdin.after(1s, "n")
  Stdin.after(2s, "q")
  expect main() == 0 and Stdout.out.contains("300 plants") and Stdout.out.contains("◆ separates")
}

test "it needs a file or the demo, but not both" {
  run_as_written()
  Env.arguments = each([], ["--demo", "trees.fasta"], ["--demo", "trees.fasta", "groups.csv"])
  expect main() == 2
}

test "groups that a spreadsheet saved in Latin-1 stay apart" {
  run_as_written()
  Fs.files["groups.csv"] = concat(["oak,", [0xc5], "land\nash,", [0xd6], "land\n"])
  Env.arguments = ["trees.fasta", "groups.csv"]
  Stdin.after(1s, "n")
  Stdin.after(2s, "q")
  expect main() == 0 and Stdout.out.contains("separates (1 of 1): Åland T×1 | Öland A×1")
}

const not_utf8 = "this isn't UTF-8, so its names could be misread. Save the file as UTF-8"

test "a groups file is refused if its old encoding would make two groups one" {
  run_as_written()
  (name, byte) = each(("N", 0x85), ("Par", 0xa0))  // NÖ in Mac Roman, and Pará in code page 850
  expect run_with_groups(concat(["a,{name}\nc,S\nb,{name}", [u8(byte)], "\n"])) == 1
  expect Log.lines == ["seqview: groups.csv: line 3: {not_utf8}"]
}

test "a FASTA file is refused if its old encoding would hide a letter of a name" {
  run_as_written()
  expect run_with_groups("a,N\nc,S\n", concat(["b", [0xad]])) == 1
  expect Log.lines == ["seqview: trees.fasta: line 3: {not_utf8}"]
}

type Encoding = utf8 | utf8_with_mark | latin1

table LineEnd | text: Str {
  lf          | "\n"
  cr_lf       | "\r\n"
  cr          | "\r"
}

data Format { encoding: Encoding, line_end: LineEnd }

fn saved(lines: [Text], format: Format) -> List<u8> {
  text = lines.map(line => "{line}{format.line_end.text}").join("")
  match format.encoding {
    :utf8 => copy text.bytes
    :utf8_with_mark => concat(["\u{feff}", text])
    :latin1 => text.char_list().map(char => u8(Int(char)))
  }
}

// The letters from À to ÿ, which every one of those encodings has.
type Initial = Int where 0xc0 <= it <= 0xff

test "plants and groups keep their own names, however each file was saved" (
  initials: List<(Initial, Initial)>,
  formats: (Format, Format),
) {
  run_as_written()
  if initials.is_empty() { return }
  drawn = initials.map(((plant, group)) => ("{Char(u8(plant))}ak", "{Char(u8(group))}land"))

  // A file with both Öland and öland is refused, so each group keeps the case that it first had.
  var spellings = Map<Text, Text>()
  members: List<(Text, Text)> =
    drawn.map(((plant, group)) => (plant, spellings.get_or_insert(unicode.lower(group), group)))
  plants = Set.of(members.map(member => member.0)).keys()
  Fs.files["trees.fasta"] = saved(plants.flat_map(name => [">{name}", "A"]), formats.0)
  Fs.files["groups.csv"] = saved(members.map(((plant, group)) => "{plant},{group}"), formats.1)

  aligned = read_alignment("trees.fasta")
  expect aligned.plants.map(plant => plant.name) == plants
  expect read_groups("groups.csv", aligned)
    == Set.of(members.map(member => member.1)).keys().map(name => Group {
      name,
      rows: aligned.all_rows().filter(row => members.has((plants[row], name))),
    })
}

test "a mistake is reported on its own line, however the file was saved" (format: Format) {
  run_as_written()
  Fs.files["trees.fasta"] = saved([">oak", "", "AC", "GE"], format)
  expect read_alignment("trees.fasta") fails Unreadable {
    message: "trees.fasta: line 4: 'E' isn't a DNA or RNA letter, or a dash",
  }
}
