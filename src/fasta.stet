// Reads aligned FASTA, in which each plant is a ">name" line and then any number of lines of
// letters.
import ./alignment { Alignment, Plant }
import ./letters { Letter }
import ./text_file

pub type BadLine = no_name(line: Int) | not_utf8(line: Int) | not_a_letter(line: Int, byte: u8)

pub fn BadLine.message(self) -> Text {
  match self {
    :no_name(line) => "line {line}: expected > and a name, as in aligned FASTA"
    :not_utf8(line) => "line {line}: {text_file.not_utf8}"
    :not_a_letter(line, byte) => {
      shown = if byte is '!'..='~' { "'{Char(byte)}'" } else { "the byte {byte}" }
      "line {line}: {shown} isn't a DNA or RNA letter, or a dash"
    }
  }
}

pub fn parse(contents: [u8]) -> Alignment {
  var plants = List<Plant>()
  for index, untrimmed in text_file.lines(contents) {
    line_number = index + 1
    line = untrimmed.trim()
    if line.strip_prefix(">") is some(header) {
      if header.is_empty() { fail BadLine.no_name(line_number) }
      name = text_file.decode(header.trim()) else fail BadLine.not_utf8(line_number)
      plants.push(Plant { name, letters: [] })
    } else if not line.is_empty() {
      if plants.is_empty() { fail BadLine.no_name(line_number) }
      add_letters(edit plants[plants.size - 1].letters, line, line_number)
    }
  }

  Alignment.new(plants)
}

fn add_letters(edit row: List<Letter>, line: [u8], line_number: Int) {
  for byte in line {
    if byte.is_space() { continue }
    row.push(Letter.from_byte(byte) else fail BadLine.not_a_letter(line_number, byte))
  }
}
