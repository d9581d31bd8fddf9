fn rows(contents: [u8]) -> List<Text> {
  parse(contents).plants.map(plant => {
    "{plant.name}={plant.letters.map(letter => letter.symbol).join("")}"
  })
}

expect rows(">oak\nAC-T\n>ash tree\nacgu") == ["oak=AC-T", "ash tree=ACGU"]
expect rows("\u{feff}\r\n> oak \r\nAC GT\r\n\r\nN?\r\n") == ["oak=ACGTN?"]
expect rows(">oak\rAC\r>ash\rAG\r") == ["oak=AC", "ash=AG"]
expect rows(concat([">caf", [0xe9], "\nA"])) == ["café=A"]

expect parse(each("", "\n\n", ">oak\n>ash\n")) fails alignment.NotAligned.no_letters
expect parse(">oak\nACG\n>ash\nAC") fails alignment.NotAligned.uneven("ash", 2, "oak", 3)
expect parse(">oak\n>ash\nAC") fails alignment.NotAligned.uneven("ash", 2, "oak", 0)
expect parse("CLUSTAL W\n") fails BadLine.no_name(1)
expect parse(">oak\nA\n> \nA") fails BadLine.no_name(3)
expect parse(">oak\nAC\nMEEP") fails BadLine.not_a_letter(3, 'E')

test "letters read back the same, however their lines are wrapped" (
  columns: List<(Letter, Letter)>,
  wrap: u8,
) {
  if columns.is_empty() { return }
  plants: List<Plant> = [
    Plant { name: "oak", letters: columns.map(pair => pair.0) },
    Plant { name: "ash", letters: columns.map(pair => pair.1) },
  ]

  var contents = ""
  for plant in plants {
    contents.add(">{plant.name}\n")
    for line in plant.letters.chunks(Int(wrap) % 7 + 1) {
      contents.add("{line.map(letter => letter.symbol).join("")}\n")
    }
  }

  expect parse(contents).plants == plants
}

test "any bytes are read or refused, without a panic" (contents: List<u8>) {
  _ = parse(concat([">", contents])) catch _ { return }
}
