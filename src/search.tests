import ./fasta

fn trees() -> Alignment {
  fasta.parse(">oak\nA\n>oak 2\nA\n>MK12.1 Ash, partial cds\nA\n>elm 1\nA\n>elm 2\nA\n>Érable\nA")
}

expect as_group(trees(), "OAK") == Group { name: "*OAK*", rows: [0, 1] }
expect as_group(trees(), "éra").rows == [5]
expect as_group(trees(), each("yew", "era", "rablé")).rows.is_empty()
expect as_group(fasta.parse(">Ho\u{308}he\nA"), "ho").rows.is_empty()

test "a search finds an accent whether it was saved as one character or two" {
  expect as_group(fasta.parse(">H\u{f6}he 1\nA\n>Ho\u{308}he 2\nG"), "h\u{f6}he").rows == [0, 1]
}
