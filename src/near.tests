import ./fasta
import ./model

// Returns the fewest plants and the suspects, for a column that has these letters.
fn search(column: Str, first: [Size], second: [Size], minimum: Minimum = 1) -> (Size?, List<Size>) {
  aligned = fasta.parse(column.char_list().map(letter => ">p\n{letter}\n").join(""))
  sampled = samples.in_column(aligned, samples.memberships(aligned, first, second), 0)
  (fewest(sampled, minimum), suspects(sampled, minimum))
}

// Takes each group's letters. The first group's plants come first.
fn between(first: Str, second: Str, minimum: Minimum = 1) -> (Size?, List<Size>) {
  rows = List<Size>.filled_by(first.size + second.size, row => row)
  search(first + second, rows[..first.size], rows[first.size..], minimum)
}

expect between("AAA", "GG") == (0, [])
expect between("AAG", "GGG") == (1, [2])
expect between("AAAAAGGGG", "GGG") == (4, [5, 6, 7, 8])

test "a group has to keep more than half of its known letters" {
  expect between(each("AG", "AAGG", "AGN-", "R", "-", ""), "GGG") == (none, [])
}

test "an ambiguity code may have to go, but costs its group no known letter" {
  expect between("AARR", "GGG") == (2, [2, 3])
  expect between("AAAG", "GGR") == (2, [3, 6])
  expect between("AAGN?-Y", "GGG") == (1, [2])
}

test "if several sets tie, the plants of all of them are suspects" {
  expect between("AAC", "GGC") == (1, [2, 5])
  expect between("AAAC", "GGGCC") == (1, [3])
}

test "a larger set is taken if a group can't spare the smaller one" {
  expect between("C", "GGGCC") == (2, [4, 5])
}

expect between("AAU", "TTT") == (1, [2])

test "a plant that's in both groups counts once, and its letter is lost to both" {
  expect search("AAAGG", [0, 1, 2], [2, 3, 4]) == (1, [2])
  expect search("AARGG", [0, 1, 2], [2, 3, 4]) == (1, [2])
  expect search("AAGGG", [0, 2], [2, 3, 4]) == (none, [])
}

test "each group needs the minimum of known letters, which needn't be alike" {
  expect between("ACU", "GGG", minimum: 3) == (0, [])
  short = "AC{each("", "-", "N", "?", "Y")}"
  expect between(short, "GGG", minimum: 2) == (0, [])
  expect between(short, "GGG", minimum: 3) == (none, [])
  expect between("GGG", short, minimum: 3) == (none, [])
}

test "a group has to keep the minimum once the plants have gone" {
  expect between("AAG", "GGG", minimum: 2) == (1, [2])
  expect between("AAG", "GGG", minimum: 3) == (none, [])
  expect between("AAAR", "GGG", minimum: 3) == (1, [3])
}

test "the minimum can rule out one of the sets that tie, or call for a larger one" {
  expect between("AAC", "GGGC", minimum: 2) == (1, [2, 6])
  expect between("AAC", "GGGC", minimum: 3) == (1, [6])
  expect between("AAC", "GGGCC", minimum: 2) == (1, [2])
  expect between("AAC", "GGGCC", minimum: 3) == (2, [6, 7])
}

fn check_against_every_set(column: [model.Sample], minimum: Minimum) {
  rows = List<Size>.filled_by(column.size, row => row)
  found = search(
    column.map(sample => sample.letter).join(""),
    rows.filter(row => column[row].is_first),
    rows.filter(row => column[row].is_second),
    minimum,
  )

  sets = model.smallest_sets(column, column.size, minimum)
  expect found.0 == sets.first()?.size
  expect found.1 == rows.filter(row => sets.any(set => set.has(row)))

  // The tests of the screen rely on the model's quicker way.
  quick = model.smallest_sets_by_clashes(column, column.size, minimum).map(set => set.sorted())
  expect Set.of(quick) == Set.of(sets)
}

test "on made-up columns, the search finds what trying every set of plants does" {
  minimum = each(1..=4)
  for seed in 0..1500 {
    check_against_every_set(model.made_up_column(u16(seed)), minimum)
  }
}
