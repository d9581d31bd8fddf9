// A slow, plain model of the browser, written from SPEC.md, NOTES.md and README.md. It works on the
// file's own text, and shares no code with the program, so that a slip there can't be in both.
import random

pub data Sequence { name: Text, letters: Text }

// A group is the plants that have its tag in their names.
pub data Group { name: Text, tag: Text }

// Rows and columns count from 0.
pub data Model {
  plants: List<Sequence>,
  groups: List<Group?> = [none, none],
  aside: Set<Int> = Set(),
  limit: Int = 3,
  minimum: Int = 1,
  row: Int = 0,
  column: Int = 0,
  scale: Int = 1,
  is_dimming: Bool = false,
  is_widened: Bool = false,
}

// Makes up from 2 to 45 plants. The even ones are tagged x and the odd ones y, and some of each are
// also tagged z. Many columns follow those tags, so there are ties and columns that separate.
pub fn made_up(seed: u16) -> List<Sequence> {
  var rng = random.new(seed)
  count = 2 + rng.below([5, 44][rng.below(2)])
  width = 1 + rng.below([30, 150, 150][rng.below(3)])
  alphabet = ["ACGT", "ACGU", "ACGTU"][rng.below(3)]
  suffix = ["", " from the old wood"][rng.below(2)]
  var plants = List.filled_by(count, row => {
    tags = ["x", "y"][row % 2] + if row == 0 or rng.below(3) == 0 { "z" } else { "" }
    Sequence { name: "p{row}:{tags}{suffix}", letters: "" }
  })

  for _ in 0..width {
    usual = List.filled_by([1, 1, 2, 2, 3, 4][rng.below(6)], _ => any_of(edit rng, alphabet))
    odd_percent = [0, 0, 5, 20, 60, 100][rng.below(6)]
    odd = ["-", "-N?", alphabet, "RYSWKMBDHV", "ACGTURYSWKMBDHVN?-"][rng.below(5)]
    for row in 0..count {
      is_odd = rng.below(100) < odd_percent
      letter = if is_odd { any_of(edit rng, odd) } else { usual[row % usual.size] }
      plants[row].letters.add("{Char(letter)}")
    }
  }

  plants
}

fn any_of(edit rng: random.Rng, letters: Str) -> u8 { letters[rng.below(letters.size)] }

const codes = [
  ("R", "AG"),
  ("Y", "CT"),
  ("S", "CG"),
  ("W", "AT"),
  ("K", "GT"),
  ("M", "AC"),
  ("B", "CGT"),
  ("D", "AGT"),
  ("H", "ACT"),
  ("V", "ACG"),
]

// Keeps only the known letters, and reads U as T.
pub fn known(letters: Str) -> Text {
  var kept = ""
  for letter in letters.chars {
    if letter is 'A' | 'C' | 'G' | 'T' { kept.push_char(letter) }
    if letter == 'U' { kept.add("T") }
  }

  kept
}

pub fn positions_in(letters: Str) -> Int { letters.replace("-", "").size }

// The commonest known letters of a column, in alphabetical order.
pub fn leaders(column: Str) -> Text {
  votes = known(column)
  bases = ["A", "C", "G", "T"]
  bases
    .filter(base => votes.contains(base) and bases.all(it => votes.count(it) <= votes.count(base)))
    .join("")
}

pub fn agreeing(column: Str) -> Int {
  if known(column).is_empty() { 0 } else { known(column).count(leaders(column)[..1]) }
}

// Writes T as U if the column has U and no T.
fn as_spelled_in(column: Str, bases: Str) -> Text {
  if column.contains("T") { bases } else { bases.replace("T", "U") }
}

pub fn consensus(column: Str) -> Text {
  top = leaders(column)
  match top.size {
    0 => "-"
    1 => as_spelled_in(column, top)
    4 => "N"
    else => (codes.first_where(code => code.1 == top) else panic("no code for {top}")).0
  }
}

pub fn is_usual(letter: Str, column: Str) -> Bool {
  not known(letter).is_empty() and known(letter) == leaders(column)
}

// The known letters, and all that the ambiguity codes may be.
fn possible(column: Str) -> Text {
  known(column) + codes.filter(code => column.contains(code.0)).map(code => code.1).join("")
}

fn tells_apart(one: Str, other: Str, minimum: Int) -> Bool {
  known(one).size >= minimum
    and known(other).size >= minimum
    and not possible(one).bytes.any(base => possible(other).has(base))
}

// One plant's letter in a column, and which of the chosen groups it's in.
pub data Sample { letter: Text, is_first: Bool, is_second: Bool }

// Makes up from 3 to 10 plants. Each group has a usual letter, and a few plants are in both or
// neither.
pub fn made_up_column(seed: u16) -> List<Sample> {
  var rng = random.new(seed)
  usual = [any_of(edit rng, "ACGT"), any_of(edit rng, "ACGU")]
  odd = ["ACGT", "ACGTU", "ACGTURYSWKMBDHVN?-"][rng.below(3)]
  List.filled_by(3 + rng.below(8), row => {
    letter = if rng.below(3) == 0 { any_of(edit rng, odd) } else { usual[row % 2] }
    [is_first, is_second] = [0, 1].map(side => (row % 2 == side) != (rng.below(12) == 0))
      else panic("there are two groups")

    Sample { letter: "{Char(letter)}", is_first, is_second }
  })
}

// Each group's letters, without these plants.
fn sides_without(samples: [Sample], gone: [Int]) -> (Text, Text) {
  var one = "", other = ""
  for index, sample in samples {
    if sample.is_first and not gone.has(index) { one.add(sample.letter) }
    if sample.is_second and not gone.has(index) { other.add(sample.letter) }
  }

  (one, other)
}

fn keeps_most(samples: [Sample], gone: [Int]) -> Bool {
  (whole, left) = (sides_without(samples, []), sides_without(samples, gone))
  2 * known(left.0).size > known(whole.0).size and 2 * known(left.1).size > known(whole.1).size
}

// Tries every set of up to `limit` plants, and returns the smallest ones that the column separates
// without, while each group keeps more than half of its known letters.
pub fn smallest_sets(samples: [Sample], limit: Int, minimum: Int = 1) -> List<List<Int>> {
  var sets: List<List<Int>> = [[]]
  for _ in 0..=limit {
    enough = sets.filter(gone => {
      (one, other) = sides_without(samples, gone)
      tells_apart(one, other, minimum) and keeps_most(samples, gone)
    })

    if not enough.is_empty() { return enough }
    sets = sets.flat_map(gone => {
      indexes((gone.last() else -1) + 1, samples.size).map(next => gone + [next])
    })
  }

  []
}

// Returns a plant from each group, both of which may have the same base. They may be one plant.
fn clash(samples: [Sample], gone: [Int]) -> List<Int>? {
  (one, other) = sides_without(samples, gone)
  base = try "ACGT".bytes.first_where(base => possible(one).has(base) and possible(other).has(base))
  carriers = indexes(0, samples.size)
    .filter(at => not gone.has(at) and possible(samples[at].letter).has(base))
  [
    try carriers.first_where(at => samples[at].is_first),
    try carriers.first_where(at => samples[at].is_second),
  ]
}

// Finds the same sets as `smallest_sets`, quickly enough for a whole screen. One plant of any two
// that clash has to go, so it tries each.
pub fn smallest_sets_by_clashes(samples: [Sample], limit: Int, minimum: Int) -> List<List<Int>> {
  var sets: List<List<Int>> = [[]]
  for _ in 0..=limit {
    sets.retain(gone => {
      (one, other) = sides_without(samples, gone)
      known(one).size >= minimum and known(other).size >= minimum and keeps_most(samples, gone)
    })

    enough = sets.filter(gone => clash(samples, gone) is none)
    if not enough.is_empty() { return enough }
    sets = sets.flat_map(
      gone => (clash(samples, gone) else panic("they clash")).map(next => gone + [next])
    )
  }

  []
}

pub fn bar(part: Int, whole: Int) -> Text {
  if whole == 0 { return "·" }
  percent = part * 100 / whole
  match percent {
    100 => "▇"
    95..=99 => "▆"
    85..=94 => "▄"
    70..=84 => "▃"
    else => "▁"
  }
}

pub fn Model.width(self) -> Int { @plants[0].letters.size }

// How many of a screen's columns come before the letters.
pub fn Model.names_width(self, columns: Int) -> Int {
  mark = if @aside.size > 0 or @groups.any(group => group is not none) { "1 " } else { "" }
  thirds = if @is_widened { 2 } else { 1 }
  var width = 12
  while @plants.any(plant => "{mark}{plant.name} ".size > width) {
    if 3 * (width + 1) > thirds * columns { break }
    width += 1
  }

  width
}

// The plants that aren't set aside.
pub fn Model.present(self) -> List<Sequence> {
  indexes(0, @plants.size).filter(row => not @aside.has(row)).map(row => @plants[row])
}

// What the plants with this tag have in a column, unless they're aside. Every plant has the empty
// tag.
pub fn Model.letters_in(self, column: Int, tag: Str = "") -> Text {
  var letters = ""
  for row, plant in @plants {
    if plant.name.contains(tag) and not @aside.has(row) {
      letters.add(plant.letters[column..=column])
    }
  }

  letters
}

pub fn Model.separates(self, column: Int) -> Bool {
  [some(first), some(second)] = @groups else return false
  tells_apart(@letters_in(column, first.tag), @letters_in(column, second.tag), @minimum)
}

// The smallest sets of rows that a column separates without. There are none unless it nearly does.
pub fn Model.near_sets(self, column: Int) -> List<List<Int>> {
  [some(first), some(second)] = @groups else return []
  if @separates(column) { return [] }
  samples = indexes(0, @plants.size).map(row => Sample {
    letter: @plants[row].letters[column..=column],
    is_first: @plants[row].name.contains(first.tag) and not @aside.has(row),
    is_second: @plants[row].name.contains(second.tag) and not @aside.has(row),
  })

  smallest_sets_by_clashes(samples, @limit, @minimum)
}

// Each suspect's row, and the columns where it is one, in the order that s lists them.
pub fn Model.suspects(self) -> List<(Int, List<Int>)> {
  sets = indexes(0, @width()).map(column => @near_sets(column))
  by_row = indexes(0, @plants.size).map(row => {
    (row, indexes(0, @width()).filter(column => sets[column].any(set => set.has(row))))
  })

  indexes(1, @width() + 1)
    .reversed()
    .flat_map(count => by_row.filter(entry => entry.1.size == count))
}

// The mark for a band of these columns.
pub fn Model.mark(self, band: [Int]) -> Char? {
  if band.any(column => @separates(column)) { return '◆' }
  if band.any(column => not @near_sets(column).is_empty()) { '◇' } else { none }
}

pub fn Model.plant_line(self) -> Text {
  Sequence { name, letters } = @plants[@row]
  (so_far, length) = (positions_in(letters[..=@column]), positions_in(letters))
  if length == 0 { return "only dashes in {name}" }
  if so_far == 0 { return "dash before position 1 in {name}" }
  place = if letters[@column] == '-' { "dash after" } else { "{letters[@column..=@column]} at" }
  "{place} position {so_far} of {length} in {name}"
}

fn census(column: Str) -> Text {
  var counts = List<Text>()
  for count in reverse 1..=column.size {
    for letter in "ACGTURYSWKMBDHVN?-".chars {
      if column.count("{letter}") == count { counts.push("{letter}×{count}") }
    }
  }

  if column.is_empty() { "no plants" } else { counts.join(" ") }
}

pub fn Model.column_line(self) -> Text {
  column = @letters_in(@column)
  top = as_spelled_in(column, leaders(column))
  verdict = match top.size {
    0 => "no known letter"
    1 => "{agreeing(column) * 100 / known(column).size}% agree on {top}"
    else => "tie between {top.char_list().map(letter => "{letter}").join(" and ")}"
  }

  "column {@column + 1}: {verdict} ({census(column)})"
}

pub fn cut_short(text: Str, width: Int) -> Text {
  if text.char_count() <= width { return text }
  text.char_list()[..width - 1].map(char => "{char}").join("") + "…"
}

// A count that doesn't fit before the … is left out, where any other word just loses its end.
pub fn cut_between_counts(line: Str, width: Int) -> Text {
  if line.char_count() <= width { return line }
  var kept = ""
  for word in line.split(' ') {
    if kept.char_count() < width <= (kept + word).char_count() and word.contains("×") {
      return "{kept}…"
    }

    kept.add("{word} ")
  }

  cut_short(line, width)
}

pub fn Model.groups_line(self, columns: Int) -> Text? {
  [some(first), some(second)] = @groups else return none
  separating = indexes(0, @width()).filter(column => @separates(column))
  fewest = @near_sets(@column).first()?.size
  verdict = match separating.find(@column) {
    some(index) => "◆ separates ({index + 1} of {separating.size})"
    none if fewest == 1 => "◇ separates without 1 plant"
    none if fewest is some(count) => "◇ separates without {count} plants"
    none if separating.size == 1 => "doesn't separate (1 column does)"
    none => "doesn't separate ({separating.size} columns do)"
  }

  shared =
    @present().count(plant => plant.name.contains(first.tag) and plant.name.contains(second.tag))
  overlap = match shared {
    0 => ""
    1 => ", 1 plant is in both"
    else => ", {shared} plants are in both"
  }

  // The longer name loses a letter at a time, until the line fits or neither has any to lose.
  var names = [first.name, second.name]
  counts = [first, second].map(group => census(@letters_in(@column, group.tag)))
  loop {
    line = "{verdict}{overlap}: {names[0]} {counts[0]} | {names[1]} {counts[1]}"
    longer = if names[0].char_count() > names[1].char_count() { 0 } else { 1 }
    if line.char_count() <= columns or names[longer].char_count() == 1 { return line }
    names[longer] = cut_short(names[longer], names[longer].char_count() - 1)
  }
}

// The steps that take an item's number go round, so that any number will do.
pub type Step =
  | press(Key)
  | find_plant(u8)
  | go_to_position(u8)
  | go_to_column(u8)
  | choose(is_second: Bool, Tag)
  | set_limit(u8)
  | set_minimum(u8)
  | pick_marked(u8)
  | pick_suspect(u8)

pub type Tag = x | y | z

pub table Key | typed: Str {
  left        | "h"
  right       | "l"
  up          | "k"
  down        | "j"
  page_left   | "H"
  page_right  | "L"
  page_up     | "K"
  page_down   | "J"
  home        | "0"
  end         | "$"
  top         | "g"
  bottom      | "G"
  zoom_in     | "+"
  zoom_out    | "-"
  dim         | "d"
  widen       | "w"
  aside       | "x"
  all_back    | "X"
  next        | "n"
  previous    | "N"
}

const down = "\x1b[B"

// Takes a step, and returns the keys that do the same in the program. `room` is how many cells the
// screen has for letters, across and down.
pub fn Model.follow(edit self, step: Step, room: (Int, Int)) -> Text {
  match step {
    :press(key) => {
      @press(key, room)
      key.typed
    }
    :find_plant(number) => {
      @row = Int(number) % @plants.size
      "/p{@row}:\r"
    }
    :go_to_position(number) => {
      // One more than the plant has is refused.
      own = @plants[@row].letters
      position = 1 + Int(number) % (positions_in(own) + 1)
      if indexes(0, own.size).first_where(at => positions_in(own[..=at]) == position) is some(at) {
        (@column, @scale) = (at, 1)
      }

      "p{position}\r"
    }
    :go_to_column(number) => {
      (@column, @scale) = (Int(number) % @width(), 1)
      "c{@column + 1}\r"
    }
    :choose(is_second, tag) => {
      side = if is_second { 1 } else { 0 }
      @groups[side] = Group { name: "*{tag.name}*", tag: tag.name }
      "{side + 1}{tag.name}\r"
    }
    :set_limit(number) => {
      // Each one more doubles the model's work, so near.tests tries the larger sets.
      @limit = Int(number) % 5
      "t{@limit}\r"
    }
    :set_minimum(number) => {
      // The highest is more than the x or the y plants can reach.
      @minimum = 1 + Int(number) % (@plants.size / 2 + 2)
      "e{@minimum}\r"
    }
    :pick_marked(number) => {
      if @groups.has(none) { return "m" }
      marked = indexes(0, @width()).filter(column => @mark([column]) is not none)
      if marked.is_empty() { return "m\r\x1b" }
      line = Int(number) % marked.size
      (@column, @scale) = (marked[line], 1)
      "m{down.repeat(line)}\r"
    }
    :pick_suspect(number) => {
      if @groups.has(none) { return "s" }
      suspects = @suspects()
      if suspects.is_empty() { return "s\r\x1b" }
      line = Int(number) % suspects.size
      (@row, @column, @scale) = (suspects[line].0, suspects[line].1[0], 1)
      "s{down.repeat(line)}\r"
    }
  }
}

const scales = [1, 2, 5, 10, 20, 50]

fn Model.press(edit self, key: Key, room: (Int, Int)) {
  zoom = scales.find(@scale) else panic("{@scale} isn't a scale")
  match key {
    :left => @column -= @scale
    :right => @column += @scale
    :up => @row -= 1
    :down => @row += 1
    :page_left => @column -= @scale * room.0
    :page_right => @column += @scale * room.0
    :page_up => @row -= room.1
    :page_down => @row += room.1
    :home => @column = 0
    :end => @column = @width() - 1
    :top => @row = 0
    :bottom => @row = @plants.size - 1
    :zoom_in => if zoom > 0 { @scale = scales[zoom - 1] }
    :zoom_out => if @width() > @scale * room.0 { @scale = scales[zoom + 1] }
    :dim => @is_dimming = not @is_dimming
    :widen => @is_widened = not @is_widened
    :aside => if @aside.has(@row) { @aside.retain(row => row != @row) } else { @aside.add(@row) }
    :all_back => @aside = Set()
    :next => @seek(1)
    :previous => @seek(-1)
  }

  (@row, @column) = (@row.clamp(0, @plants.size - 1), @column.clamp(0, @width() - 1))
}

fn Model.seek(edit self, direction: Int) {
  for distance in 1..=@width() {
    column = (@column + direction * distance).floor_mod(@width())
    if @separates(column) {
      (@column, @scale) = (column, 1)
      return
    }
  }
}

pub fn indexes(first: Int, end: Int) -> List<Int> {
  List.filled_by(end - first, offset => first + offset)
}
