// The questions that the program asks, and the notice that says what came of an answer.
import extra/term_ui as ui
import extra/tui
import ./alignment
import ./app { App, Limit, highest_limit, lowest_limit }
import ./comparison { Side }
import ./help
import ./lists
import ./naming
import ./numbering
import ./search
import ./separation { Minimum, highest_minimum, lowest_minimum }
import ./suspects { Suspect }
import ./theme

pub type Numbering = position | column

// The two numbers that the user can set, each with its question and its range.
pub table Threshold | full: Str                          | short: Str      | lowest: Int    | highest: Int {
  limit             | "Most plants to set aside for a ◇" | "Limit for a ◇" | lowest_limit   | highest_limit
  minimum           | "Minimum known letters per group"  | "Minimum"       | lowest_minimum | highest_minimum
}

pub type Question =
  | place(Numbering)
  | threshold(Threshold)
  | plant
  | group(Side)
  | marked
  | suspects(List<Suspect>)
  | help

pub data Prompt {
  question: Question? = none,
  typed: Text = "",
  selected: Size = 0,
  notice: Text = "",
}

pub fn Prompt.ask(edit self, question: Question) { self = Prompt { question } }

pub fn Prompt.close(edit self, notice: Str = "") { self = Prompt { notice } }

// Shows the question, and acts on the answer when Enter is pressed.
pub fn show(edit prompt: Prompt, edit state: App, question: Question, columns: Size) {
  match question {
    :place(kind) => ask_place(edit prompt, edit state, kind)
    :threshold(threshold) => ask_threshold(edit prompt, edit state, threshold, columns)
    :group(side) => ask_group(edit prompt, edit state, side)
    :marked => list_marked(edit prompt, edit state)
    :suspects(ranked) => list_suspects(edit prompt, edit state, ranked)
    :help => show_help(edit prompt)
    :plant => ask_plant(edit prompt, edit state)
  }
}

fn show_help(edit prompt: Prompt) {
  ui.dialog("help", "Keys (Esc closes this)", width: :at_most(help.width), () => {
    help.show()
    if ui.is_pressed(:escape) or ui.is_pressed(:char('?')) or ui.is_pressed(:char('q')) {
      prompt.close()
    }
  })
}

// Asks on the last line, and closes the question at Enter or Esc. Returns the answer at Enter,
// unless it's empty.
fn ask_number(edit prompt: Prompt, question: Str) -> Text? {
  var answer = ""
  ui.row(gap: 1, () => {
    ui.label(question, style: theme.strong)
    if ui.text_input("number", edit prompt.typed) {
      answer = prompt.typed.trim()
      prompt.close()
    }
  })

  if ui.is_pressed(:escape) { prompt.close() }
  if answer.is_empty() { none } else { answer }
}

fn ask_place(edit prompt: Prompt, edit state: App, kind: Numbering) {
  (owner, last) = match kind {
    :position => ("This plant", numbering.length(state.plant().letters))
    :column => ("The alignment", state.alignment.width)
  }

  answer = ask_number(edit prompt, "Go to {kind.name} (1 to {last}):") else return
  has_moved = parse_place(answer) is some(number) and match kind {
    :position => state.go_to_position(number)
    :column => state.go_to_column_number(number)
  }

  if not has_moved {
    prompt.close("There's no {kind.name} {answer}. {owner} has {last}.")
  }
}

// Commas may only separate thousands, so that a slip such as 1,5 isn't taken for 15.
fn parse_place(typed: Str) -> Int? {
  (leading, some(rest)) = typed.cut(',') else return typed.to_int()
  is_grouped = 1 <= leading.size <= 3
    and leading.bytes.all(byte => byte.is_digit())
    and rest.split(',').all(digits => digits.size == 3)

  if is_grouped { typed.replace(",", "").to_int() } else { none }
}

fn ask_threshold(edit prompt: Prompt, edit state: App, threshold: Threshold, columns: Size) {
  range = "{threshold.lowest} to {threshold.highest}"
  present: Int = match threshold {
    :limit => state.limit
    :minimum => state.minimum
  }

  question = threshold.question("{range}, now {present}", columns)
  answer = ask_number(edit prompt, question) else return
  is_set = answer.to_int() is some(number) and threshold.set(edit state, number)
  if not is_set {
    prompt.close("The {threshold.name} must be from {range}, so it's still {present}.")
  }
}

// Returns false if the number is out of range.
fn Threshold.set(self, edit state: App, number: Int) -> Bool {
  match self {
    :limit => state.set_limit(Limit.of(number) else return false)
    :minimum => state.set_minimum(Minimum.of(number) else return false)
  }

  true
}

// The columns that a question leaves for a gap, three digits, the cursor and a few stray spaces.
// The short wordings leave this many on a screen of 40.
const answer_room = 8

// Words a question in full, unless that would crowd out its answer.
fn Threshold.question(self, values: Str, columns: Size) -> Text {
  in_full = "{@full} ({values}):"
  if tui.display_width(in_full) + answer_room <= columns { in_full } else { "{@short} ({values}):" }
}

fn ask_plant(edit prompt: Prompt, edit state: App) {
  rows = search.ranked_rows(state.alignment, prompt.typed.trim())
  names = rows.map(row => state.alignment.plants[row].name)
  if pick_by_search(edit prompt, "Find a plant", "part of its name", names) is some(index) {
    state.go_to_row(rows[index])
    prompt.close()
  }
}

// Offers the named groups that match what's typed, and then the plants whose names do.
fn ask_group(edit prompt: Prompt, edit state: App, side: Side) {
  typed = prompt.typed.trim()
  var offered = search.ranked_groups(state.groups.value, typed)
  found = search.as_group(state.alignment, typed)
  if not naming.is_blank(typed) and not found.rows.is_empty() { offered.push(found) }

  labels = offered.map(group => {
    size = alignment.without(group.rows, state.aside).size
    "{group.name} ({size.with_noun("plant", "plants")})"
  })

  placeholder = "a group's name, or text that its plants' names share"
  if pick_by_search(edit prompt, "Choose group {side.tag}", placeholder, labels) is some(index) {
    state.choose(side, offered[index])
    prompt.close()
  }
}

// Shows an input over the choices that it has narrowed down. Returns the selected one at Enter.
fn pick_by_search(edit prompt: Prompt, title: Str, placeholder: Str, choices: [Text]) -> Size? {
  var picked: Size? = none
  ui.dialog("picker", title, width: :percent(80), height: :percent(70), () => {
    is_entered = ui.text_input("search", edit prompt.typed, placeholder: placeholder)

    // The input ignores Tab, but a name may have one, which a search takes for a space.
    if ui.is_pressed(:tab) { prompt.typed.add(" ") }
    if ui.has_changed("typed", prompt.typed) { prompt.selected = 0 }
    ui.separator()
    if choices.is_empty() and not naming.is_blank(prompt.typed) {
      ui.label("Nothing matches.", style: theme.faint)
    }

    prompt.selected = ui.list(
      "choices",
      choices.size,
      prompt.selected,
      takes_focus: false,
      index => { ui.label(naming.as_shown(choices[index])) },
    )

    if is_entered and not choices.is_empty() { picked = prompt.selected }
    if ui.is_pressed(:escape) { prompt.close() }
  })

  picked
}

fn list_marked(edit prompt: Prompt, edit state: App) {
  marked = state.marked_columns()
  picked = pick_from_list(
    edit prompt,
    "Columns that separate, or nearly do",
    lists.marked_headings,
    marked.size,
    (index, columns) => lists.marked_line(state, marked[index], columns),
  )

  if picked is some(index) {
    state.go_to_column(marked[index])
    prompt.close()
  }
}

fn list_suspects(edit prompt: Prompt, edit state: App, ranked: [Suspect]) {
  picked = pick_from_list(
    edit prompt,
    "Suspects",
    lists.suspect_headings,
    ranked.size,
    (index, _) => lists.suspect_line(state, ranked[index]),
  )

  if picked is some(index) {
    state.go_to_row(ranked[index].row)
    state.go_to_column(ranked[index].first_column)
    prompt.close()
  }
}

const scroll_bar_width = 1

// Shows a list under its headings, with no input, and returns the selected line at Enter. `line_at`
// is given an index and the list's width, and only for the lines in view, since there may be one
// for every column.
fn pick_from_list(
  edit prompt: Prompt,
  title: Str,
  headings: Str,
  count: Size,
  line_at: fn(Size, Size) -> Text,
) -> Size? {
  var picked: Size? = none
  ui.dialog("list", "{title} (Esc closes this)", width: :percent(100), height: :percent(70), () => {
    ui.label(if count == 0 { "There's nothing to list." } else { headings }, style: theme.faint)
    ui.with_size((columns, _) => {
      prompt.selected = ui.list("lines", count, prompt.selected, index => {
        ui.label(line_at(index, max(columns - scroll_bar_width, 0)))
      })
    })

    if count > 0 and ui.is_pressed(:enter) { picked = prompt.selected }
    if ui.is_pressed(:escape) { prompt.close() }
  })

  picked
}
