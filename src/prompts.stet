// The questions that the program asks, and the notice that says what came of an answer.
import extra/term_ui as ui
import ./app { App }
import ./numbering
import ./theme

pub type Question = position | column

pub data Prompt { question: Question? = none, typed: Text = "", notice: Text = "" }

pub fn Prompt.ask(edit self, question: Question) { self = Prompt { question } }

pub fn Prompt.close(edit self, notice: Str = "") { self = Prompt { notice } }

// Shows the question, and acts on the answer when Enter is pressed.
pub fn show(edit prompt: Prompt, edit state: App, question: Question) {
  last = match question {
    :position => numbering.length(state.plant().letters)
    :column => state.alignment.width
  }

  ui.row(gap: 1, () => {
    ui.label("Go to {question.name} (1 to {last}):", style: theme.strong)
    if ui.text_input("number", edit prompt.typed) {
      prompt.close(go_to(edit state, question, prompt.typed.trim(), last))
    }
  })

  if ui.is_pressed(:escape) { prompt.close() }
}

// Returns a notice, which is empty unless the answer is refused.
fn go_to(edit state: App, question: Question, typed: Str, last: Size) -> Text {
  if typed.is_empty() { return "" }
  has_moved = typed.replace(",", "").to_int() is some(number) and match question {
    :position => state.go_to_position(number)
    :column => state.go_to_column_number(number)
  }

  if has_moved { return "" }
  owner = if question is :position { "This plant" } else { "The alignment" }
  "There's no {question.name} {typed}. {owner} has {last}."
}
