// What each key does while the user is browsing. An open question or list takes its own keys, in
// prompts.stet. A new key also needs an entry in help.stet and in README.md.
import extra/term_ui as ui
import extra/tui { Key }
import ./app { Action, App }
import ./prompts { Prompt, Question }
import ./separation { SeekDirection }
import ./window { Room }

type Command =
  | apply(Action)
  | ask(Question)
  | seek(SeekDirection)
  | list_marked
  | list_suspects
  | quit

table command_for(key: Key, is_shifted: Bool) -> Command? {
  :left      | true => :apply(:page(:left))
  :right     | true => :apply(:page(:right))
  :up        | true => :apply(:page(:up))
  :down      | true => :apply(:page(:down))
  :left      | _    => :apply(:step(:left))
  :right     | _    => :apply(:step(:right))
  :up        | _    => :apply(:step(:up))
  :down      | _    => :apply(:step(:down))
  :char('h') | _    => :apply(:step(:left))
  :char('l') | _    => :apply(:step(:right))
  :char('k') | _    => :apply(:step(:up))
  :char('j') | _    => :apply(:step(:down))
  :char('H') | _    => :apply(:page(:left))
  :char('L') | _    => :apply(:page(:right))
  :char('K') | _    => :apply(:page(:up))
  :char('J') | _    => :apply(:page(:down))
  :page_up   | _    => :apply(:page(:up))
  :page_down | _    => :apply(:page(:down))
  :home      | _    => :apply(:edge(:left))
  :end       | _    => :apply(:edge(:right))
  :char('0') | _    => :apply(:edge(:left))
  :char('$') | _    => :apply(:edge(:right))
  :char('g') | _    => :apply(:edge(:up))
  :char('G') | _    => :apply(:edge(:down))
  :char('+') | _    => :apply(:zoom_in)
  :char('=') | _    => :apply(:zoom_in)
  :char('-') | _    => :apply(:zoom_out)
  :char('d') | _    => :apply(:toggle_dimming)
  :char('w') | _    => :apply(:toggle_wide_names)
  :char('x') | _    => :apply(:toggle_aside)
  :char('X') | _    => :apply(:bring_all_back)
  :char('p') | _    => :ask(:place(:position))
  :char('c') | _    => :ask(:place(:column))
  :char('/') | _    => :ask(:plant)
  :char('1') | _    => :ask(:group(:first))
  :char('2') | _    => :ask(:group(:second))
  :char('t') | _    => :ask(:threshold(:limit))
  :char('e') | _    => :ask(:threshold(:minimum))
  :char('?') | _    => :ask(:help)
  :char('n') | _    => :seek(:forward)
  :char('N') | _    => :seek(:backward)
  :char('m') | _    => :list_marked
  :char('s') | _    => :list_suspects
  :char('q') | _    => :quit
  _          | _    => none
}

// Any key clears the last notice, even one that has no command.
pub fn handle(edit prompt: Prompt, edit state: App, room: Room) {
  ui.on_event(event => {
    :key(key, mods) = event else return false
    if not mods is :plain | :shift { return false }
    prompt.close()
    command = command_for(key, mods.has_shift) else return true
    match command {
      :seek(_) | :list_marked | :list_suspects if not state.comparison.has_both() =>
        prompt.close("Choose two groups first, with the keys 1 and 2.")
      :apply(action) => state.apply(action, room)
      :ask(question) => prompt.ask(question)
      :seek(direction) => prompt.close(seek(edit state, direction))
      :list_marked => prompt.ask(:marked)
      :list_suspects => prompt.ask(:suspects(state.suspects()))
      :quit => ui.quit()
    }

    true
  })
}

// Goes to the next separating column, and returns a notice, which is usually empty.
fn seek(edit state: App, direction: SeekDirection) -> Text {
  from = state.column
  if not state.go_to_separating(direction) {
    count = state.near_columns().size
    if count == 0 { return "No column separates these groups." }
    nearly = count.with_noun("nearly does", "nearly do")
    return "No column separates these groups, but {nearly}. Press m for the list."
  }

  match direction {
    :forward if state.column <= from => "There are no more, so this is the first one again."
    :backward if state.column >= from => "There are none before that, so this is the last one."
    else => ""
  }
}
