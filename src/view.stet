// What the screen shows, and what each key does.
import extra/term_ui as ui
import extra/tui { Style }
import ./app { App }

// This runs several times for each key, so change the state only inside a handler.
pub fn show(edit state: App) {
  ui.label(heading(state), style: Style { bold: true })
  ui.spacer()
  if ui.is_pressed(:char('q'), help: "quit") { ui.quit() }
  ui.key_help()
}

fn heading(state: App) -> Text {
  plants = state.alignment.plants.size.with_noun("plant", "plants")
  "{state.title} · {plants} × {state.alignment.width.with_noun("column", "columns")}"
}
