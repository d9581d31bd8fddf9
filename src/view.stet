// What the screen shows, and what each key does.
import extra/term_ui as ui
import ./app { App }
import ./grid
import ./keys
import ./theme
import ./window { Room }

// This runs several times for each key, so change the state only inside a handler.
pub fn show(edit state: App) {
  ui.label(heading(state), style: theme.strong)
  ui.with_size((columns, rows) => {
    layout = grid.lay_out(state, columns, rows) else return ui.text("The window is too small.")
    ui.canvas((edit frame) => grid.draw(edit frame, state, layout))
    handle_keys(edit state, layout.room)
  })

  if ui.is_pressed(:char('q'), help: "quit") { ui.quit() }
  ui.key_help()
}

fn heading(state: App) -> Text {
  plants = state.alignment.plants.size.with_noun("plant", "plants")
  "{state.title} · {plants} × {state.alignment.width.with_noun("column", "columns")}"
}

fn handle_keys(edit state: App, room: Room) {
  ui.on_event(event => {
    :key(key, mods) = event else return false
    if not mods is :plain | :shift { return false }
    action = keys.action_for(key, mods.has_shift) else return false
    state.apply(action, room)
    true
  })
}
