// A Session runs the view with no terminal.
import ./fasta

fn frame_after(take state: App, keys: Str, size: (Int, Int)) -> tui.Frame {
  var current = state, session = ui.Session.new(size)
  session.send_keys(keys, uses_alt: false)
  session.render((edit provider) => with ui.View = edit provider { show(edit current) })
}

// Returns the lines on the screen after these keys are typed.
fn screen(take state: App, keys: Str, size: (Int, Int) = (80, 24)) -> List<Text> {
  frame_after(state, keys, size).text().lines().map(line => "{line.trim_end()}")
}

fn opened(contents: Str) -> App { App.new("test.fasta", fasta.parse(contents)) }

test "the heading names the file and its size" {
  expect screen(opened(">oak\nAC-T\n>ash\nACGT"), "")[0] == "test.fasta · 2 plants × 4 columns"
}
