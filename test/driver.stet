// Runs the built program, PROGRAM, on a terminal of its own, for the scripts in this folder.
import exec
import net
import tasks
import extra/tui

const columns = 200
const rows = 60
const patience = 60s

pub fn on_terminal() -> exec.Start {
  exec.Start { input: :terminal, output: :terminal, rows, columns, input_permit: exec.any_input() }
}

// Types each step's keys, and waits until the screen shows its text. Then quits.
pub fn play(child: exec.Child, steps: [(Str, Str)]) {
  terminal = Exec.stream(child, :input) else panic("it has no terminal")
  var screen = tui.Pane.new(columns, rows, 0)
  for (keys, text) in steps {
    start = Clock.monotonic()
    terminal.add(keys.bytes)
    wait_for(terminal, edit screen, text)
    Console.print("{Clock.monotonic() - start}: {text}")
  }

  // Read to the end, since it can't end while the terminal's buffer is full.
  terminal.add("q".bytes)
  while tasks.limit_waits(patience, () => terminal.next()) is not none {}
  if not exec.wait_for_end(child) is :exited(0) { panic("it didn't end cleanly") }
}

// Plays the program's output on `screen`, which is a terminal emulator, until that shows `text`.
fn wait_for(terminal: net.Conn, edit screen: tui.Pane, text: Str) {
  while not screen.frame(0).text().contains(text) {
    output = tasks.limit_waits(patience, () => terminal.next()) catch _ { none }
    _ = screen.push(output else panic("it didn't show {text}, but {screen.frame(0).text()}"))
  }
}
