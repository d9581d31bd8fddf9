// seqview FILE [GROUPS], or seqview --demo
//
// Reads an alignment, and shows it on the terminal until the user quits.
import cli
import io
import screen_io { ScreenIo }
import system
import terminal
import extra/term_ui as ui
import ./alignment { Alignment }
import ./app { App }
import ./demo
import ./fasta
import ./groups { Group }
import ./view

// Browses the aligned DNA or RNA sequences in a FASTA file.
data Options {
  file: cli.File?,
  groups: cli.File?,  // a line for each plant: its name, a tab or a comma, and its group
  demo: Bool,         // browse 300 made-up primroses in place of a file
} where demo == (file is none), "give either a FILE or --demo"

Options is cli.Cli { file as "FILE", groups as "GROUPS" }

// How long the program has to finish after a signal such as SIGTERM.
const time_to_stop = 5s

// The mouse is left to the terminal, so that letters can be selected and copied.
const screen_options = ui.Options { uses_mouse: false, uses_alt: false }

type Unreadable { message: Text }

fn read_alignment(path: Path) -> Alignment {
  fasta.parse(io.read(path)) catch e {
    message: Text = match e {
      io.Error(error) => "{error.unquoted()}"
      fasta.BadLine(line) => "{path.display()}: {line.message()}"
      alignment.NotAligned(reason) => "{path.display()}: {reason.message()}"
    }

    fail Unreadable { message }
  }
}

fn read_groups(path: Path, aligned: Alignment) -> List<Group> {
  groups.parse(io.read(path), aligned) catch e {
    message: Text = match e {
      io.Error(error) => "{error.unquoted()}"
      groups.BadLine(line) => "{path.display()}: {line.message()}"
    }

    fail Unreadable { message }
  }
}

fn load(options: Options) -> App {
  path = options.file?.path() else {
    (primroses, habitats) = demo.primroses()
    return App.new("made-up primroses", primroses, habitats)
  }

  aligned = read_alignment(path)
  named: List<Group> = if options.groups is some(file) {
    read_groups(file.path(), aligned)
  } else {
    []
  }

  App.new(path.display(), aligned, named)
}

// Takes over the terminal, runs the view until it ends, and then puts the terminal back.
fn run_on_screen(take state: App) -> ui.Ending {
  var shown = view.Screen { state }
  (ending, received) = terminal.full_screen(time_to_stop, screen => with ScreenIo = screen.io() {
    ui.run(edit shown, screen_options, (edit draft, edit provider) => with ui.View = edit provider {
      view.show(edit draft)
    })
  })

  // If a signal stopped the program, it exits by that signal once main has returned.
  if received is some(signal) { Signals.exit_with_signal(signal) }
  ending
}

fn main() -> u8 {
  options = cli.read<Options>("seqview") catch e { return cli.report(e) }
  state = load(options) catch e {
    return io.report(1, "seqview: {system.unquoted_line(e.message)}")
  }

  ending = run_on_screen(state) catch e {
    return io.report(1, "seqview: can't use the terminal: {e}")
  }

  match ending {
    :quit => 0
    :interrupted => 130  // as a shell reports Ctrl-C
  }
}
