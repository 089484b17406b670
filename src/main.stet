// cruise FOLDER
//
// Opens the voyage in FOLDER as a worksheet on the terminal.
import cli
import io
import screen_io { ScreenIo }
import terminal
import extra/term_ui as ui
import ./app { App }
import ./folder
import ./view

// Plans a cruise's port calls, speeds, fuel and clock changes.
data Options {
  folder: cli.File,  // where the voyage and its schedules are kept
}

Options is cli.Cli { folder as "FOLDER" }

// How long the program has to finish after a signal such as SIGTERM.
const time_to_stop = 5s

// Takes over the terminal, runs the view until it ends, and then puts the terminal back.
fn run_on_screen(edit app: App) -> ui.Ending {
  (ending, received) = terminal.full_screen(time_to_stop, screen => with ScreenIo = screen.io() {
    ui.run(
      edit app,
      ui.Options { uses_mouse: false, uses_alt: false },
      (edit draft, edit provider) => with ui.View = edit provider { view.show(edit draft) },
    )
  })

  // If a signal stopped the program, it exits by that signal once main has returned.
  if received is some(signal) { Signals.exit_with_signal(signal) }
  ending
}

fn main() -> u8 {
  options = cli.read<Options>("cruise") catch e { return cli.report(e) }
  plan = folder.load(options.folder.path()) catch e {
    return io.report(1, "cruise: can't open voyage.json: {e}")
  }

  var app = App { plan, opened: Clock.now().seconds() / 60 }
  ending = run_on_screen(edit app) catch e {
    return io.report(1, "cruise: can't use the terminal: {e}")
  }

  match ending {
    :quit => 0
    :interrupted => 130  // as a shell reports Ctrl-C
  }
}
