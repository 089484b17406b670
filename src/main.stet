// cruise FOLDER
//
// Opens the voyage in FOLDER as a worksheet on the terminal, and saves it as it changes.
import cli
import io
import screen_io { ScreenIo }
import terminal
import extra/term_ui as ui
import ./app { App }
import ./folder { Folder }
import ./view

// Plans a cruise's port calls, speeds, fuel and clock changes.
data Options {
  folder: cli.File,  // where the voyage and its schedules are kept
}

Options is cli.Cli { folder as "FOLDER" }

// How long the program has to finish after a signal such as SIGTERM.
const time_to_stop = 5s

const save_interval = 250ms

type State { app: App, folder: Folder }

// Work goes on after a save fails, and the save is tried again.
fn autosave(edit state: State) {
  if state.folder.holds(state.app.plan) {
    state.app.save_failure = none
  } else if ui.every("save", save_interval) {
    state.folder.save(state.app.plan) catch e { state.app.save_failure = "{e}" }
  }
}

fn export(edit state: State) {
  state.folder.export(state.app.plan) catch e { return state.app.note_export(failure: "{e}") }
  state.app.note_export(failure: none)
}

// Takes over the terminal, runs the view until it ends, and then puts the terminal back.
fn run_on_screen(edit state: State) -> ui.Ending {
  options = ui.Options { uses_mouse: false, uses_alt: false }
  (ending, received) = terminal.full_screen(time_to_stop, screen => with ScreenIo = screen.io() {
    ui.run(edit state, options, (edit draft, edit provider) => with ui.View = edit provider {
      view.show(edit draft.app)
      if draft.app.is_export_requested { export(edit draft) }
      autosave(edit draft)
    })
  })

  // If a signal stopped the program, it exits by that signal once main has returned.
  if received is some(signal) { Signals.exit_with_signal(signal) }
  ending
}

fn main() -> u8 {
  options = cli.read<Options>("cruise") catch e { return cli.report(e) }
  (opened, plan) = folder.open(options.folder.path()) catch e {
    return io.report(1, "cruise: can't open voyage.json: {e}")
  }

  var state = State { app: App(plan, opened: Clock.now().seconds() / 60), folder: opened }
  exit_code: u8 = match run_on_screen(edit state) {
    :quit => 0
    :interrupted => 130  // as a shell reports Ctrl-C
  } catch e {
    io.report(1, "cruise: can't use the terminal: {e}")
  }

  // The work is saved however the screen ended.
  state.folder.save(state.app.plan) catch e {
    Console.print(folder.to_json(state.app.plan))
    return io.report(1, "cruise: can't save the voyage, so it's printed above: {e}")
  }

  exit_code
}
