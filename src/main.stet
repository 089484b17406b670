// cruise FOLDER
//
// Opens the voyage in FOLDER as a worksheet on the terminal, and saves it as it changes.
import cli
import io
import screen_io { ScreenIo }
import terminal
import extra/term_ui as ui
import ./app { App }
import ./file_names
import ./folder { Folder }
import ./view
import ./voyage { Voyage }
import ./warnings { FileStatus, Warning }

// Files are only ever saved over, which keeps their links and permissions. None is removed or
// moved.
claim never uses files except [files.read, io.make_folders, io.lock, io.save, io.update]

// Plans a cruise's port calls, speeds, fuel and clock changes.
data Options {
  folder: cli.File,  // where the voyage and its schedules are kept
}

Options is cli.Cli { folder as "FOLDER" }

// How long the program has to finish after a signal such as SIGTERM.
const time_to_stop = 5s

const save_interval = 250ms
const poll_interval = 1s

type State { app: App, folder: Folder }

// Work goes on after a save fails, and the save is tried again.
fn autosave(edit state: State) {
  claim state.app.plan == old state.app.plan
  claim if Folder.save failed _ { state.app.files.save_failure is not none }
  claim after Folder.save(_, _) failed _ { Folder.rescue(plan: old state.app.plan) called }
  claim if Folder.holds returned true and Folder.save never called {
    state.app.files.save_failure is none
  }

  if state.folder.holds(state.app.plan) {
    state.app.files.save_failure = none
  } else if ui.every("save", save_interval) and save_or_rescue(edit state) is none {
    state.app.files.has_voyage_changed = false
    compare_editions(edit state)
  }
}

// Anything may change the folder's files, at any time.
fn poll_folder(edit state: State) {
  state.folder.notice_displaced_work()
  state.app.files.has_voyage_changed = state.folder.has_voyage_changed()
  compare_editions(edit state)
}

// This is done on opening and after a save too, so that the warning doesn't wait for the next poll.
fn compare_editions(edit state: State) {
  state.app.files.are_schedules_out_of_date = state.folder.are_schedules_out_of_date(state.app.plan)
}

// Returns why the save failed, if it did.
fn save_or_rescue(edit state: State) -> Text? {
  state.folder.save(state.app.plan) catch e {
    state.app.files.save_failure = "{e}. {rescue(edit state.folder, state.app.plan)}"
    return "{e}"
  }

  none
}

// Tries the rescue file, and returns what to tell the planner.
fn rescue(edit place: Folder, plan: Voyage) -> Text {
  name = place.rescue(plan) catch e { return "A rescue file can't be written either: {e}." }
  "Your work is in {name}."
}

fn export(edit state: State) {
  claim state.app.plan == old state.app.plan
  claim if Folder.save failed _ { state.app.files.save_failure is not none }
  claim after Folder.save(_, _) failed _ { Folder.rescue(plan: old state.app.plan) called }

  // A save that fails doesn't settle it, since the edits may have been undone.
  save_failure = save_or_rescue(edit state)
  state.folder.export(state.app.plan) catch e {
    cause = if e is folder.Unsaved(_) and save_failure is some(reason) { ": {reason}" } else { "" }
    return state.app.note_export(failure: "{e}{cause}")
  }

  state.app.note_export(failure: none)
}

// Takes over the terminal, runs the view until it ends, and then puts the terminal back.
fn run_on_screen(edit state: State) -> ui.Ending {
  options = ui.Options { uses_mouse: false }
  (ending, received) = terminal.full_screen(time_to_stop, screen => with ScreenIo = screen.io() {
    ui.run(edit state, options, (edit draft, edit provider) => with ui.View = edit provider {
      view.show(edit draft.app)
      if draft.app.is_export_requested {
        export(edit draft)
        poll_folder(edit draft)
      }

      if ui.every("poll", poll_interval) { poll_folder(edit draft) }
      autosave(edit draft)
    })
  })

  // If a signal stopped the program, it exits by that signal once main has returned.
  if received is some(signal) { Signals.exit_with_signal(signal) }
  ending
}

// Returns whether the voyage was saved.
fn save_or_print(edit state: State) -> Bool {
  claim before Folder.save(_, plan) { plan == old state.app.plan }
  claim if result {
    Folder.save returned _
  } else {
    folder.to_json(plan: old state.app.plan) called and Console.print called
  }

  // Printing on a terminal that's been closed can end the program.
  claim before Console.print(_) { Folder.rescue(plan: old state.app.plan) called }

  state.folder.save(state.app.plan) catch e {
    warning = Warning.not_saved("{e}. {rescue(edit state.folder, state.app.plan)}")
    Console.print(folder.to_json(state.app.plan))
    _ = io.report(1, "cruise: {warning.on_quitting()}")
    return false
  }

  true
}

// Once the work is saved, there's something to say only if the schedules aren't the sheet's.
fn warn_on_quitting(state: State) {
  if not state.folder.are_schedules_out_of_date(state.app.plan) { return }
  files = FileStatus {
    has_voyage_changed: state.folder.has_voyage_changed(),
    are_schedules_out_of_date: true,
  }

  if files.warning() is some(warning) { Log.line("cruise: {warning.on_quitting()}") }
}

fn main() -> u8 {
  // The work is saved however the screen ended.
  claim after run_on_screen(_) returned _ { save_or_print called }
  claim after run_on_screen(_) failed _ { save_or_print called }

  // A voyage that couldn't be read is never saved over.
  claim before Folder.save(_, _) { folder.open returned _ }

  options = cli.read<Options>("cruise") catch e { return cli.report(e) }
  (opened, plan) = folder.open(options.folder.path()) catch e {
    return io.report(1, "cruise: can't open {file_names.voyage}: {e}")
  }

  var state = State { app: App(plan, opened: Clock.now().seconds() / 60), folder: opened }
  compare_editions(edit state)
  exit_code: u8 = match run_on_screen(edit state) {
    :quit => 0
    :interrupted => 130  // as a shell reports Ctrl-C
  } catch e {
    io.report(1, "cruise: can't use the terminal: {e}")
  }

  if not save_or_print(edit state) { return 1 }
  warn_on_quitting(state)
  exit_code
}
