// Runs the whole program on a simulated terminal, for the tests that watch it over time.
import extra/tui
import server/scenarios { HostProcess, becomes_true, start_command }

// The screen as one line, with each run of spaces as one.
pub fn screen(sheet: HostProcess) -> Text {
  var pane = tui.Pane.new(80, 24, 0)
  _ = pane.push(sheet.terminal_output().bytes)
  pane.frame(0).text().words().list().join(" ")
}

// Types the keys, and waits for the screen to show the text.
pub fn press(sheet: HostProcess, keys: Str, expected: Str) {
  sheet.type_text(keys)
  expect becomes_true(1s, () => screen(sheet).contains(expected))
}

// Opens the folder "trip", which has to hold a voyage from Honolulu.
pub fn open_sheet() -> HostProcess {
  sheet = start_command("trip", has_terminal: true)
  press(sheet, "", "Honolulu")
  sheet
}
