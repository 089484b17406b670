// These tests watch a sheet while the voyage and its exported schedules drift apart.
import extra/tui
import server/scenarios { HostProcess, read_file, remove_file, start_command, wait, write_file }
import ./main
import ./samples

const notice = "The schedules are out of date. Press x to export them."
const last_words = "cruise: the schedules are out of date"

fn screen(sheet: HostProcess) -> Text {
  var pane = tui.Pane.new(80, 24, 0)
  _ = pane.push(sheet.terminal_output().bytes)
  pane.frame(0).text()
}

// Types the keys, and says whether the notice shows two seconds later.
fn is_flagged_after(sheet: HostProcess, keys: Str) -> Bool {
  sheet.type_text(keys)
  wait(2s)
  screen(sheet).contains(notice)
}

// Types the keys and quits at once. Says whether the sheet warned as it did.
fn warns_on_quitting(sheet: HostProcess, keys: Str = "") -> Bool {
  sheet.type_text("{keys}q")
  expect sheet.wait_for_exit(1s) == 0
  sheet.terminal_output().contains(last_words)
}

fn open_sheet() -> HostProcess { start_command("trip", has_terminal: true) }

test "an edit after an export is flagged until the next, on every page and on quitting"
    with scenarios {
  scenarios.run(main.main, autostart: false, () => {
    write_file("trip/voyage.json", samples.example_file)
    sheet = open_sheet()
    expect not is_flagged_after(sheet, "jjlll+") and not is_flagged_after(sheet, "ux")
    expect is_flagged_after(sheet, "1800\r")
    for _ in 0..5 { expect is_flagged_after(sheet, "\t") }
    expect not is_flagged_after(sheet, "u") and is_flagged_after(sheet, "U")
    expect warns_on_quitting(sheet)
    expect (read_file("trip/passenger.txt") else "").contains("22:00  Depart Pago Pago")

    reopened = open_sheet()
    expect is_flagged_after(reopened, "") and not is_flagged_after(reopened, "x")
    remove_file("trip/passenger.txt")
    expect is_flagged_after(reopened, "")
    expect not warns_on_quitting(reopened, "x")
  })
}
