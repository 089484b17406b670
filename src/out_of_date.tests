// These tests watch a sheet while the voyage and its exported schedules drift apart.
import json
import server/scenarios { HostProcess, read_file, remove_file, wait, write_file }
import ./main
import ./samples
import ./schedules
import ./terminals { open_sheet, screen }
import ./voyage { Voyage }

const notice = "The schedules are out of date. Press x to export them."
const last_words = "cruise: the schedules are out of date"

// Types the keys, and says whether the notice shows two seconds later.
fn is_flagged_after(sheet: HostProcess, keys: Str) -> Bool {
  sheet.type_text(keys)
  wait(2s)
  screen(sheet).contains(notice)
}

// Types the keys and quits at once. Says whether the sheet warned as it did.
fn warns_on_quitting(sheet: HostProcess, keys: Str = "") -> Bool {
  sheet.type_text("{keys}q")
  expect sheet.wait_for_exit(1s) == 0
  sheet.terminal_output().contains(last_words)
}

test "an edit after an export is flagged until the next, on every page and on quitting"
    with scenarios {
  scenarios.run(main.main, autostart: false, () => {
    write_file("trip/voyage.json", samples.example_file)
    sheet = open_sheet()
    expect not is_flagged_after(sheet, "jjlll+") and not is_flagged_after(sheet, "ux")
    expect is_flagged_after(sheet, "1800\r")
    for _ in 0..5 { expect is_flagged_after(sheet, "\t") }
    expect not is_flagged_after(sheet, "u") and is_flagged_after(sheet, "U")
    expect warns_on_quitting(sheet)
    expect (read_file("trip/passenger.txt") else "").contains("22:00  Depart Pago Pago")

    reopened = open_sheet()
    expect is_flagged_after(reopened, "") and not is_flagged_after(reopened, "x")
    remove_file("trip/passenger.txt")
    expect is_flagged_after(reopened, "")
    expect not warns_on_quitting(reopened, "x")
  })
}

test "a sheet that isn't saved, or whose voyage has changed, says that instead" with scenarios {
  scenarios.run(main.main, autostart: false, () => {
    write_file("trip/voyage.json", samples.example_file)
    write_file("trip/bridge.txt", "an old edition")
    sheet = open_sheet()
    expect is_flagged_after(sheet, "")

    write_file("trip/voyage.json", "\{}")
    (keys, shown, exit_code, parting) = each(
      ("", "voyage.json has changed", 0, "cruise: voyage.json has changed"),
      ("jjlll+", "NOT SAVED", 1, "cruise: can't save the voyage"),
    )

    expect not is_flagged_after(sheet, keys) and screen(sheet).contains(shown)
    sheet.type_text("q")
    expect sheet.wait_for_exit(1s) == exit_code
    output = sheet.terminal_output()
    expect output.contains(parting) and not output.contains(last_words)
  })
}

test "neither the help nor a stream of edits holds the notice up" with scenarios {
  scenarios.run(main.main, autostart: false, () => {
    write_file("trip/voyage.json", samples.example_file)
    sheet = open_sheet()
    (start, keys) = each(("?", ["", ""]), ("jjlll", ["+", "-"]))
    expect not is_flagged_after(sheet, "x{start}")
    remove_file("trip/bridge.txt")
    for i in 0..20 {
      sheet.type_text(keys[i % 2])
      wait(100ms)
    }

    expect screen(sheet).contains(notice)
  })
}

table Schedule | path: Str {
  bridge       | "trip/bridge.txt"
  passenger    | "trip/passenger.txt"
}

table Keys | text: Str {
  later    | "+"
  earlier  | "-"
  undo     | "u"
  redo     | "U"
  export   | "x"
  page     | "\t"
}

// Something other than the sheet may remove a schedule, or write one.
type Step =
  | press(Keys)
  | reopen(after: Keys)
  | remove(Schedule)
  | spoil(Schedule)
  | write_original(Schedule)
  | write_current(Schedule)

fn saved_voyage() -> Voyage { json.decode<Voyage>(read_file("trip/voyage.json") else "") }

fn schedule_text(schedule: Schedule, plan: Voyage) -> Text {
  lines = if schedule is :bridge { schedules.bridge(plan) } else { schedules.passenger(plan) }
  lines.join("\n") + "\n"
}

// There's a schedule, and an export would change what's in the folder.
fn would_mislead() -> Bool {
  plan = saved_voyage()
  Schedule.all.any(schedule => read_file(schedule.path) is not none)
    and Schedule.all.any(schedule => read_file(schedule.path) != schedule_text(schedule, plan))
}

test "whoever changes what, the sheet warns just when the schedules aren't the voyage's" (
  steps: [Step; 6],
) with scenarios {
  scenarios.run(main.main, autostart: false, () => {
    write_file("trip/voyage.json", samples.example_file)
    to_departure = "jjlll"
    var sheet = open_sheet()
    expect not is_flagged_after(sheet, to_departure)
    for step in steps {
      match step {
        :press(keys) => sheet.type_text(keys.text)
        :reopen(keys) => {
          expect warns_on_quitting(sheet, keys.text) == would_mislead()
          sheet = open_sheet()
          sheet.type_text(to_departure)
        }
        :remove(schedule) => remove_file(schedule.path)
        :spoil(schedule) => write_file(schedule.path, "a note")
        :write_original(schedule) =>
          write_file(schedule.path, schedule_text(schedule, samples.example()))
        :write_current(schedule) =>
          write_file(schedule.path, schedule_text(schedule, saved_voyage()))
      }

      expect is_flagged_after(sheet, "") == would_mislead()
    }
  })
}
