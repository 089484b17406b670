// These tests run several sheets at once on one simulated machine.
import server/scenarios {
  HostProcess, becomes_true, consistently, read_file, remove_file, start_command, wait, write_file,
}
import ./folder
import ./main
import ./samples
import ./schedules
import ./terminals { open_sheet, press, screen }

const notice = "voyage.json has changed. Quit and reopen it."

// Opens two sheets on the example, and returns the one that's left after the other has moved Pago
// Pago's departure to 22:15, exported and quit.
fn overtaken_sheet() -> HostProcess {
  write_file("trip/voyage.json", samples.example_file)

  // The one that's left opens last, so that it hasn't yet checked on the file when this returns.
  (other, overtaken) = (open_sheet(), open_sheet())
  press(other, "jjlll+x", "Exported")
  other.type_text("q")
  expect other.wait_for_exit(1s) == 0
  overtaken
}

fn shared_files() -> List<Text?> {
  ["voyage.json", "bridge.txt", "passenger.txt"].map(name => read_file("trip/{name}"))
}

test "an unedited sheet says that the voyage has changed, and won't export over it" with scenarios {
  scenarios.run(main.main, autostart: false, () => {
    sheet = overtaken_sheet()
    theirs = shared_files()
    if each(false, true) {
      expect becomes_true(2s, () => screen(sheet).contains(notice))
    } else {
      expect not screen(sheet).contains(notice)
    }

    press(sheet, "x", "Not exported: something else has changed voyage.json.")
    sheet.type_text("q")
    expect sheet.wait_for_exit(1s) == 0
    expect shared_files() == theirs and read_file("trip/unsaved-1.json") is none
  })
}

test "the notice lasts as long as the file is damaged, whatever keys are pressed" with scenarios {
  scenarios.run(main.main, autostart: false, () => {
    write_file("trip/voyage.json", samples.example_file)
    sheet = open_sheet()
    sheet.type_text(each("", "?", "\r", "\t\t"))
    expect consistently(2s, () => not screen(sheet).contains(notice))

    write_file("trip/voyage.json", "half an edit")
    expect becomes_true(2s, () => screen(sheet).contains(notice))
    sheet.type_text("j")
    expect consistently(2s, () => screen(sheet).contains(notice))

    if each(false, true) {
      write_file("trip/voyage.json", samples.example_file)
    } else {
      remove_file("trip/voyage.json")
    }

    expect becomes_true(2s, () => not screen(sheet).contains(notice))
  })
}

test "an edit that can't be saved outlasts the terminal, in a file of its own" with scenarios {
  scenarios.run(main.main, autostart: false, () => {
    sheet = overtaken_sheet()
    theirs = shared_files()
    (earlier, rescue): (Str?, Str) = each((none, "unsaved-1.json"), ("old work", "unsaved-2.json"))
    if earlier is some(text) { write_file("trip/unsaved-1.json", text) }

    press(sheet, "jjjjlll+", "NOT SAVED")
    press(sheet, "+x", "Not exported")
    expect screen(sheet).contains("changed voyage.json. Your work is in {rescue}.")
    sheet.signal(:hup)
    expect sheet.wait_for_exit(1s) is not none

    expect shared_files() == theirs
    if earlier is not none { expect read_file("trip/unsaved-1.json") == earlier }
    expect read_file("trip/unsaved-{if earlier is none { 2 } else { 3 }}.json") is none

    write_file("rescued/voyage.json", read_file("trip/{rescue}") else "")
    reopened = start_command("rescued", has_terminal: true)
    press(reopened, "", "Pago Pago -11:00 Sun 07 Mar 08:00 Sun 07 Mar 22:00")
    expect screen(reopened).contains("Apia +13:00 Tue 09 Mar 07:00 Tue 09 Mar 18:30")
  })
}

test "of two sheets that edit and export at once, only the one that's saved exports"
    with scenarios {
  scenarios.run(main.main, autostart: false, () => {
    write_file("trip/voyage.json", samples.example_file)
    sheets = [open_sheet(), open_sheet()]
    dates = ["2027-03-03", "2027-03-09"]
    sheets[0].type_text("\t\t\t{dates[0]}\rx")
    wait(each(0ms, 10ms, 200ms))
    sheets[1].type_text("\t\t\t{dates[1]}\rx")
    wait(1s)

    winner =
      sheets.find_where(sheet => screen(sheet).contains("Exported")) else panic("neither did")
    refused = screen(sheets[1 - winner])
    expect refused.contains("Not exported: something else has changed voyage.json.")
    expect refused.contains("NOT SAVED") and refused.contains("Your work is in unsaved-1.json.")

    plans = dates.map(date => samples.with_quiet(samples.example(), [date]))
    expect shared_files() == [
      folder.to_json(plans[winner]) + "\n",
      schedules.bridge(plans[winner]).join("\n") + "\n",
      schedules.passenger(plans[winner]).join("\n") + "\n",
    ]

    expect read_file("trip/unsaved-1.json") == folder.to_json(plans[1 - winner]) + "\n"
  })
}
