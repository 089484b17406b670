// These tests run the real main on a fake terminal. Time is simulated, so waiting takes no time.
import file_details
import json
import sockets { FakeSignals }
import system { FakeDisk, FakeEnv, FakeLog, FakeStdin, FakeStdout }
import tasks
import unix { FakeTerminal }
import ./samples

with Env = FakeEnv { vars: Map(), arguments: ["trip"] },
  Fs, Disk, FileInfo, FileControl = FakeDisk.new(),
  Log = FakeLog.new(),
  Signals = FakeSignals.new(),
  Stdin = FakeStdin { input: [], stays_open: true },
  Stdout, Console = FakeStdout.new(),
  Terminal = FakeTerminal.new()

test "q quits, and the terminal is put back" {
  // If the q were lost, the program would rightly keep running.
  run_as_written()
  Fs.files["trip/voyage.json"] = copy samples.example_file
  Stdin.after(2s, "q")
  expect main() == 0 and Terminal.mode is :normal
  expect Stdout.out.contains("Honolulu")
}

test "Ctrl-C isn't a success" {
  run_as_written()
  Stdin.after(1s, "\x03")
  expect main() == 130
}

test "the terminal is put back after SIGTERM" {
  run_as_written()  // If the signal were lost, the program would rightly keep running.
  Signals.after(1s, :term)
  _ = main()
  expect Terminal.mode is :normal and Signals.exit_signal == :term
}

test "it says so if there's no terminal" {
  Terminal.attached = false
  expect main() == 1 and Log.lines.any(line => line.contains("can't use the terminal"))
}

test "a file that isn't a voyage is refused, and left alone" {
  contents = each(
    "shopping list",
    `{"ports":[{"name":"A","offset":"+15:00"}]}`,
    `{"ports":[{"name":"A","offset":"0"},{"name":"B","offset":"0"}]}`,
    `{"ship":{"rates":[{"knots":9,"tonnes_per_day":1},{"knots":9,"tonnes_per_day":2}]}}`,
    `{"ports":[{"name":"A","offset":"0","least_stay":"1000h"}]}`,
    `{"quiet_nights":["2027-02-30"]}`,
    `{"quiet_nights":["2027-03-02","2027-03-01"]}`,
    `{"from_a_later_version":1}`,
  )

  Fs.files["trip/voyage.json"] = copy contents.bytes
  Stdin.after(1s, "q")
  expect main() == 1 and Fs.files["trip/voyage.json"] == contents
  expect Log.lines.any(line => line.contains("can't open voyage.json"))
}

fn saved_ports() -> List<Text> { folder.open("trip").1.ports.map(port => "{port.name}") }

test "an edit is saved while the sheet is still open" {
  run_as_written()
  Stdin.after(1s, "nOslo\r")
  Stdin.after(3s, "q")
  (exit_code, early) = tasks.all(
    () => main(),
    () => {
      _ = tasks.sleep(2s)
      saved_ports()
    },
  )

  expect exit_code == 0 and early == ["Oslo"]
}

test "an edit made at the last moment is saved, however the program ends" {
  run_as_written()
  Stdin.after(1s, "nOslo\r")
  match each("q", "\x03", "signal") {
    "signal" => Signals.after(1010ms, :term)
    key => Stdin.after(1010ms, key)
  }

  _ = main()
  expect saved_ports() == ["Oslo"]
}

test "a port's terms and the rate in port are there when the sheet is reopened" {
  run_as_written()
  Fs.files["trip/voyage.json"] = copy samples.example_file
  Stdin.after(1s, "\t\x1b[F24\r\t\t\tjl7h30\rl16-23\rq")
  expect main() == 0

  var expected = samples.example()
  expected.ship.rate_in_port = 24
  expected.ports[1].least_stay = samples.least("7h30")
  expected.ports[1].departure_windows = [samples.window("16-23")]
  expect folder.open("trip").1 == expected
}

test "the quiet nights are there, in order, when the sheet is reopened or rescued" {
  run_as_written()
  Fs.files["trip/voyage.json"] = copy samples.example_file
  (is_saved, file) = each((true, "trip/voyage.json"), (false, "trip/unsaved-1.json"))
  Stdin.after(2s, "\t\t\t2027-03-03, 2027-03-01, 2027-03-02, 2027-03-03\rq")
  (exit_code, _) = tasks.all(
    () => main(),
    () => {
      _ = tasks.sleep(1s)
      if not is_saved { Fs.files["trip/voyage.json"] = copy `{}`.bytes }
    },
  )

  expect exit_code == (if is_saved { 0 } else { 1 })
  Fs.files["reopened/voyage.json"] = copy Fs.files[file]
  expect folder.open("reopened").1
    == samples.with_quiet(samples.example(), ["2027-03-01", "2027-03-02", "2027-03-03"])
}

test "work that can't be saved is flagged, and printed at the end" {
  run_as_written()
  Fs.free_bytes = 0
  Stdin.after(1s, "nOslo\r")
  Stdin.after(2s, "q")
  expect main() == 1
  expect Stdout.out.contains("NOT SAVED") and Stdout.out.contains(`"name": "Oslo"`)
  expect Stdout.out.contains("either:") and not Stdout.out.contains("Your work is in")
  expect Log.lines.any(line => line.contains("A rescue file can't be written either"))
}

test "x exports both schedules, even just before quitting" {
  run_as_written()
  Fs.files["trip/voyage.json"] = copy samples.example_file
  Stdin.after(1s, "lll18\rxq")
  expect main() == 0
  for name in ["bridge.txt", "passenger.txt"] {
    expect Fs.files["trip/{name}"].contains("Mon 01 Mar 2027 18:00")
  }
}

test "stale schedules get one line on standard error, and the usual exit code" {
  run_as_written()
  Fs.files["trip/voyage.json"] = copy samples.example_file
  (key, exit_code) = each(("q", 0), ("\x03", 130))
  is_edited = each(false, true)
  Stdin.after(1s, if is_edited { "xjjlll+" } else { "x" })
  Stdin.after(2s, key)
  expect Int(main()) == exit_code and Log.lines.size == (if is_edited { 1 } else { 0 })
  expect Log.lines.all(line => line.contains("the schedules are out of date"))
}

test "stale schedules get that line after SIGTERM too, and the edit is saved" {
  run_as_written()
  Fs.files["trip/voyage.json"] = copy samples.example_file
  Stdin.after(1s, "x")
  Stdin.after(2s, "jjlll+")
  Signals.after(each(2010ms, 4s), :term)
  _ = main()
  expect Signals.exit_signal == :term and Fs.files["trip/voyage.json"].contains("2027-03-07 22:15")
  expect Log.lines.size == 1 and Log.lines[0].contains("the schedules are out of date")
}

test "the example's edition codes stay as they were issued" {
  run_as_written()
  Fs.files["trip/voyage.json"] = copy samples.example_file
  (keys, code) = each(("x", "4ca7a079"), ("xjjlll=x", "bd5fe646"))
  Stdin.after(1s, "{keys}q")
  expect main() == 0
  for name in ["bridge.txt", "passenger.txt"] {
    expect Fs.files["trip/{name}"].contains("\nEdition {code}\n")
  }
}

test "an export that fails says so" {
  run_as_written()
  Fs.files["trip/voyage.json"] = copy samples.example_file
  Fs.free_bytes = 0
  Stdin.after(1s, "x")
  Stdin.after(2s, "q")
  expect main() == 0 and Stdout.out.contains("Not exported")
}

test "x says why the edits can't be saved" {
  run_as_written()
  Fs.files["trip/voyage.json"] = copy samples.example_file
  file_details.chmod("trip/voyage.json", 0o444)
  Stdin.after(1s, "lll18\rx")
  Stdin.after(2s, "q")
  expect main() == 1 and Fs.files.keys() == ["trip/voyage.json", "trip/unsaved-1.json"]
  expect Stdout.out.contains(`Not exported: the edits aren't saved: "trip/voyage.json": access is`)
}

test "x is refused if a link would put a schedule over the voyage, a rescue file or the other" {
  run_as_written()
  (link, target) = each(
    ("bridge.txt", "voyage.json"),
    ("passenger.txt", "voyage.json"),
    ("voyage.json", "bridge.txt"),
    ("passenger.txt", "unsaved-1.json"),
    ("passenger.txt", "bridge.txt"),
  )

  if link != "voyage.json" { Fs.files["trip/voyage.json"] = copy samples.example_file }
  Fs.files["trip/{target}"] = copy samples.example_file
  file_details.make_symlink(system.any_path(target), "trip/{link}")
  before = copy Fs.files
  Stdin.after(1s, "x")
  Stdin.after(2s, "q")
  expect main() == 0 and Fs.files == before
  expect Stdout.out.contains("Not exported") and Stdout.out.contains("would be written over")
  expect folder.open("trip").1 == samples.example()
}

test "a voyage that can't be read isn't taken for an empty one" {
  run_as_written()
  Fs.files["trip/voyage.json/inside"] = []
  Stdin.after(1s, "q")
  expect main() == 1 and Log.lines.any(line => line.contains("can't open voyage.json"))
}

test "a save that failed is tried again while the sheet is open" {
  run_as_written()
  Fs.free_bytes = 0
  Stdin.after(1s, "nOslo\r")
  Stdin.after(5s, "q")
  (exit_code, early) = tasks.all(
    () => main(),
    () => {
      _ = tasks.sleep(2s)
      Fs.free_bytes = 1_000_000
      _ = tasks.sleep(1s)
      saved_ports()
    },
  )

  expect Stdout.out.contains("NOT SAVED") and early == ["Oslo"] and exit_code == 0
}

test "if something else changes the file, both its work and the planner's are kept" {
  run_as_written()
  Stdin.after(2s, "nOslo\r")
  Stdin.after(3s, "q")
  (exit_code, _) = tasks.all(
    () => main(),
    () => {
      _ = tasks.sleep(1s)
      Fs.files["trip/voyage.json"] = copy samples.example_file
    },
  )

  expect exit_code == 1 and Fs.files["trip/voyage.json"] == samples.example_file
  expect Stdout.out.contains("NOT SAVED") and Stdout.out.contains(`"name": "Oslo"`)
  expect Log.lines.any(line => {
    line.contains("something else has changed voyage.json. Your work is in unsaved-1.json.")
  })
}

test "an export with problems says that it's a draft" {
  run_as_written()
  Fs.files["trip/voyage.json"] = copy samples.example_file
  Stdin.after(1s, "j9999\rx")
  Stdin.after(2s, "q")
  expect main() == 0 and Stdout.out.contains("DRAFTS")
  for name in ["bridge.txt", "passenger.txt"] {
    expect Fs.files["trip/{name}"].contains("Honolulu to Pago Pago: impossible")
  }
}

test "work that was saved isn't lost if something then puts the old file back" {
  run_as_written()
  Fs.files["trip/voyage.json"] = copy samples.example_file
  Stdin.after(1s, "nOslo\r")
  Stdin.after(5s, "q")
  (exit_code, _) = tasks.all(
    () => main(),
    () => {
      _ = tasks.sleep(2s)
      Fs.files["trip/voyage.json"] = copy samples.example_file
    },
  )

  expect exit_code == 1 and Fs.files["trip/voyage.json"] == samples.example_file
  expect Stdout.out.contains("NOT SAVED") and Stdout.out.contains(`"name": "Oslo"`)
}

type Happening = edit_sheet | replace_file | damage_file | remove_file

// What something else leaves in the file.
table left_by(happening: Happening) -> Str? {
  :replace_file               => `{"ship":{"name":"Theirs"}}`
  :damage_file                => `{"ship":`
  :edit_sheet or :remove_file => none
}

// Runs the sheet, while one of these happens every two seconds. Returns its exit code.
fn run_through(happenings: [Happening]) -> u8 {
  for i, happening in happenings {
    if happening is :edit_sheet { Stdin.after(2s * (i + 1), "nOslo\r") }
  }

  (exit_code, _) = tasks.all(
    () => main(),
    () => for happening in happenings {
      _ = tasks.sleep(2s)
      if happening is :remove_file { io.remove("trip/voyage.json") }
      if left_by(happening) is some(text) { Fs.files["trip/voyage.json"] = copy text.bytes }
    },
  )

  exit_code
}

// What something else has left in the file at the end.
fn left_after(happenings: [Happening]) -> Str? {
  left_by(try happenings.last_where(happening => happening is not :edit_sheet))
}

test "whatever happens to the file, the planner's work ends up in it or printed" {
  run_as_written()
  happenings = [each(Happening.all), each(Happening.all), each(Happening.all)]
  quits_at_once = each(false, true)
  Stdin.after(if quits_at_once { 6010ms } else { 8s }, "q")
  exit_code = run_through(happenings)

  edits = happenings.count(happening => happening is :edit_sheet)
  printed = Stdout.out.utf8_lossy().count(`"name": "Oslo"`)
  if left_after(happenings) is some(theirs) {
    expect Fs.files["trip/voyage.json"] == theirs and printed == edits
    expect exit_code == (if edits > 0 { 1 } else { 0 })
    expect if edits > 0 { is_kept(edits) } else { Fs.files.size == 1 }

    // The planner is told in good time, since a terminal that's closed can't be printed on.
    if not quits_at_once { expect Stdout.out.contains("NOT SAVED") == (edits > 0) }
  } else {
    expect saved_ports().size == edits and printed == 0 and exit_code == 0
  }
}

test "whatever happens to the file, x exports just when it's the sheet's own or missing" {
  run_as_written()
  Fs.files["trip/voyage.json"] = copy samples.example_file
  schedules = ["trip/bridge.txt", "trip/passenger.txt"]
  for file in schedules { Fs.files[file] = copy "as issued".bytes }
  happenings = [each(Happening.all), each(Happening.all), each(Happening.all)]
  Stdin.after(each(6010ms, 8s), "x")
  Stdin.after(9s, "q")
  _ = run_through(happenings)

  is_refused = left_after(happenings) is not none
  expect Stdout.out.contains("Not exported") == is_refused
  for file in schedules {
    expect if is_refused { Fs.files[file] == "as issued" } else { Fs.files[file].contains("Apia") }
  }
}

type Obstacle = nothing | removed | read_only | replaced | one_failed_write

test "whatever stops a save, x exports just when voyage.json has the sheet's edits" {
  run_as_written()
  Fs.files["trip/voyage.json"] = copy samples.example_file
  schedules = ["trip/bridge.txt", "trip/passenger.txt"]
  for file in schedules { Fs.files[file] = copy "as issued".bytes }
  obstacle = each(Obstacle.all)
  (pause, is_undone) = (each(1ms, 1s), each(false, true))
  Stdin.after(2s, "lll18\r")
  Stdin.after(2s + pause, if is_undone { "ux" } else { "x" })
  Stdin.after(4s, "q")
  (_, (saved, exported)) = tasks.all(
    () => main(),
    () => {
      _ = tasks.sleep(1s)
      match obstacle {
        :nothing => {}
        :removed => io.remove("trip/voyage.json")
        :read_only => file_details.chmod("trip/voyage.json", 0o444)
        :replaced => Fs.files["trip/voyage.json"] = copy `{}`.bytes
        :one_failed_write => Fs.failing_changes = [0]
      }

      // This is too soon after the x for a later save to have made up for it.
      _ = tasks.sleep(1200ms + pause)
      (copy Fs.files.get("trip/voyage.json"), schedules.map(file => Fs.files[file].utf8_lossy()))
    },
  )

  is_refused = match obstacle {
    :nothing | :removed => false
    :read_only => not is_undone
    :replaced => true
    // With nothing to save, it's the export's write that fails.
    :one_failed_write => pause < save_interval
  }

  expect Stdout.out.contains("Not exported") == is_refused
  if is_refused {
    expect exported == ["as issued", "as issued"]
    return
  }

  time = if is_undone { "17:00" } else { "18:00" }
  expect exported.all(text => text.contains("Mon 01 Mar 2027 {time}"))
  if obstacle is :removed and is_undone and pause < save_interval {
    expect saved is none
  } else {
    expect saved is some(bytes) and bytes.contains("2027-03-01 {time}")
  }
}

type Mishap = another_edit | replace_voyage | deny_voyage | remove_rescue | replace_rescue

// Whether some file in the folder is a voyage with this many ports.
fn is_kept(ports: Int) -> Bool {
  Fs.files.any((name, bytes) => {
    name.ends_with(".json") and json.try_decode<Voyage>(bytes.utf8_lossy())?.ports.size == ports
  })
}

test "whatever stops a save, every edit is soon in a file, and nobody else's is overwritten" {
  run_as_written()
  mishaps = [each(Mishap.all), each(Mishap.all), each(Mishap.all)]
  for i, mishap in mishaps {
    if mishap is :another_edit { Stdin.after(2s * (i + 1), "nOslo\r") }
  }

  // The first edit is saved in good time, and the last one comes just before the terminal closes.
  Stdin.after(1s, "nOslo\r")
  Stdin.after(8s, "nOslo\r")
  Signals.after(8010ms, :hup)
  var edits = 1, theirs = Set<Text>()
  _ = tasks.all(
    () => {
      _ = tasks.sleep(2s)
      for mishap in mishaps {
        match mishap {
          :another_edit => edits += 1
          :replace_voyage => theirs.add("trip/voyage.json")
          :deny_voyage => Fs.denied = ["trip/voyage.json"]
          :remove_rescue => if not theirs.has("trip/unsaved-1.json") {
            io.remove("trip/unsaved-1.json")
          }
          :replace_rescue => theirs.add("trip/unsaved-1.json")
        }

        for file in theirs { Fs.files[file] = copy `{}`.bytes }
        _ = tasks.sleep(1500ms)
        expect is_kept(edits) and theirs.all(file => Fs.files[file] == `{}`)
        _ = tasks.sleep(500ms)
      }
    },
    () => main(),
  )

  expect is_kept(edits + 1) and theirs.all(file => Fs.files[file] == `{}`)
}

// Alt-B, Alt-F and Alt-D edit by words, and a Mac sends the first two for Option and an arrow.
test "Alt and a letter, in the middle of typing, isn't a command" {
  run_as_written()
  Fs.files["trip/voyage.json"] = copy samples.example_file

  // This leaves a fit something to do, and opens Pago Pago's arrival.
  Stdin.after(1s, "j3400\rjll\r")
  Stdin.after(2s, "\x1b{each("dfbpnuUxq".char_list())}")
  Stdin.after(3s, "\r")
  Stdin.after(4s, "\x03")
  var expected = samples.example()
  expected.legs[0].miles = 3400
  expect main() == 130 and folder.open("trip").1 == expected
}
