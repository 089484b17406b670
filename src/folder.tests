import file_details
import sim
import system { FakeDisk, FakeLog }
import tasks
import ./samples { coastal, example }

with Fs, Disk, FileInfo, FileControl = FakeDisk.new(), Log = FakeLog.new()

fn save_in_new_run(plan: Voyage) {
  var folder = open("trip").0
  folder.save(plan)
}

test "a voyage is read back as it was saved" (plan: Voyage) {
  save_in_new_run(plan)
  expect load("trip") == plan
}

test "looking at a voyage writes nothing" {
  save_in_new_run(Voyage {})
  expect Fs.files.is_empty() and not Fs.is_folder("trip")
}

test "a file that something else has changed isn't overwritten" {
  var folder = open("trip").0
  folder.save(coastal())
  contents = each("half an edit", to_json(example()))
  Fs.files["trip/voyage.json"] = copy contents.bytes
  expect folder.save(Voyage {}) fails ChangedElsewhere {}
  expect Fs.files["trip/voyage.json"] == contents
}

test "of two planners who save at once, one is told" {
  folder = open("trip").0
  plans = [coastal(), example()]
  were_saved = tasks.map(plans, plan => {
    var own = copy folder
    own.save(plan) catch ChangedElsewhere(_) { return false }
    true
  })

  expect were_saved.count(is_saved => is_saved) == 1
  expect load("trip") == plans[were_saved.find(true) else panic("one was")]
}

test "after a failing disk, the file is whole and saving goes on" {
  save_in_new_run(coastal())
  var folder = open("trip").0
  plans = [example(), Voyage {}]
  simulate(() => {
    for plan in plans {
      folder.save(plan) catch io.Error(_) {}
    }
  })

  expect load("trip") == coastal() or plans.has(load("trip"))
  folder.save(coastal())
  expect load("trip") == coastal()
}

test "a save that seemed to fail isn't later taken for someone else's" {
  save_in_new_run(example())
  var folder = Folder.opened_with("trip", coastal())
  folder.file.attempted = Frozen.of(example())
  Fs.free_bytes = 0
  expect folder.save(Voyage {}) fails io.Error { reason: :full, .. }
  Fs.free_bytes = 1_000_000
  folder.save(Voyage {})
  expect load("trip") == Voyage {}
}

test "a crash or a power cut leaves the old voyage or the new one" {
  save_in_new_run(coastal())
  simulate(() => sim.with_crashes(() => {
    save_in_new_run(example()) catch io.Error(_) {}
  }))

  Disk.restart(Sim.below(9))
  expect [coastal(), example()].has(load("trip"))
}

fn rescued(number: Int) -> Voyage {
  json.decode_saved<Voyage>(io.read("trip/unsaved-{number}.json"))
}

fn folder_on_disk() -> Folder {
  io.make_folders("trip")
  open("trip").0
}

test "a rescue file is just what a save would have written" (plan: Voyage) {
  var folder = folder_on_disk()
  folder.save(coastal())
  expect folder.rescue(plan) == "unsaved-1.json"
  folder.save(plan)
  expect Fs.files["trip/unsaved-1.json"] == Fs.files["trip/voyage.json"]
}

test "a sheet takes the first name that's free, and keeps to it" {
  var folder = folder_on_disk()
  match each("the same voyage", "a folder", "a broken link") {
    "a folder" => io.make_folders("trip/unsaved-1.json")
    "a broken link" => file_details.make_symlink("gone", "trip/unsaved-1.json")
    else => Fs.files["trip/unsaved-1.json"] = file_bytes(coastal())
  }

  Fs.files["trip/unsaved-3.json"] = []
  expect folder.rescue(coastal()) == "unsaved-2.json"
  io.remove("trip/unsaved-1.json")
  if each(false, true) { io.remove("trip/unsaved-2.json") }
  plan = each(coastal(), example())
  expect folder.rescue(plan) == "unsaved-2.json" and rescued(2) == plan
}

test "sheets that need rescuing at once get a file each" {
  folder = folder_on_disk()
  plans = [coastal(), example(), Voyage {}]
  names = simulate(only: [], () => tasks.map(plans, plan => {
    var own = copy folder
    _ = own.rescue(coastal())
    own.rescue(plan)
  }))

  expect names.sorted() == ["unsaved-1.json", "unsaved-2.json", "unsaved-3.json"]
  for i, name in names { expect Fs.files["trip/{name}"] == file_bytes(plans[i]) }
}

test "a rescue file that's no longer the sheet's to write is left for another" {
  var folder = folder_on_disk(), other = folder_on_disk()
  _ = folder.rescue(coastal())
  first = "trip/unsaved-1.json"
  match each("unreadable", "read-only", "a folder", "another sheet's") {
    "unreadable" => file_details.chmod("trip/unsaved-1.json", 0)
    "read-only" => file_details.chmod("trip/unsaved-1.json", 0o444)
    change => {
      io.remove("trip/unsaved-1.json")
      if change == "a folder" {
        io.make_folders("trip/unsaved-1.json")
      } else {
        expect other.rescue(Voyage {}) == "unsaved-1.json"
      }
    }
  }

  left = copy Fs.files.get(first)
  expect folder.rescue(example()) == "unsaved-2.json" and rescued(2) == example()
  expect Fs.files.get(first) == left
}

test "after a failing disk, a sheet still has just one rescue file" {
  var folder = folder_on_disk()
  simulate(
    () => for plan in [coastal(), coastal(), example()] {
      _ = folder.rescue(plan) catch _ { continue }
      expect Fs.files["trip/unsaved-1.json"] == file_bytes(plan)
    }
  )

  expect folder.rescue(Voyage {}) == "unsaved-1.json" and rescued(1) == Voyage {}
  expect not io.exists("trip/unsaved-2.json")
}

fn edition(name: Str) -> Text? {
  text = (try Fs.files.get("trip/{name}")).utf8_lossy()
  if text == withdrawn { none } else { "{text.lines()[1]}" }
}

fn schedules_agree() -> Bool {
  edition("passenger.txt") is none or edition("passenger.txt") == edition("bridge.txt")
}

// Exports from a sheet that has no edits, and whose voyage.json has been removed.
fn export_unedited(plan: Voyage) { Folder.opened_with("trip", plan).export(plan) }

test "no crash, power cut or failing disk leaves schedules that disagree" {
  export_unedited(coastal())
  always(schedules_agree, () => {
    simulate(() => sim.with_crashes(() => {
      export_unedited(example()) catch _ {}
    }))

    Disk.restart(Sim.below(9))
  })
}

test "two exports at once leave one pair of schedules" {
  always(schedules_agree, () => {
    _ = tasks.map([coastal(), example()], plan => export_unedited(plan))
  })

  expect edition("passenger.txt") is not none
}

test "schedules that are links are both replaced where the links lead" {
  Fs.files["trip/issued/bridge.txt"] = copy "an old edition".bytes
  Fs.files["trip/issued/passenger.txt"] = copy "an old edition".bytes
  file_details.make_symlink("issued/bridge.txt", "trip/bridge.txt")
  file_details.make_symlink("issued/passenger.txt", "trip/passenger.txt")
  export_unedited(example())
  expect io.read_text("trip/issued/bridge.txt").contains("Depart Honolulu")
  expect io.read_text("trip/issued/passenger.txt").contains("Depart Honolulu")
}

table Name  | text: Str {
  voyage    | "voyage.json"
  rescue    | "unsaved-12.json"
  bridge    | "bridge.txt"
  passenger | "passenger.txt"
  first     | "a.txt"
  second    | "unsaved-notes.json"
}

// The ways for a link to name a file beside it.
table Spelling | prefix: Str {
  plain        | ""
  absolute     | "/here/trip/"
  by_parent    | "../trip/"
  by_link      | "this/"
}

type Entry = missing | file | link(Name, Spelling)

// The name that the links lead to, unless they go round in a circle.
fn end_of(entries: [Entry], name: Name) -> Name? {
  var at = name
  for _ in entries {
    :link(next, _) = entries[Int(at)] else return at
    at = next
  }

  none
}

test "whatever the links, an export gives each schedule a file of its own, or writes nothing" (
  entries: [Entry; 6],
) {
  Fs.files["trip/voyage.json"] = file_bytes(coastal())
  folder = open("trip").0
  io.remove("trip/voyage.json")
  file_details.make_symlink(".", "trip/this")
  for name in Name.all {
    match entries[Int(name)] {
      :missing => {}
      :file => Fs.files["trip/{name.text}"] = file_bytes(coastal())
      :link(target, spelling) => file_details.make_symlink(
        system.any_path(spelling.prefix + target.text),
        "trip/{name.text}",
      )
    }
  }

  var expected = copy Fs.files
  taken = [end_of(entries, :voyage), end_of(entries, :rescue)]
  if end_of(entries, :voyage) is not none
      and end_of(entries, :bridge) is some(for_bridge)
      and end_of(entries, :passenger) is some(for_cabins)
      and for_bridge != for_cabins
      and not taken.has(for_bridge)
      and not taken.has(for_cabins) {
    expected["trip/{for_bridge.text}"] = file_text(schedules.bridge(coastal())).into_bytes()
    expected["trip/{for_cabins.text}"] = file_text(schedules.passenger(coastal())).into_bytes()
    folder.export(coastal())
  } else {
    expect folder.export(coastal()) fails _
  }

  expect Fs.files == expected
}

test "a hard link, or a rescue file that leads nowhere, doesn't stop an export" {
  save_in_new_run(coastal())
  folder = open("trip").0
  file_details.make_hard_link("trip/voyage.json", "trip/bridge.txt")
  target = each(".", "gone/file", "voyage.json/file", "unsaved-1.json")
  file_details.make_symlink(system.any_path(target), "trip/unsaved-1.json")
  folder.export(coastal())
  expect load("trip") == coastal() and io.read_text("trip/bridge.txt").contains("Depart Aby")
}

test "an export doesn't change who may read the schedules" {
  export_unedited(coastal())
  name = each("bridge.txt", "passenger.txt")
  file_details.chmod("trip/{name}", 0o640)
  export_unedited(example())
  expect file_details.metadata("trip/{name}", follow: true)?.mode == 0o640
}

test "a schedule that can't be read is stale, and one with other line ends isn't" {
  export_unedited(coastal())
  folder = open("trip").0
  Fs.files["trip/bridge.txt"] = Fs.files["trip/bridge.txt"].replace("\n", "\r\n")
  expect not folder.are_schedules_out_of_date(coastal())

  io.remove("trip/bridge.txt")
  if each(false, true) { io.remove("trip/passenger.txt") }
  match each("a folder", "a pipe", "not text") {
    "a folder" => io.make_folders("trip/bridge.txt")
    "a pipe" => file_details.make_pipe("trip/bridge.txt", 0o644)
    else => Fs.files["trip/bridge.txt"] = [0xff]
  }

  expect folder.are_schedules_out_of_date(coastal())
}

test "an export to a full disk leaves the last pair of schedules" {
  export_unedited(coastal())
  Fs.free_bytes = 0
  expect export_unedited(example()) fails io.Error { reason: :full, .. }
  expect edition("passenger.txt") is not none and schedules_agree()
}

test "an export is refused if the file has any other voyage" (own: Voyage, other: Voyage) {
  Fs.files["trip/voyage.json"] = to_json(own).into_bytes()
  folder = open("trip").0
  Fs.files["trip/voyage.json"] = json.encode(other).into_bytes()
  if other == own { return folder.export(own) }
  expect folder.export(own) fails ChangedElsewhere {}
  expect Fs.files.keys() == ["trip/voyage.json"]
}

test "an export is refused unless its voyage is the one that's saved" (
  own: Voyage,
  edited: Voyage,
) {
  set_time_limit(120s)
  save_in_new_run(own)
  folder = open("trip").0
  if each(false, true) { io.remove("trip/voyage.json") }
  if edited == own { return folder.export(edited) }
  expect folder.export(edited) fails Unsaved {}
  expect edition("bridge.txt") is none and not io.exists("trip/passenger.txt")
}

test "edits that were saved aren't exported once they've gone from the file" {
  var folder = open("trip").0
  folder.save(coastal())
  io.remove("trip/voyage.json")
  Fs.free_bytes = 0
  expect folder.save(coastal()) fails io.Error { reason: :full, .. }
  Fs.free_bytes = 1_000_000
  expect folder.export(coastal()) fails Unsaved {}
}

test "an export is refused if the file can't be read" {
  save_in_new_run(coastal())
  folder = open("trip").0
  Fs.denied = ["trip/voyage.json"]
  expect folder.export(coastal()) fails io.Error { reason: :denied, .. }
  expect Fs.files.keys() == ["trip/voyage.json"]
}

test "an export is refused if the voyage is replaced while it waits its turn" {
  save_in_new_run(coastal())
  folder = open("trip").0
  _ = tasks.all(
    () => {
      _turn = io.lock("trip/")
      _ = tasks.sleep(1s)
      save_in_new_run(example())
    },
    () => {
      _ = tasks.sleep(500ms)
      expect folder.export(coastal()) fails ChangedElsewhere {}
    },
  )
}
