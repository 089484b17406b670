import file_details
import sim
import system { FakeDisk, FakeLog }
import tasks
import ./samples { coastal, example }

with Fs, Disk, FileInfo, FileControl = FakeDisk.new(), Log = FakeLog.new()

fn save_in_new_run(plan: Voyage) {
  var folder = open("trip").0
  folder.save(plan)
}

test "a voyage is read back as it was saved" (plan: Voyage) {
  save_in_new_run(plan)
  expect load("trip") == plan
}

test "looking at a voyage writes nothing" {
  save_in_new_run(Voyage {})
  expect Fs.files.is_empty() and not Fs.is_folder("trip")
}

test "a file that something else has changed isn't overwritten" {
  var folder = open("trip").0
  folder.save(coastal())
  contents = each("half an edit", to_json(example()))
  Fs.files["trip/voyage.json"] = copy contents.bytes
  expect folder.save(Voyage {}) fails ChangedElsewhere {}
  expect Fs.files["trip/voyage.json"] == contents
}

test "of two planners who save at once, one is told" {
  folder = open("trip").0
  plans = [coastal(), example()]
  were_saved = tasks.map(plans, plan => {
    var own = copy folder
    own.save(plan) catch ChangedElsewhere(_) { return false }
    true
  })

  expect were_saved.count(is_saved => is_saved) == 1
  expect load("trip") == plans[were_saved.find(true) else panic("one was")]
}

test "after a failing disk, the file is whole and saving goes on" {
  save_in_new_run(coastal())
  var folder = open("trip").0
  plans = [example(), Voyage {}]
  simulate(() => {
    for plan in plans {
      folder.save(plan) catch io.Error(_) {}
    }
  })

  expect load("trip") == coastal() or plans.has(load("trip"))
  folder.save(coastal())
  expect load("trip") == coastal()
}

test "a save that seemed to fail isn't later taken for someone else's" {
  save_in_new_run(example())
  var folder = Folder { path: "trip", saved: Frozen.of(coastal()), attempted: Frozen.of(example()) }
  Fs.free_bytes = 0
  expect folder.save(Voyage {}) fails io.Error { reason: :full, .. }
  Fs.free_bytes = 1_000_000
  folder.save(Voyage {})
  expect load("trip") == Voyage {}
}

test "a crash or a power cut leaves the old voyage or the new one" {
  save_in_new_run(coastal())
  simulate(() => sim.with_crashes(() => {
    save_in_new_run(example()) catch io.Error(_) {}
  }))

  Disk.restart(Sim.below(9))
  expect [coastal(), example()].has(load("trip"))
}

fn edition(name: Str) -> Text? {
  text = (try Fs.files.get("trip/{name}")).utf8_lossy()
  if text == withdrawn { none } else { "{text.lines()[1]}" }
}

fn schedules_agree() -> Bool {
  edition("passenger.txt") is none or edition("passenger.txt") == edition("bridge.txt")
}

test "no crash, power cut or failing disk leaves schedules that disagree" {
  folder = open("trip").0
  folder.export(coastal())
  always(schedules_agree, () => {
    simulate(() => sim.with_crashes(() => {
      folder.export(example()) catch _ {}
    }))

    Disk.restart(Sim.below(9))
  })
}

test "two exports at once leave one pair of schedules" {
  folder = open("trip").0
  always(schedules_agree, () => {
    _ = tasks.map([coastal(), example()], plan => folder.export(plan))
  })

  expect edition("passenger.txt") is not none
}

test "schedules that are links are both replaced where the links lead" {
  folder = open("trip").0
  Fs.files["trip/issued/bridge.txt"] = copy "an old edition".bytes
  Fs.files["trip/issued/passenger.txt"] = copy "an old edition".bytes
  file_details.make_symlink("issued/bridge.txt", "trip/bridge.txt")
  file_details.make_symlink("issued/passenger.txt", "trip/passenger.txt")
  folder.export(example())
  expect io.read_text("trip/issued/bridge.txt").contains("Depart Honolulu")
  expect io.read_text("trip/issued/passenger.txt").contains("Depart Honolulu")
}

test "an export doesn't change who may read the schedules" {
  folder = open("trip").0
  folder.export(coastal())
  name = each("bridge.txt", "passenger.txt")
  file_details.chmod("trip/{name}", 0o640)
  folder.export(example())
  expect file_details.metadata("trip/{name}", follow: true)?.mode == 0o640
}

test "an export to a full disk leaves the last pair of schedules" {
  folder = open("trip").0
  folder.export(coastal())
  Fs.free_bytes = 0
  expect folder.export(example()) fails io.Error { reason: :full, .. }
  expect edition("passenger.txt") is not none and schedules_agree()
}

test "an export is refused if the file has any other voyage" (own: Voyage, other: Voyage) {
  Fs.files["trip/voyage.json"] = to_json(own).into_bytes()
  folder = open("trip").0
  Fs.files["trip/voyage.json"] = json.encode(other).into_bytes()
  if other == own { return folder.export(own) }
  expect folder.export(own) fails ChangedElsewhere {}
  expect Fs.files.keys() == ["trip/voyage.json"]
}

test "an export is refused if the file can't be read" {
  save_in_new_run(coastal())
  folder = open("trip").0
  Fs.denied = ["trip/voyage.json"]
  expect folder.export(coastal()) fails io.Error { reason: :denied, .. }
  expect Fs.files.keys() == ["trip/voyage.json"]
}

test "an export is refused if the voyage is replaced while it waits its turn" {
  save_in_new_run(coastal())
  folder = open("trip").0
  _ = tasks.all(
    () => {
      _turn = io.lock("trip/")
      _ = tasks.sleep(1s)
      save_in_new_run(example())
    },
    () => {
      _ = tasks.sleep(500ms)
      expect folder.export(coastal()) fails ChangedElsewhere {}
    },
  )
}
