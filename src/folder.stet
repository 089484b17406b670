// The folder that holds a voyage, and the schedules that are exported from it.
part folder/voyage_file

import file_details
import io
import json
import ./schedules
import ./voyage { Voyage }

// How long to wait for another copy of the program that's saving.
const lock_wait = 2s

pub type Folder {
  path: Path,
  // This is voyage.json.
  file: VoyageFile,
  work: Work = :none_saved,
  rescue_file: RescueFile? = none,
}
  // It never forgets that it has saved something.
  claim every method { old @work is :none_saved or @work is not :none_saved }

// Work is displaced when something else changes or removes the file that it was saved in.
type Work = none_saved | in_file | displaced

pub data ChangedElsewhere {}

pub ChangedElsewhere is Shown {
  fn text(self) -> LogLine { "something else has changed voyage.json" }
}

// A folder that has no voyage yet starts with an empty one. Nothing is written until it's edited.
pub fn open(take path: Path) -> (Folder, Voyage) {
  plan = load(path)
  (Folder.opened_with(path, plan), plan)
}

fn Folder.opened_with(take path: Path, plan: Voyage) -> Folder {
  found = Frozen.of(plan)
  Folder { file: VoyageFile { path: "{path}/voyage.json", saved: found, attempted: found }, path }
}

fn load(path: Path) -> Voyage {
  // Only a file that isn't there counts as an empty voyage.
  claim if succeeds {
    io.read returned _ or io.read failed io.Error { reason: :missing, .. }
  }

  bytes = io.read("{path}/voyage.json") catch io.Error { reason: :missing, .. } { return Voyage {} }
  json.decode_saved<Voyage>(bytes)
}

// This goes by what was last seen of the file.
pub fn Folder.holds(self, plan: Voyage) -> Bool { @work is not :displaced and @file.holds(plan) }

// Looks at whether saved work is still there. If the file can't be read, the next save says why.
pub fn Folder.check_on_work(edit self) {
  if @work is not :in_file { return }
  found: Voyage? = load(@path) catch _ { none }
  if found != @file.saved?.value { @work = :displaced }
}

// Whether a sheet that has saved nothing has been overtaken by a change to the file.
pub fn Folder.is_outdated(self) -> Bool {
  if @work is not :none_saved { return false }
  _ = @file.read_own() catch _ { return true }
  false
}

// Fails, and leaves the file alone, if it holds something that this program didn't put there.
pub fn Folder.save(edit self, plan: Voyage) {
  // An earlier save is never taken on trust.
  claim if succeeds {
    io.update returned _
      or (any load(_) returned found { found == plan })
      or (old @work is :none_saved and old @file.saved?.value == plan)
  }

  claim if io.update returned _ { @work is :in_file }

  @check_on_work()
  if @holds(plan) { return }

  io.make_folders(@path)
  @file.write(plan)
  @work = :in_file
}

// Keeps a voyage that can't be saved in this sheet's rescue file, and returns that file's name.
pub fn Folder.rescue(edit self, plan: Voyage) -> Text {
  // An earlier rescue is never taken on trust.
  claim if succeeds { RescueFile.keep(plan: plan) returned true }

  if edit @rescue_file is some(own) {
    // A file that's been put out of reach is given up, since the folder may still take another.
    is_kept = own.keep(plan) catch io.Error { reason: :denied | :is_folder, .. } { false }
    if is_kept { return own.name }
  }

  var number = 0
  loop {
    number += 1
    var fresh = RescueFile(@path, number)
    if io.exists(fresh.file.path) { continue }

    is_kept = fresh.keep(plan) catch e {
      // If the file was made all the same, the next try mustn't make another.
      if io.exists(fresh.file.path) { @rescue_file = fresh }
      fail e
    }

    if is_kept {
      @rescue_file = fresh
      return fresh.name
    }
  }
}

fn rescue_name(number: Int) -> Text { "unsaved-{number}.json" }

fn is_rescue_name(name: Str) -> Bool {
  name.trim_prefix("unsaved-").trim_suffix(".json").to_int() is some(number)
    and number > 0
    and name == rescue_name(number)
}

type RescueFile { name: Text, file: VoyageFile }

fn RescueFile.new(folder: Path, number: Int) -> RescueFile {
  name = rescue_name(number)
  RescueFile { name, file: VoyageFile { path: "{folder}/{name}" } }
}

// Returns false, and leaves the file alone, if it holds something that this sheet didn't put there.
fn RescueFile.keep(edit self, plan: Voyage) -> Bool {
  // This is called several times a second, and mostly has nothing new to write.
  if @file.holds(plan) {
    found: Voyage? = json.decode_saved<Voyage>(io.read(@file.path)) catch _ { none }
    if found == plan { return true }
  }

  @file.write(plan) catch ChangedElsewhere(_) { return false }
  true
}

pub data Unsaved {}

pub Unsaved is Shown {
  fn text(self) -> LogLine { "the edits aren't saved" }
}

const withdrawn = "There's no passenger schedule, since the last export didn't finish.\n"

// The old passenger schedule is withdrawn first and the new one comes last, so that whatever fails,
// the folder never has two that disagree.
pub fn Folder.export(self, plan: Voyage) {
  // The voyage is checked after the wait, in which another sheet may have saved and exported.
  claim before VoyageFile.read_own(_) { io.lock returned _ }
  claim before io.save(_, _) { VoyageFile.read_own(@file) returned _ }
  claim before io.save(_, _) { Folder.check_links(self) returned _ }

  // What's exported is what voyage.json has, or what it had when last seen if it's now missing.
  claim before io.save(_, _) {
    (any VoyageFile.decode_own(_, _) returned found { found == plan })
      or (io.read failed io.Error { reason: :missing, .. }
        and @file.saved?.value == plan
        and @work is not :displaced)
  }

  io.make_folders(@path)
  _turn = io.lock("{@path}/", wait: lock_wait)

  // A missing file stands for what it last had. One that has a failed save's voyage doesn't count.
  is_in_file = if @file.read_own() is some(found) { found == plan } else { true }
  if @work is :displaced or @file.saved?.value != plan or not is_in_file { fail Unsaved {} }
  @check_links()
  passenger_file: Path = "{@path}/passenger.txt"
  io.save(passenger_file, withdrawn)
  io.save("{@path}/bridge.txt", file_text(schedules.bridge(plan)))
  io.save(passenger_file, file_text(schedules.passenger(plan)))
}

pub data Overlap { schedule: Text, other: Text }

pub Overlap is Shown {
  fn text(self) -> Text {
    "{@schedule} would be written over {@other}, because of a link"
  }
}

// Fails if a schedule would be written over voyage.json, a rescue file or the other schedule.
fn Folder.check_links(self) {
  rescues = io.list_names(@path).filter(name => is_rescue_name(name))
  for (schedule, twin) in [("bridge.txt", "passenger.txt"), ("passenger.txt", "bridge.txt")] {
    file = @destination(schedule)
    var others: List<Text> = ["voyage.json", twin]
    others.extend(rescues)

    // A rescue file counts before it's made, since any sheet may need it at any moment.
    if file.name()?.text() is some(name) and is_rescue_name(name) { others.push(name) }
    for other in others {
      if @leads_to(other, file) { fail Overlap { schedule, other } }
    }
  }
}

// The file that a save to this name would replace or create. It's only for comparing.
fn Folder.destination(self, name: Str) -> Path {
  file: Path = "{@path}/{name}"
  file_details.resolve_link(file.any_links())
}

fn Folder.leads_to(self, name: Str, file: Path) -> Bool {
  // A link that leaves the folder, or can't be followed, leads to none of its files.
  found = @destination(name) catch io.Error { reason: :denied | :invalid | :not_folder, .. } {
    return false
  }

  // Unlike is_same_file, this works before the file exists, and it tells hard links apart, which a
  // save doesn't write through.
  io.is_within(found, file) and io.is_within(file, found)
}

// Whether there's a schedule, and the two don't both carry this voyage's edition.
pub fn Folder.has_stale_schedules(self, plan: Voyage) -> Bool {
  texts = [schedule_text("{@path}/bridge.txt"), schedule_text("{@path}/passenger.txt")]
  if texts.all(text => text is none) { return false }
  edition = schedules.edition_line(plan)
  not texts.all(text => text is some(found) and found.lines().has(edition))
}

// Returns none if it's missing. One that can't be read carries no edition, like an empty one.
fn schedule_text(file: Path) -> Text? {
  // A plain read would freeze the sheet on a named pipe.
  file_details.open_regular_file(file).read_all().utf8_lossy() catch e {
    if e.reason is :missing { none } else { "" }
  }
}

fn file_text(lines: [Text]) -> Text { lines.join("\n") + "\n" }
