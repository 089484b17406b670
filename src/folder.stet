// The folder that holds a voyage, and the schedules that are exported from it. This file opens and
// saves the voyage, and each part has one of the folder's other jobs.
part folder/export, folder/links, folder/rescue, folder/voyage_file

import file_details
import io
import json
import ./file_names
import ./schedules
import ./voyage { Voyage }

// How long to wait for another copy of the program that's saving.
const lock_wait = 2s

pub type Folder {
  path: Path,
  // This is voyage.json.
  file: VoyageFile,
  work: Work = :none_saved,
  rescue_file: RescueFile? = none,
}
  // It never forgets that it has saved something.
  claim every method { old @work is :none_saved or @work is not :none_saved }

// Work is displaced when something else changes or removes the file that it was saved in.
type Work = none_saved | in_file | displaced

pub data ChangedElsewhere {}

pub ChangedElsewhere is Shown {
  fn text(self) -> LogLine { "something else has changed {file_names.voyage}" }
}

// A folder that has no voyage yet starts with an empty one. Nothing is written until it's edited.
pub fn open(take path: Path) -> (Folder, Voyage) {
  plan = load(path)
  (Folder.opened_with(path, plan), plan)
}

fn Folder.opened_with(take path: Path, plan: Voyage) -> Folder {
  found = Frozen.of(plan)
  Folder {
    file: VoyageFile { path: file_names.voyage_in(path), saved: found, attempted: found },
    path,
  }
}

fn load(path: Path) -> Voyage {
  // Only a file that isn't there counts as an empty voyage.
  claim if succeeds {
    io.read returned _ or io.read failed io.Error { reason: :missing, .. }
  }

  bytes = io.read(file_names.voyage_in(path)) catch io.Error { reason: :missing, .. } {
    return Voyage {}
  }

  json.decode_saved<Voyage>(bytes)
}

// This goes by what was last seen of the file.
pub fn Folder.holds(self, plan: Voyage) -> Bool { @work is not :displaced and @file.holds(plan) }

// Marks saved work as displaced if it's no longer in the file, so that it's saved again or rescued.
// If the file can't be read, that save says why.
pub fn Folder.notice_displaced_work(edit self) {
  if @work is not :in_file { return }
  found: Voyage? = load(@path) catch _ { none }
  if found != @file.saved?.value { @work = :displaced }
}

// Whether a sheet that has saved nothing has been overtaken by a change to the file.
pub fn Folder.has_voyage_changed(self) -> Bool {
  if @work is not :none_saved { return false }
  _ = @file.read_own() catch _ { return true }
  false
}

// Fails, and leaves the file alone, if it holds something that this program didn't put there.
pub fn Folder.save(edit self, plan: Voyage) {
  // An earlier save is never taken on trust.
  claim if succeeds {
    io.update returned _
      or (any load(_) returned found { found == plan })
      or (old @work is :none_saved and old @file.saved?.value == plan)
  }

  claim if io.update returned _ { @work is :in_file }

  @notice_displaced_work()
  if @holds(plan) { return }

  io.make_folders(@path)
  @file.write(plan)
  @work = :in_file
}
