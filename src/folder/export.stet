// Writes the two schedules, and says whether those in the folder are out of date.
part of folder

pub data Unsaved {}

pub Unsaved is Shown {
  fn text(self) -> LogLine { "the edits aren't saved" }
}

const withdrawn = "There's no passenger schedule, since the last export didn't finish.\n"

// The old passenger schedule is withdrawn first and the new one comes last, so that whatever fails,
// the folder never has two that disagree.
pub fn Folder.export(self, plan: Voyage) {
  // The voyage is checked after the wait, in which another sheet may have saved and exported.
  claim before VoyageFile.read_own(_) { io.lock returned _ }
  claim before io.save(_, _) { VoyageFile.read_own(@file) returned _ }
  claim before io.save(_, _) { Folder.check_links(self) returned _ }

  // What's exported is what voyage.json has, or what it had when last seen if it's now missing.
  claim before io.save(_, _) {
    (any VoyageFile.decode_own(file, _) returned found { identical(file, @file) and found == plan })
      or (io.read failed io.Error { reason: :missing, .. }
        and @file.saved?.value == plan
        and @work is not :displaced)
  }

  io.make_folders(@path)
  _turn = io.lock("{@path}/", wait: lock_wait)

  // A missing file stands for what it last had. One that has a failed save's voyage doesn't count.
  is_in_file = if @file.read_own() is some(found) { found == plan } else { true }
  if @work is :displaced or @file.saved?.value != plan or not is_in_file { fail Unsaved {} }
  @check_links()
  passenger_file = file_names.passenger_in(@path)
  io.save(passenger_file, withdrawn)
  io.save(file_names.bridge_in(@path), file_text(schedules.bridge(plan)))
  io.save(passenger_file, file_text(schedules.passenger(plan)))
}

fn file_text(lines: [Text]) -> Text { lines.join("\n") + "\n" }

// Whether there's a schedule, and the two don't both carry this voyage's edition.
pub fn Folder.are_schedules_out_of_date(self, plan: Voyage) -> Bool {
  texts = [
    schedule_text(file_names.bridge_in(@path)),
    schedule_text(file_names.passenger_in(@path)),
  ]
  if texts.all(text => text is none) { return false }
  edition = schedules.edition_line(plan)
  not texts.all(text => text is some(found) and found.lines().has(edition))
}

// Returns none if it's missing. One that can't be read carries no edition, like an empty one.
fn schedule_text(file: Path) -> Text? {
  // A plain read would freeze the sheet on a named pipe.
  file_details.open_regular_file(file).read_all().utf8_lossy() catch e {
    if e.reason is :missing { none } else { "" }
  }
}
