// What can be amiss with a voyage's files, and which of those things the planner is told.
import system

// What was found when the files were last written or looked at.
pub data FileStatus {
  // Why the last save failed, and where the work went, for as long as there's unsaved work.
  save_failure: Text? = none,
  // The sheet has saved nothing, and voyage.json is no longer what it opened.
  has_voyage_changed: Bool = false,
  // The exported schedules aren't this voyage's.
  are_schedules_out_of_date: Bool = false,
}

pub type Warning = not_saved(Text) | voyage_changed | schedules_out_of_date

// Only the gravest is given, on the screen and on quitting alike.
pub fn FileStatus.warning(self) -> Warning? {
  if @save_failure is some(reason) { return :not_saved(reason) }

  // This comes before the schedules, which may be right for the voyage that's there now.
  if @has_voyage_changed { return :voyage_changed }
  if @are_schedules_out_of_date { :schedules_out_of_date } else { none }
}

pub table Warning.on_screen(self) -> Text {
  :not_saved(reason)     => "NOT SAVED: {reason}"
  :voyage_changed        => "voyage.json has changed. Quit and reopen it."
  :schedules_out_of_date => "The schedules are out of date. Press x to export them."
}

pub table Warning.on_quitting(self) -> LogLine {
  :not_saved(reason)     => "can't save the voyage, so it's printed above: {system.unquoted_line(reason)}"
  :voyage_changed        => "voyage.json has changed since it was opened"
  :schedules_out_of_date => "the schedules are out of date. To export them, reopen the voyage and press x"
}
