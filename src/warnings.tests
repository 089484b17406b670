test "unsaved work comes first, then a changed voyage, and then the schedules" {
  var files = FileStatus {}
  expect files.warning() is none
  files.are_schedules_out_of_date = true
  expect files.warning() == :schedules_out_of_date
  files.has_voyage_changed = true
  expect files.warning() == :voyage_changed
  files.save_failure = "the disk is full"
  expect files.warning() == :not_saved("the disk is full")
}
