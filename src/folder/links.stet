// Finds the links that would make an export harm another of the folder's files.
part of folder

pub data Overlap { schedule: Text, other: Text }

pub Overlap is Shown {
  fn text(self) -> Text {
    "{@schedule} would be written over {@other}, because of a link"
  }
}

// Fails if a schedule would be written over voyage.json, a rescue file or the other schedule.
fn Folder.check_links(self) {
  rescues = io.list_names(@path).filter(name => file_names.is_rescue(name))
  (bridge, passenger) = (file_names.bridge, file_names.passenger)
  for (schedule, twin) in [(bridge, passenger), (passenger, bridge)] {
    file = @destination(schedule)
    var others: List<Text> = [file_names.voyage, twin]
    others.extend(rescues)

    // A rescue file counts before it's made, since any sheet may need it at any moment.
    if file.name()?.text() is some(name) and file_names.is_rescue(name) { others.push(name) }
    for other in others {
      if @leads_to(other, file) { fail Overlap { schedule, other } }
    }
  }
}

// The file that a save to this name would replace or create. It's only for comparing.
fn Folder.destination(self, name: Str) -> Path {
  file: Path = "{@path}/{name}"
  file_details.resolve_link(file.any_links())
}

fn Folder.leads_to(self, name: Str, file: Path) -> Bool {
  // A link that leaves the folder, or can't be followed, leads to none of its files.
  found = @destination(name) catch io.Error { reason: :denied | :invalid | :not_folder, .. } {
    return false
  }

  // Unlike is_same_file, this works before the file exists, and it tells hard links apart, which a
  // save doesn't write through.
  io.is_within(found, file) and io.is_within(file, found)
}
