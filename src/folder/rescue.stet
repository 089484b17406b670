// Keeps edits that can't go in voyage.json in a file of the sheet's own.
part of folder

// Keeps a voyage that can't be saved in this sheet's rescue file, and returns that file's name.
pub fn Folder.rescue(edit self, plan: Voyage) -> Text {
  // An earlier rescue is never taken on trust.
  claim if succeeds { RescueFile.keep(plan: plan) returned true }

  if edit @rescue_file is some(own) {
    // A file that's been put out of reach is given up, since the folder may still take another.
    is_kept = own.keep(plan) catch io.Error { reason: :denied | :is_folder, .. } { false }
    if is_kept { return own.name }
  }

  var number = 0
  loop {
    number += 1
    var fresh = RescueFile(@path, number)
    if io.exists(fresh.file.path) { continue }

    is_kept = fresh.keep(plan) catch e {
      // If the file was made all the same, the next try mustn't make another.
      if io.exists(fresh.file.path) { @rescue_file = fresh }
      fail e
    }

    if is_kept {
      @rescue_file = fresh
      return fresh.name
    }
  }
}

type RescueFile { name: Text, file: VoyageFile }

fn RescueFile.new(folder: Path, number: Int) -> RescueFile {
  name = file_names.rescue(number)
  RescueFile { name, file: VoyageFile { path: "{folder}/{name}" } }
}

// Returns false, and leaves the file alone, if it holds something that this sheet didn't put there.
fn RescueFile.keep(edit self, plan: Voyage) -> Bool {
  // This is called several times a second, and mostly has nothing new to write.
  if @file.holds(plan) {
    found: Voyage? = json.decode_saved<Voyage>(io.read(@file.path)) catch _ { none }
    if found == plan { return true }
  }

  @file.write(plan) catch ChangedElsewhere(_) { return false }
  true
}
