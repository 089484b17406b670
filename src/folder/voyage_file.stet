// A file that a sheet keeps its voyage in, which is voyage.json or a rescue file.
part of folder

// The file holds `saved`, or else `attempted`, since a write that fails may still have happened. A
// new rescue file has neither, so whatever is found there is someone else's.
type VoyageFile { path: Path, saved: Frozen<Voyage>? = none, attempted: Frozen<Voyage>? = none }

// This goes by what was last seen of the file.
fn VoyageFile.holds(self, plan: Voyage) -> Bool {
  @saved?.value == plan and @attempted?.value == plan
}

// Returns the file's voyage, or none if it's missing. Fails unless that's the one that this sheet
// last read or wrote.
fn VoyageFile.read_own(self) -> Voyage? {
  claim if succeeds {
    io.read failed io.Error { reason: :missing, .. }
      or any io.read(_, _) returned bytes { VoyageFile.decode_own(self, bytes) returned _ }
  }

  bytes = io.read(@path) catch io.Error { reason: :missing, .. } { return none }
  @decode_own(bytes)
}

// Fails if these bytes of the file are anything but this sheet's voyage.
fn VoyageFile.decode_own(self, bytes: [u8]) -> Voyage {
  claim if succeeds {
    json.decode_saved<Voyage>(bytes) == result
      and (@saved?.value == result or @attempted?.value == result)
  }

  found = json.decode_saved<Voyage>(bytes) catch _ { fail ChangedElsewhere {} }
  if @saved?.value != found and @attempted?.value != found { fail ChangedElsewhere {} }
  found
}

// Fails, and leaves the file alone, if it holds something that this sheet didn't put there.
fn VoyageFile.write(edit self, plan: Voyage) {
  io.update(copy @path, wait: lock_wait, contents => {
    if contents is some(bytes) { @saved = Frozen.of(@decode_own(bytes)) }
    @attempted = Frozen.of(plan)
    file_bytes(plan)
  })

  @saved = @attempted
}

fn file_bytes(plan: Voyage) -> List<u8> { "{to_json(plan)}\n".into_bytes() }

pub fn to_json(plan: Voyage) -> Text { json.pretty(json.encode(plan)) }
