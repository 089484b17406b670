// The folder that holds a voyage.
import io
import json
import ./voyage { Voyage }

// A folder that has no voyage yet starts with an empty one.
pub fn load(folder: Path) -> Voyage {
  bytes = io.read("{folder}/voyage.json") catch io.Error { reason: :missing, .. } {
    return Voyage {}
  }

  json.decode_saved<Voyage>(bytes)
}
