// The names of the files in a voyage's folder.
pub const voyage = "voyage.json"
pub const bridge = "bridge.txt"
pub const passenger = "passenger.txt"

// These can't use the constants, which would count as data in a path, and so follow fewer links.
pub fn voyage_in(folder: Path) -> Path { "{folder}/voyage.json" }

pub fn bridge_in(folder: Path) -> Path { "{folder}/bridge.txt" }

pub fn passenger_in(folder: Path) -> Path { "{folder}/passenger.txt" }

pub fn rescue(number: Int) -> Text { "unsaved-{number}.json" }

pub fn is_rescue(name: Str) -> Bool {
  name.trim_prefix("unsaved-").trim_suffix(".json").to_int() is some(number)
    and number > 0
    and name == rescue(number)
}
