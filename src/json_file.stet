// Reads the JSON files that people edit, and says what's wrong with one in words for them.
import json { Json }

// Why a file can't be used just now.
pub data Problem { message: Text }

// A misspelled or repeated name is refused, since skipping it would quietly change the figures.
pub fn decode<T: Json + Owned>(bytes: [u8]) -> T {
  if bytes.trim().is_empty() { fail Problem { message: "it's empty" } }
  json.decode_strict<T>(bytes) catch e {
    var message = if e.path.is_empty() { "{e.reason}" } else { "{e.path}: {e.reason}" }

    // The reason for an unknown name gives its line already.
    if e.offset is some(offset) and not "{e.reason}".starts_with("line ") {
      message = "line {bytes.first_items(offset).count(byte => byte == '\n') + 1}: {message}"
    }

    fail Problem { message }
  }
}
