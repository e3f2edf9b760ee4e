// The mark that ends a sheet's file. It says which plan the sheet is for, and then has a checksum.
//
// A file is judged by its own bytes, so it doesn't matter what has become of the map or the
// translation, or which meter wrote it.
import codec
import sha256 { sha256 }
import ./sheets { Sheet }

// This is in hex digits. It keeps the mark's row short enough that no editor wraps it.
const digest_size = 32

// Why a file may not be replaced.
pub type Obstacle = someones_work | another_plan

// Returns the contents of the sheet's file.
pub fn marked(sheet: Sheet) -> List<u8> {
  claim result.starts_with(sheet.text())

  // Whatever has changed since, the file isn't called someone's work, and its own plan may replace
  // it.
  claim every later: Sheet {
    match find_obstacle(result, later) {
      none => true
      some(:another_plan) => later.language != sheet.language or later.ending != sheet.ending
      some(:someones_work) => false
    }
  }

  with_checksum(concat([
    sheet.text(),
    "\nMeter's mark: ",
    plan_label(sheet.language, sheet.ending),
  ]))
}

// Returns none if the file is just as a meter wrote it, for this sheet's language and ending.
pub fn find_obstacle(contents: [u8], sheet: Sheet) -> Obstacle? {
  checked = contents.slice(0, contents.size - digest_size - 1) else return :someones_work
  if contents != with_checksum(checked) { return :someones_work }
  if checked.ends_with(plan_label(sheet.language, sheet.ending)) { none } else { :another_plan }
}

// Two plans can share a file's name, and even a first row. No language has a slash in its name.
fn plan_label(language: Str, ending: Str) -> Text { digest("{language}/{ending}") + "-" }

fn with_checksum(bytes: [u8]) -> List<u8> { concat([bytes, digest(bytes), "\n"]) }

fn digest(bytes: [u8]) -> Text { codec.hex(sha256(bytes)[..digest_size / 2]) }
