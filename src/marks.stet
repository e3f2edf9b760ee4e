// The mark that ends a sheet's file. It says which plan the sheet is for, and then has a checksum.
//
// The file is the sheet's text, an empty row, and then this row, which ends with LF:
//
//     Meter's mark: PLAN-CHECKSUM
//
// PLAN is the digest of "LANGUAGE/ENDING". CHECKSUM is the digest of all the file's bytes before
// it, up to and including the hyphen. A digest is the first half of a SHA-256, in lowercase hex.
// Teams have such files already, and a change to any byte of this layout would keep them from being
// replaced.
//
// A file is judged by its own bytes, so it doesn't matter what has become of the map or the
// translation, or which meter wrote it.
import codec
import sha256 { sha256 }
import ./sheets { Sheet }

// This is in hex digits. It keeps the mark's row short enough that no editor wraps it.
const digest_size = 32

// These are the fixed parts of the layout, in order.
const before_plan = "\nMeter's mark: "
const after_plan = "-"
const after_checksum = "\n"

// Why a file may not be replaced.
pub type Obstacle = someones_work | another_plan

// Returns the contents of the sheet's file.
pub fn marked(sheet: Sheet) -> List<u8> {
  claim result.starts_with(sheet.text())

  // Whatever has changed since, the file isn't called someone's work, and its own plan may replace
  // it.
  claim every later: Sheet {
    match find_obstacle(result, later) {
      none => true
      some(:another_plan) => later.language != sheet.language or later.ending != sheet.ending
      some(:someones_work) => false
    }
  }

  with_checksum(concat([sheet.text(), before_plan, plan_label(sheet.language, sheet.ending)]))
}

// Returns none if the file is just as a meter wrote it, for this sheet's language and ending.
pub fn find_obstacle(contents: [u8], sheet: Sheet) -> Obstacle? {
  checksum_at = contents.size - digest_size - after_checksum.size
  checked = contents.slice(0, checksum_at) else return :someones_work
  if contents != with_checksum(checked) { return :someones_work }
  if checked.ends_with(plan_label(sheet.language, sheet.ending)) { none } else { :another_plan }
}

// Two plans can share a file's name, and even a first row. No language has a slash in its name.
fn plan_label(language: Str, ending: Str) -> Text { digest("{language}/{ending}") + after_plan }

fn with_checksum(bytes: [u8]) -> List<u8> { concat([bytes, digest(bytes), after_checksum]) }

fn digest(bytes: [u8]) -> Text { codec.hex(sha256(bytes)[..digest_size / 2]) }
