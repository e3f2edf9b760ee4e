// The mark that ends a sheet's file, and tells it from one that someone has written in.
//
// A file is judged by its own bytes, so it doesn't matter what has become of the map or the
// translation, or which meter wrote it.
import codec
import sha256 { sha256 }
import ./sheets { Sheet }

// This is in hex digits. It keeps the mark's row short enough that no editor wraps it.
const digest_size = 32

// Returns the contents of the sheet's file.
pub fn marked(sheet: Sheet) -> List<u8> {
  with_checksum(concat([sheet.text(), "\nMeter's mark: {name_digest(sheet)}-"]))
}

pub fn is_untouched(contents: [u8], sheet: Sheet) -> Bool {
  before_checksum = contents.slice(0, contents.size - digest_size - 1) else return false
  contents == with_checksum(before_checksum) and before_checksum.ends_with("{name_digest(sheet)}-")
}

fn name_digest(sheet: Sheet) -> Text { digest(sheet.file_name()) }

fn with_checksum(bytes: [u8]) -> List<u8> { concat([bytes, digest(bytes), "\n"]) }

fn digest(bytes: [u8]) -> Text { codec.hex(sha256(bytes)[..digest_size / 2]) }
