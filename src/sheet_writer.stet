// Saves sheets in the folder of translations, without ever replacing anyone's work.
import io
import sha256 { sha256 }
import system { FsError }
import ./sheets { Sheet }
import ./story { Story }
import ./translation { Translation }
import ./untouched { is_untouched_sheet }

// Another meter may have been suspended as it wrote the same sheet, and keys wait meanwhile.
const time_to_wait_turn = 2s

pub type Outcome = written | in_the_way | failed(FsError)

type InTheWay {}

// The digests are those of this run's sheets, so that they're known even once the map has changed.
pub type SheetWriter { folder: Path, digests: Set<[u8; 32]> = Set() }

pub fn SheetWriter.new(take folder: Path) -> SheetWriter { SheetWriter { folder } }

pub fn SheetWriter.write(
  edit self,
  sheet: Sheet,
  story: Story,
  translation: Translation,
) -> Outcome {
  // It only says that the sheet was written once all of its text has been saved.
  claim if result is :written {
    any save(_, saved, _) returned _ { saved == sheet.text() }
  }

  claim never uses files except [files.read, save]

  (name, text) = (sheet.file_name(), sheet.text())

  // This comes first, since a save that fails may still have replaced the file.
  @digests.add(sha256(text))
  save("{@folder}/{name}", text, contents => {
    @digests.has(sha256(contents)) or is_untouched_sheet(name, contents, story, translation)
  }) catch e {
    return match e {
      InTheWay(_) => :in_the_way
      io.Error(error) => :failed(error.reason)
    }
  }

  :written
}

// `io.update` asks again if someone saves the file while the new one is being written.
fn save(path: Path, text: Str, may_replace: pure fn([u8]) -> Bool) {
  claim if succeeds {
    any io.update(updated) returned _ { updated == path }
  }

  claim never uses files except [files.read, io.update]

  if io.stat_no_follow(path) is some(stat) and stat.kind is not :file { fail InTheWay {} }
  io.update(path, wait: time_to_wait_turn, f: existing => {
    claim if succeeds { result == text.bytes }
    claim if succeeds and existing is some(contents) { may_replace(contents) }

    if existing is some(contents) and not may_replace(contents) { fail InTheWay {} }
    copy text.bytes
  })
}
