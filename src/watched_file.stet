// Notices when one file's contents change. It asks the disk each time, which works on network
// drives too, and whichever way an editor saves.
import file_details
import io
import system { FileTime }

// Some disks only keep times to 2 s, so a save within that time may leave a file's stamp as it was.
const coarsest_tick = 2s

pub type Contents = bytes(List<u8>) | unreadable(Text)

data Stamp { inode: Int, size: Int, modified: FileTime, changed: FileTime }

// `is_settled` means that the file was read once its stamp was more than a tick old.
data Sighting { stamp: Stamp, first_seen: MonotonicTime, is_settled: Bool }

pub type WatchedFile { contents: Contents? = none, sighting: Sighting? = none }

pub fn WatchedFile.new() -> WatchedFile { WatchedFile {} }

// Returns the file's contents if they aren't what they were last time.
pub fn WatchedFile.poll(edit self, path: Path) -> Contents? {
  contents = @read_if_touched(path) catch e {
    @sighting = none  // So that it's tried again next time.
    Contents.unreadable(describe(e))
  }

  if contents is none or contents == @contents { return none }
  @contents = contents
  contents
}

fn WatchedFile.read_if_touched(edit self, path: Path) -> Contents? {
  // The stamp is taken first, so a save that overlaps the read is seen next time.
  stamp = stamp_of(path)
  now = Clock.monotonic()
  if edit @sighting is some(last) and last.stamp == stamp {
    if last.is_settled or now - last.first_seen <= coarsest_tick { return none }
    last.is_settled = true
  } else {
    @sighting = Sighting { stamp, first_seen: now, is_settled: false }
  }

  :bytes(io.read(path))
}

fn stamp_of(path: Path) -> Stamp {
  file = file_details.metadata(path, follow: true) else fail io.error(path, :missing)

  // Reading a pipe would hold up all the other files.
  if file.kind is not :file { fail io.error(path, :not_file) }
  Stamp { inode: file.inode, size: file.size, modified: file.modified, changed: file.changed }
}

fn describe(error: io.Error) -> Text {
  if error.reason is :missing { "it's missing" } else { error.unquoted() }
}
