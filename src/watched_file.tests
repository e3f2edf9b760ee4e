import system { FakeDisk }
import tasks

with Fs, Disk, FileInfo, FileControl = FakeDisk.new()

fn holding(text: Str) -> Contents { :bytes(copy text.bytes) }

test "a file is reported when it's first seen, and then only when its contents change" {
  var file = WatchedFile.new()
  io.save("fr.json", "one")
  expect file.poll("fr.json") == holding("one")
  expect file.poll("fr.json") is none

  io.save("fr.json", "one")
  expect file.poll("fr.json") is none

  io.save("fr.json", "two")
  expect file.poll("fr.json") == holding("two")
}

test "a save that leaves the size and the time as they were is still noticed" {
  var file = WatchedFile.new()
  Fs.files["fr.json"] = copy "one".bytes
  expect file.poll("fr.json") == holding("one")

  stamp = stamp_of("fr.json")
  Fs.files["fr.json"] = copy "two".bytes
  expect stamp_of("fr.json") == stamp
  _ = tasks.sleep(3s)
  expect file.poll("fr.json") == holding("two")
}

test "a file that's renamed over one of the same size and time is noticed" {
  var file = WatchedFile.new()
  Fs.files["fr.json"] = copy "one".bytes
  Fs.files["fr.json~"] = copy "two".bytes
  expect stamp_of("fr.json").modified == stamp_of("fr.json~").modified
  expect file.poll("fr.json") == holding("one")
  _ = tasks.sleep(3s)
  expect file.poll("fr.json") is none

  io.rename("fr.json~", "fr.json")
  expect file.poll("fr.json") == holding("two")
}

test "a file that's left alone isn't read over and over" {
  var file = WatchedFile.new()
  io.save("fr.json", "one")
  for _ in 0..10 {
    _ = file.poll("fr.json")
    _ = tasks.sleep(1s)
  }

  expect Fs.read.calls.size == 2
}

test "a read that fails is tried again, though the file hasn't changed" {
  var file = WatchedFile.new()
  io.save("fr.json", "one")
  Fs.read.answer_next(:failed(:other))
  expect file.poll("fr.json") is some(:unreadable(_))
  expect file.poll("fr.json") == holding("one")
}

test "a file that's moved away is reported once, and again when it's back" {
  var file = WatchedFile.new()
  io.save("fr.json", "one")
  expect file.poll("fr.json") == holding("one")

  io.rename("fr.json", "fr.json~")
  expect file.poll("fr.json") == :unreadable("it's missing")
  expect file.poll("fr.json") is none

  io.rename("fr.json~", "fr.json")
  expect file.poll("fr.json") == holding("one")
}
