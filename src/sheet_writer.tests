import file_details
import sim
import system { FakeDisk }
import tasks
import ./samples { ferry_map, file_without }
import ./sheet_samples { file_for, sheet_from }

fn disk_with_folder() -> FakeDisk {
  var disk = FakeDisk.new()
  disk.files["languages/fr.json"] = copy "\{}".bytes
  disk
}

with Fs, Disk, FileInfo, FileControl = disk_with_folder()

const path: Path = "languages/fr-tower.txt"

// These are for the tower's plan, while the lines with these ids are still to do.
fn text_for(ids: [Str], map: Str = ferry_map) -> Text {
  file_for(sheet_from(map, file_without(ids)))
}

fn write_for(ids: [Str], map: Str = ferry_map) -> Outcome {
  write("languages", sheet_from(map, file_without(ids)))
}

test "a sheet is replaced when the plan has moved on" {
  expect write_for(["f1", "i1", "t1"]) == :written
  expect write_for(["i1", "t1"]) == :written and io.read_text(path) == text_for(["i1", "t1"])
  expect write_for(["t1"]) == :written and io.read_text(path) == text_for(["t1"])
  expect io.list_names("languages") == ["fr-tower.txt", "fr.json"]
}

test "a sheet is replaced once the map has changed one of its lines" {
  reworded = ferry_map.replace("Up.", "Climb.")
  expect write_for(["t1"]) == :written
  expect write_for(["t1"], reworded) == :written
  expect io.read_text(path) == text_for(["t1"], reworded)
}

test "someone's notes are never replaced, even in a sheet" {
  expect write_for(["f1", "t1"]) == :written
  notes = each("Ask Anna.\n", "{text_for(["f1", "t1"])}  Monte.\n", ferry_map)
  io.save(path, notes)
  expect write_for(["t1"]) == :in_the_way(:someones_work) and io.read_text(path) == notes
}

test "a link or a folder with a sheet's name is left alone, and so is what the link leads to" {
  io.save("languages/copy.txt", text_for(["f1"]))
  match each(0..4) {
    0 => file_details.make_symlink("fr.json", path)
    1 => file_details.make_symlink("copy.txt", path)
    2 => file_details.make_symlink("gone.txt", path)
    else => io.make_folders(path)
  }

  before = copy Fs.files
  expect write_for(["t1"]) == :in_the_way(:someones_work) and Fs.files == before
  expect io.stat_no_follow(path)?.kind != :file
}

test "a full disk leaves the earlier sheet whole, and a later try works" {
  expect write_for(["t1"]) == :written
  Fs.free_bytes = 20
  expect write_for(["f1"]) == :failed(:full) and io.read_text(path) == text_for(["t1"])
  expect io.list_names("languages") == ["fr-tower.txt", "fr.json"]

  Fs.free_bytes = 1_000_000
  expect write_for(["f1"]) == :written and io.read_text(path) == text_for(["f1"])
}

test "whatever fails, a sheet that's said to be written is whole, and none is ever half there" {
  expect write_for(["t1"]) == :written
  outcome = simulate(() => sim.with_crashes(() => write_for(["f1", "t1"])))
  Disk.restart(Sim.below(9))

  found = io.read_text(path)
  expect found == text_for(["f1", "t1"]) or (outcome != :written and found == text_for(["t1"]))
  expect io.list_names("languages").filter(name => name.ends_with(".json")) == ["fr.json"]
}

test "meters that write one sheet at the same time take turns" {
  plans = [["f1"], ["i1"], ["t1"]]
  outcomes = simulate(only: [], () => tasks.map_index(3, at => write_for(plans[at])))
  expect outcomes.all(outcome => outcome == :written)
  expect plans.map(ids => text_for(ids)).has(io.read_text(path))
}

// What the map and the translation say at some time. A line may be blank, damaged or finished.
data Files { reworded: [Bool; 2], ferry_line: FerryLine, is_island_done: Bool }

table FerryLine | text: Str {
  blank         | ""
  damaged       | "Paie."
  reworded      | "Paye."
  renamed       | `Paie {prix}.`
  finished      | `Paie {fare}.`
}

fn write_from(files: Files) -> Outcome {
  var map = copy ferry_map
  if files.reworded[0] { map = map.replace("Up.", "Climb.\\r\\n") }
  if files.reworded[1] { map = map.replace(`"ferry"`, `"boat"`) }
  ids = if files.is_island_done { ["t1", "t3"] } else { ["t1", "i1"] }
  file = file_without(ids, [("f1", files.ferry_line.text)])
  write("languages", sheet_from(map, file))
}

// Takes some bytes out of a file, and types others in their place.
data Splice { at: u16, removed: u8, typed: List<u8> }

fn Splice.apply(self, contents: [u8]) -> List<u8> {
  from = @at % (contents.size + 1)
  concat([contents[..from], @typed, contents[min(from + @removed, contents.size)..]])
}

type Event = write(Files) | change(Splice) | undo

test "whatever has happened since, a file is replaced just when it's as a meter wrote it" (
  first: Files,
  events: [Event; 12],
) {
  expect write_from(first) == :written
  var as_written = io.read(path)
  for event in events {
    found = io.read(path)
    match event {
      :write(files) if found == as_written => {
        expect write_from(files) == :written
        as_written = io.read(path)
      }
      :write(files) =>
        expect write_from(files) == :in_the_way(:someones_work) and io.read(path) == found
      :change(splice) => io.save(path, splice.apply(found))
      :undo => io.save(path, as_written)
    }
  }
}

test "a change at any place in a sheet is kept, whatever has become of its lines" {
  was = Files { reworded: [false, false], ferry_line: :damaged, is_island_done: true }
  expect write_from(was) == :written
  as_written = io.read(path)

  now = Files { ..was, ferry_line: each(FerryLine.damaged, :finished) }
  (removed, typed) =
    each((0, "Anna"), (0, " "), (0, "\n  Anna"), (0, "\r"), (1, "7"), (1, ""), (255, ""))
  for at in 0..=as_written.size {
    edited = Splice { at: u16(at), removed: u8(removed), typed: copy typed.bytes }.apply(as_written)
    if edited == as_written { continue }
    io.save(path, edited)
    expect (at, write_from(now)) == (at, :in_the_way(:someones_work)) and io.read(path) == edited
  }
}

// Many of these share a file's name. Those with LF and CR even share their whole text.
fn look_alike_sheets() -> List<Sheet> {
  endings = ["", "a", "-a", "a-a", "_-a", "?-a", "_", "?", "\n", "\r"]
  ["pt", "pt-", "pt-a", "pt-_"].flat_map(language => {
    endings.map(ending => Sheet { language, ending, is_old: false, steps: [] })
  })
}

test "a sheet is only ever replaced by one for the same language and ending" {
  for first in look_alike_sheets() {
    first_path: Path = "languages/{first.file_name()}"
    for second in look_alike_sheets() {
      expect write("languages", first) == :written
      as_written = io.read(first_path)
      outcome = write("languages", Sheet { ..second, is_old: true })
      expect (first, second, io.read(first_path) != as_written) == (first, second, first == second)
      clashes = first != second and first.file_name() == second.file_name()
      expect outcome == if clashes { :in_the_way(:another_plan) } else { :written }
      for sheet in [first, second] { io.remove("languages/{sheet.file_name()}") }
    }
  }
}
