import system { FakeDisk }
import ./samples { ferry_map, file_without }

fn disk() -> FakeDisk {
  var disk = FakeDisk.new()
  disk.write_file("story.json", ferry_map)
  disk.write_file("languages/es.json", file_without(["f1"]))
  disk
}

// Each board that was published is kept as one line, such as "es 4, fr 0 old".
type Screens { lines: List<Text> = [] }

fn Screens.add(edit self, line: Str) { @lines.push(line) }
fn Screens.latest(self) -> Text { @lines.last() else "" }
fn Screens.all(self) -> List<Text> { @lines }

shared port Shown = Screens { add, latest, all }

with Fs, Disk, FileInfo, FileControl = disk(), Shown = Screens {}

fn summary(board: Board) -> Text {
  var parts = board.languages
    .map((name, language) => {
      playable = if language.figures is some(figures) { "{figures.lines.playable}" } else { "-" }
      "{name} {playable}{if board.is_old(language) { " old" } else { "" }}"
    })
    .sorted()
  if board.folder_problem is not none { parts.push("no folder") }
  parts.join(", ")
}

fn while_watching(people: concurrent fn()) {
  project = Project { map: "story.json", folder: "languages", map_names: ["map.json"] }
  tasks.cancel_when(() => watch(project, board => Shown.add(summary(board))), people)
}

fn shown_after(time: Duration) -> Text {
  _ = tasks.sleep(time)
  Shown.latest()
}

// Like many editors, this writes over the file in place.
fn write(path: Str, contents: Str) { Fs.write_file(path, contents) }

test "saves, new languages and a new map all show up" {
  while_watching(() => {
    expect shown_after(1s) == "es 4"
    write("languages/es.json", file_without([]))
    write("languages/pt-BR.json", file_without(["f1"]))
    expect shown_after(500ms) == "es 11, pt-BR 4"
    write("story.json", ferry_map.replace(`"start": "quay"`, `"start": "island"`))
    expect shown_after(500ms) == "es 5, pt-BR 5"
  })
}

test "editors' own files, and the map, aren't languages" {
  for name in [".#es.json", "es.json~", "es.json.tmp", ".json", "map.json"] {
    write("languages/{name}", "\{}")
  }

  while_watching(() => { expect shown_after(1s) == "es 4" })
}

test "a file that's gone is old at first, and is forgotten if it doesn't come back" {
  while_watching(() => {
    expect shown_after(1s) == "es 4"
    io.remove("languages/es.json") catch _ { panic("it wasn't removed") }
    expect shown_after(25s) == "es 4 old"
    expect shown_after(10s) == ""
    write("languages/es.json", file_without(["f1"]))
    expect shown_after(1s) == "es 4"
  })
}

test "a new file that goes between the listing and the read has no figures, and is forgotten" {
  var watcher = Watcher {
    project: Project { map: "story.json", folder: "languages", map_names: [] },
  }

  _ = watcher.check_map()
  _ = watcher.check_folder()
  io.remove("languages/es.json")
  expect watcher.check_language("es") and summary(watcher.board) == "es - old"

  for _ in 0..=looks_to_forget { _ = watcher.check_folder() }
  expect summary(watcher.board) == ""
}

test "while the whole folder is away, its figures stay" {
  while_watching(() => {
    expect shown_after(1s) == "es 4"
    io.rename("languages", "away") catch _ { panic("it wasn't moved") }
    expect shown_after(2m) == "es 4 old, no folder"
    io.rename("away", "languages") catch _ { panic("it wasn't moved") }
    expect shown_after(1s) == "es 4"
  })
}

fn save_slowly(path: Str, contents: Str, pause: Duration) {
  for tenths in 0..=10 {
    Fs.write_file(path, contents.bytes[..contents.size * tenths / 10])
    _ = tasks.sleep(pause)
  }
}

test "when everyone saves at once, only the figures of whole files are ever shown" (
  pauses: [u8; 3],
) {
  write("languages/fr.json", file_without(["q1"]))
  while_watching(() => {
    expect shown_after(1s) == "es 4, fr 0"
    already_shown = Shown.all().size
    _ = tasks.all(
      () => save_slowly("languages/es.json", file_without([]), 1ms * Int(pauses[0])),
      () => save_slowly("languages/fr.json", file_without(["t1"]), 1ms * Int(pauses[1])),
      () => save_slowly("story.json", ferry_map, 1ms * Int(pauses[2])),
    )
    expect shown_after(1s) == "es 11, fr 8"
    for line in Shown.all()[already_shown..] {
      expect line.replace(" old", "") is "es 4, fr 0" | "es 11, fr 0" | "es 4, fr 8" | "es 11, fr 8"
    }
  })
}

test "whatever the disk does, the latest save shows once it works again" {
  while_watching(() => {
    expect shown_after(1s) == "es 4"
    Fs.read.answer_next(each(:failed(:other), :failed(:changed), :failed(:denied), :timed_out))
    write("languages/es.json", file_without([]))
    expect shown_after(1s) == "es 11"
    expect Shown.all().has("es 4 old")
  })
}
