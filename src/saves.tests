// What people do to the files as they work, and a model of what the meter may show afterwards.
import file_details
import io
import system
import server/scenarios { main_host, read_file, remove_file, write_file }
import ./samples { ferry_map, file_without }

pub table File | path: Str {
  map          | "story.json"
  es           | "languages/es.json"
  fr           | "languages/fr.json"
}

pub type Version = first | second | third

// A file's versions all have one size, so that its size never gives a save away.
pub fn File.text(self, version: Version) -> Text {
  if self == :map {
    start = [`"quay"`, `"ferry"`, `"island"`][Int(version)]
    return ferry_map.replace(`"start": "quay"`, `"start": ` + start.pad_end(8))
  }

  text = match version {
    :first => file_without(["f1"])
    :second => file_without(["t1", "t2"])
    :third => file_without([])
  }

  " ".repeat(300 - text.size) + text
}

// The playable and finished shares and the endings, worked out by hand.
table shares(map: Version, translation: Version) -> Str {
  :first  | :first  => "33% 91% 1/3"
  :first  | :second => "66% 83% 1/3"
  :first  | :third  => "91% 100% 2/3"
  :second | :first  => "0% 91% 0/3"
  :second | :second => "33% 83% 0/3"
  :second | :third  => "58% 100% 1/3"
  :third  | :first  => "41% 91% 1/3"
  :third  | :second => "16% 83% 0/3"
  :third  | :third  => "41% 100% 1/3"
}

pub type Event =
  | save(File, Version)
  | half_save(File, Version, part_of_256: u8)
  | save_by_rename(File, Version)
  | move_to_backup(File)
  | restore_backup(File)
  | rename_es_to_fr
  | swap_es_and_fr
  | delete(File)

fn rename(from: Str, to: Str) {
  if read_file(from) is not none { move(from, to) }
}

// Moves a file or a folder that's there.
pub fn move(from: Str, to: Str) {
  here: Path = "."
  main_host().run_function(() => {
    (some(source), some(target)) = (here.inside(from), here.inside(to)) else panic("a bad path")
    io.rename(source, target) catch _ { panic("it wasn't renamed") }
  })
}

pub fn link(at: Path, to: Str) {
  main_host().run_function(() => {
    file_details.make_symlink(system.any_path(to), at) catch e { panic("it wasn't linked: {e}") }
  })
}

pub fn Event.happen(self) {
  match self {
    :save(file, version) => write_file(file.path, file.text(version))
    :half_save(file, version, part) => {
      text = file.text(version)
      write_file(file.path, text.first_bytes(text.size * part / 256))
    }
    :save_by_rename(file, version) => {
      write_file("{file.path}.tmp", file.text(version))
      rename("{file.path}.tmp", file.path)
    }
    :move_to_backup(file) => rename(file.path, "{file.path}~")
    :restore_backup(file) => rename("{file.path}~", file.path)
    :rename_es_to_fr => rename(File.es.path, File.fr.path)
    :swap_es_and_fr => {
      rename(File.es.path, "spare")
      rename(File.fr.path, File.es.path)
      rename("spare", File.fr.path)
    }
    :delete(file) => remove_file(file.path)
  }
}

// The most that the meter has had of a file, or all that it can get just now.
type Held = nothing | name_only | whole(Version)

fn File.on_disk(self) -> Held {
  text = read_file(@path) else return :nothing
  :whole(Version.all.first_where(version => @text(version) == text) else return :name_only)
}

// What the meter may hold of each file. There's only a choice if the file changed again before the
// meter was sure to have seen it, and it hasn't been whole since.
pub type Memory { held: List<List<Held>> }

pub fn Memory.new() -> Memory {
  Memory { held: File.all.map(file => List.filled(1, file.on_disk())) }
}

pub fn Memory.may_have_looked(edit self) {
  for file in File.all {
    edit held = @held[Int(file)]
    for was in copy held { held.push_unique(after_look(file, was)) }

    // A new file may be listed now, and be gone by the time that it's read.
    if held.has(:nothing) and file.on_disk() != :nothing { held.push_unique(:name_only) }
  }
}

pub fn Memory.has_looked(edit self, has_forgotten: Bool) {
  for file in File.all {
    is_dropped = has_forgotten and file != :map and file.on_disk() == :nothing
    for edit held in @held[Int(file)] {
      held = if is_dropped { :nothing } else { after_look(file, held) }
    }
  }
}

fn after_look(file: File, was: Held) -> Held {
  if was == :nothing or file.on_disk() is :whole(_) { file.on_disk() } else { was }
}

// Returns each row that the language may have, without its bar. "" stands for having none.
pub fn Memory.rows(self, language: File) -> List<Text> {
  is_fresh = language.on_disk() is :whole(_) and File.map.on_disk() is :whole(_)
  label = if is_fresh { "{language.name}" } else { "{language.name} OLD" }
  var rows = List<Text>()
  for map in @held[Int(File.map)] {
    for translation in @held[Int(language)] {
      rows.push_unique(match (map, translation) {
        (_, :nothing) => ""
        (:whole(story), :whole(texts)) => "{label} {shares(story, texts)}"
        else => "{language.name} no figures yet"
      })
    }
  }

  rows
}
