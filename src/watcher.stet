// Watches the map and the folder of translations, and keeps a Board up to date with them.
import cores
import io
import tasks
import ./board { Board, Reading }
import ./json_file { Problem }
import ./story { Story }
import ./translation { Translation }
import ./watched_file { Contents, WatchedFile }

const poll_interval = 200ms

// Many editors remove a file for a moment as they save it. After 30 s of looking for it, it has
// been deleted. The looks are counted, since the clock also runs while the meter is suspended or
// busy.
const looks_to_forget = 30s.ms() / poll_interval.ms()

const extension = ".json"

// `map_names` has any names in the folder that are the map's, or those of links to it.
pub data Project { map: Path, folder: Path, map_names: List<Text> }

data LanguageFile { file: WatchedFile, looks_since_listed: Size = 0 }

type Watcher {
  project: Project,
  board: Board = Board.new(),
  map: WatchedFile = WatchedFile.new(),
  languages: Map<Text, LanguageFile> = Map(),
}

// Calls `publish` after each change, until the task is canceled.
pub fn watch(project: Project, publish: fn(Board)) {
  var watcher = Watcher { project }
  loop {
    if watcher.check_map() { publish(watcher.board) }
    if watcher.check_folder() { publish(watcher.board) }
    for name in watcher.languages.keys() {
      if watcher.check_language(name) { publish(watcher.board) }
    }

    if tasks.sleep(poll_interval) is not :woke { return }
  }
}

// Each of these checks returns true if the board has changed.
fn Watcher.check_map(edit self) -> Bool {
  contents = @map.poll(@project.map) else return false
  @update((edit board) => board.update_story(parse(contents, Story.parse)))
}

fn Watcher.check_language(edit self, name: Str) -> Bool {
  edit language = @languages.get(name) else panic("only listed languages are checked")
  contents = language.file.poll("{@project.folder}/{name}{extension}") else return false
  @update((edit board) => board.update_language(name, parse(contents, Translation.parse)))
}

fn Watcher.check_folder(edit self) -> Bool {
  problem_before = copy @board.folder_problem
  file_names = io.list_names(@project.folder) catch e {
    @board.set_folder_problem(Problem { message: e.unquoted() })
    return @board.folder_problem != problem_before
  }

  @board.set_folder_problem(none)
  for _, edit language in @languages { language.looks_since_listed += 1 }
  for file_name in file_names {
    name = @project.language_of(file_name) else continue
    @languages.get_or_insert(name, LanguageFile { file: WatchedFile.new() }).looks_since_listed = 0
  }

  deleted = @languages.keys().filter(name => @languages[name].looks_since_listed > looks_to_forget)
  for name in deleted {
    @languages.swap_remove(name)
    @board.forget_language(name)
  }

  problem_before is not none or not deleted.is_empty()
}

// Hidden files are left out, since editors keep their locks and drafts in those.
fn Project.language_of(self, file_name: Str) -> Str? {
  if file_name.starts_with(".") or @map_names.any(name => name == file_name) { return none }
  file_name.strip_suffix(extension)
}

// The work is done on another thread, so that keys are still answered when a story is large.
// Returns false if the task was canceled first.
fn Watcher.update(edit self, change: pure fn(edit Board)) -> Bool {
  @board = cores.compute(() => {
    var board = copy @board
    change(edit board)
    board
  }) else return false

  true
}

fn parse<T: Owned>(contents: Contents, from_bytes: fn([u8]) -> T fails Problem) -> Reading<T> {
  match contents {
    :bytes(bytes) => :good(Frozen.of(from_bytes(bytes) catch problem { return :bad(problem) }))
    :unreadable(message) => :bad(Problem { message })
  }
}
