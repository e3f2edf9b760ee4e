// meter MAP FOLDER
//
// Shows how far a player can get in each translation of a branching story.
import cli
import io
import screen_io { ScreenIo }
import tasks
import terminal
import extra/term_ui as ui
import ./board { Board }
import ./looks
import ./sheet_writer
import ./view
import ./watcher { Project }

// The meter's only way to change a file is to save a sheet.
claim never uses files except [files.read, sheet_writer.write]

// Shows how far a player can get in each translation, and keeps up as the files are saved.
data Options {
  map: cli.File,     // the developer's map of scenes and choices
  folder: cli.File,  // the folder of translations, such as fr.json and pt-BR.json
}

Options is cli.Cli { map as "MAP", folder as "FOLDER" }

// How long the program has to finish after a signal such as SIGTERM.
const time_to_stop = 5s

// The watcher's task leaves the latest board here for the screen's.
shared port Latest = Handover { get, set }

type Handover { board: Frozen<Board>, changes: tasks.Notify }

fn Handover.get(self) -> Frozen<Board> { @board }

fn Handover.set(edit self, take board: Frozen<Board>) {
  @board = board
  @changes.wake_all()
}

// A mistyped name ends the program. What the files hold doesn't, since they may be being saved.
fn find_project(options: Options) -> Project {
  map = options.map.path()
  folder = options.folder.path()
  names = io.list_names(folder)
  map_stat = io.stat(map) else fail io.error(map, :missing)
  if map_stat.kind is not :file { fail io.error(map, :not_file) }

  Project { map, folder, map_names: names.filter(name => leads_to(map, "{folder}/{name}")) }
}

// Links are followed out of the folder, but only to see where they lead. One that can't be traced
// is left for the watcher, which shows what's wrong with it.
fn leads_to(map: Path, entry: Path) -> Bool {
  io.is_same_file(map, entry.any_links()) catch _ { false }
}

fn run_screen(folder: Path, changes: tasks.Notify) -> ui.Ending {
  var state = view.State.new()
  options = ui.Options { theme: looks.theme, redraw_on: changes }
  ui.run(edit state, options, (edit draft, edit provider) => with ui.View = edit provider {
    view.show(Latest.get(), edit draft, sheet => sheet_writer.write(folder, sheet))
  })
}

// Takes over the terminal, runs the screen until it ends, and then puts the terminal back.
fn run(project: Project) -> ui.Ending {
  changes = tasks.Notify.new()
  (ending, received) = with Latest = Handover { board: Frozen.of(Board.new()), changes } {
    terminal.full_screen(
      time_to_stop,
      screen => tasks.cancel_when(
        () => with ScreenIo = screen.io() { run_screen(project.folder, changes) },
        () => watcher.watch(project, board => Latest.set(Frozen.of(board))),
      ),
    )
  }

  // If a signal stopped the program, it exits by that signal once main has returned.
  if received is some(signal) { Signals.exit_with_signal(signal) }
  ending
}

fn main() -> u8 {
  options = cli.read<Options>("meter") catch e { return cli.report(e) }
  project = find_project(options) catch e { return io.report(1, "meter: {e}") }
  ending = run(project) catch e { return io.report(1, "meter: can't use the terminal: {e}") }

  match ending {
    :quit => 0
    :interrupted => 130  // as a shell reports Ctrl-C
  }
}
