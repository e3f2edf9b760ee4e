// Helpers for the tests that run the view in a Session, with no terminal and no files.
import extra/term_ui as ui
import extra/tui { Frame }
import ./board { Board }
import ./json_file { Problem }
import ./looks { theme }
import ./model { Model }
import ./samples { ferry_map, file_without }
import ./sheet_writer { Outcome }
import ./sheets { Sheet }
import ./sketches { sketch_map, sketch_translation }
import ./story { Story }
import ./translation { Translation }
import ./view { State, show }

// `sheets` has each one that the view has asked to write, and `outcome` is what it's told.
pub data Screen {
  board: Board = Board.new(),
  state: State = State.new(),
  session: ui.Session,
  sheets: List<Sheet> = [],
  outcome: Outcome = :written,
}

// Each translation is a language's name and its file.
pub fn Screen.of_files(map: Str, translations: [(Str, Str)], size: (Int, Int)) -> Screen {
  var screen = Screen { session: ui.Session.new(size, theme) }
  screen.read_map(map)
  for (name, file) in translations { screen.read_translation(name, file) }
  screen
}

// The sample story, in French without the opening's label, and in Spanish with two gaps.
pub fn Screen.new(size: (Int, Int) = (80, 24)) -> Screen {
  (french, spanish) = (file_without(["q2"]), file_without(["m1"], [("f1", `Paga {tarifa}.`)]))
  Screen.of_files(ferry_map, [("fr", french), ("es", spanish)], size)
}

// Its languages are de and fr, and the sketch is that of both.
pub fn Screen.of_sketch(sketch: Str, size: (Int, Int) = (80, 24)) -> Screen {
  file = sketch_translation(sketch)
  Screen.of_files(sketch_map(sketch), [("de", file), ("fr", file)], size)
}

pub fn Screen.of_model(drawn: Model) -> Screen {
  file = drawn.translation_file()
  Screen.of_files(drawn.map_file(), [("fr", file)], (120, 40))
}

fn Screen.read_map(edit self, map: Str) { @board.update_story(:good(Frozen.of(Story.parse(map)))) }

fn Screen.read_translation(edit self, name: Str, file: Str) {
  @board.update_language(name, :good(Frozen.of(Translation.parse(file))))
}

// Saves a translation of the sample story.
pub fn Screen.save(edit self, name: Str, without: [Str], changes: [(Str, Str)] = []) {
  @read_translation(name, file_without(without, changes))
}

pub fn Screen.save_map(edit self, sketch: Str, endings: List<Text>? = none) {
  @read_map(sketch_map(sketch, endings))
}

pub fn Screen.save_sketch(edit self, name: Str, sketch: Str) {
  @read_translation(name, sketch_translation(sketch))
}

fn Screen.frame_after(edit self, keys: Str) -> Frame {
  @session.send_keys(keys)
  @session.render((edit provider) => with ui.View = edit provider {
    show(@board, edit @state, sheet => {
      @sheets.push(sheet)
      @outcome
    })
  })
}

// Returns the text on the screen after these keys are typed.
pub fn Screen.after(edit self, keys: Str = "") -> Text { @frame_after(keys).text() }

// Returns the words of the first row that has this text.
pub fn Screen.row_with(edit self, text: Str) -> Text {
  row = @after().lines().first_where(line => line.contains(text)) else ""
  row.replace("│", " ").words().list().join(" ")
}

// Returns the selected language, and the selected scene or ending.
pub fn Screen.selected_after(edit self, keys: Str = "") -> Text {
  ui.highlighted_text(@frame_after(keys)).words().list().join(" ")
}

// Returns the words of each row that has any, in the list's panel (0) or the one beside it (1).
pub fn panel_rows(shown: Str, panel: Size) -> List<Text> {
  below = shown.cut_text("Finish next").1
    else shown.cut_text(" Endings ─").1
    else panic("neither list is on the screen")
  below.lines().filter_map(line => {
    words = (try line.split_text("│").get(2 * panel + 1)).words().list()
    if words.is_empty() { none } else { words.join(" ") }
  })
}

// Each number is the length in words of something that the screen has to say, if it has to.
pub data Clutter {
  more_languages: u8,
  unknown_id: u8?,
  map_problem: u8?,
  file_problem: u8?,
  folder_problem: u8?,
  has_line_breaks: Bool,
}

fn Clutter.text(self, words: u8) -> Text {
  (if @has_line_breaks { "word\n" } else { "word " }).repeat(words)
}

fn Clutter.problem(self, words: u8) -> Problem { Problem { message: @text(words) } }

pub fn Screen.clutter(edit self, clutter: Clutter) {
  for number in 0..clutter.more_languages % 8 { @save("x{number}", []) }
  if clutter.unknown_id is some(words) { @save("es", ["f1"], [(clutter.text(words), "x")]) }
  if clutter.map_problem is some(words) { @board.update_story(:bad(clutter.problem(words))) }
  if clutter.file_problem is some(words) {
    @board.update_language("es", :bad(clutter.problem(words)))
  }

  @board.set_folder_problem(clutter.folder_problem.map(words => clutter.problem(words)))
}
