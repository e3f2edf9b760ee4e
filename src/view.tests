// A Session runs the view with no terminal.
import ./json_file { Problem }
import ./samples { ferry, translation_without }

const down = "\x1b[B"

type Screen { board: Board, choices: Choices = Choices.new(), session: ui.Session }

fn Screen.new(size: (Int, Int) = (80, 24)) -> Screen {
  var screen = Screen { board: Board.new(), session: ui.Session.new(size) }
  screen.board.update_story(:good(Frozen.of(ferry())))
  screen.save("fr", ["q2"])
  screen.save("es", ["m1"], [("f1", `Paga {tarifa}.`)])
  screen
}

fn Screen.save(edit self, name: Str, without: [Str], changes: [(Str, Str)] = []) {
  @board.update_language(name, :good(Frozen.of(translation_without(without, changes))))
}

// Returns the text on the screen after these keys are typed.
fn Screen.after(edit self, keys: Str = "") -> Text {
  @session.send_keys(keys)
  frame =
    @session.render((edit provider) => with ui.View = edit provider { show(@board, edit @choices) })
  frame.text()
}

// Returns the words of the first row that has this text.
fn Screen.row_with(edit self, text: Str) -> Text {
  row = @after().lines().first_where(line => line.contains(text)) else ""
  row.replace("│", " ").words().list().join(" ")
}

test "each language has its playable and finished shares, and a bar" {
  var screen = Screen.new()
  expect screen.row_with("Ferry").starts_with("Ferry: 7 scenes, 12 lines")
  expect screen.row_with("│es").starts_with("es 16% 83% ███████▒")
  expect screen.row_with("│fr").starts_with("fr 0% 91% ▒")
}

test "it says how far a player gets in the selected language" {
  var screen = Screen.new()
  expect screen.after()
    .contains("es: 1 of 7 scenes playable. The nearest gap is 1 choice in, at ferry.")
  expect screen.after(down)
    .contains("fr: 0 of 7 scenes playable. The opening, quay, is unfinished.")
  screen.save("fr", ["a1"])
  expect screen.after().contains("fr: 6 of 7 scenes playable. No player meets a gap.")
}

test "likely slips are pointed out" {
  var screen = Screen.new((120, 24))
  screen.save("es", [], [("f1", "Paga."), ("f2", "Sit."), ("x1", "a"), ("x2", "b")])
  expect screen.row_with("wrong placeholders")
    == "1 line has wrong placeholders. 1 line is the same as the original. The map has no line x1, nor 1 more."
  expect screen.after().contains("Even the original has no way to attic.")
}

test "old figures stay, and are marked, whichever language is selected" {
  var screen = Screen.new()
  screen.board.update_language("fr", :bad(Problem { message: "it's empty" }))
  expect screen.row_with("│fr").starts_with("fr 0% 91% OLD ▒")
  expect not screen.row_with("│es").contains("OLD")
  expect screen.after(down).contains("OLD: can't read fr.json: it's empty")

  screen.board.update_story(:bad(Problem { message: "it's missing" }))
  expect screen.row_with("│es").starts_with("es 16% 83% OLD █")
  expect screen.after().contains("OLD: can't read the map: it's missing")
}

test "a file that has never been read has no figures, rather than zeros" {
  var screen = Screen.new()
  screen.board.update_language("de", :bad(Problem { message: "it's empty" }))
  expect screen.row_with("│de") == "de no figures yet"
}

test "the selection stays with its language when another appears above it" {
  var screen = Screen.new()
  _ = screen.after(down)
  screen.save("de", [])
  expect screen.after().contains("fr: 0 of 7")
}
