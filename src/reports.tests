// These go through the view.
import ./keys { down }
import ./maps { MapScene, map_of }
import ./model { Model }
import ./screens { Screen, panel_rows }

test "it says how far a player gets in the selected language" {
  var screen = Screen.new()
  expect screen.after()
    .contains("es: 1 of 7 scenes playable. The nearest gap is 1 choice in, at ferry.")
  expect screen.after(down)
    .contains("fr: 0 of 7 scenes playable. The opening, quay, is unfinished.")
  screen.save("fr", ["a1"])
  expect screen.after().contains("fr: 6 of 7 scenes playable. No player meets a gap.")
}

test "likely slips are pointed out" {
  var screen = Screen.new((120, 24))
  screen.save("es", [], [("f1", "Paga."), ("f2", "Sit."), ("x1", "a"), ("x2", "b")])
  expect screen.row_with("wrong placeholders")
    == "1 line has wrong placeholders. 1 line is the same as the original. The map has no line x1, nor 1 more."
  expect screen.after().contains("Even the original has no way to attic.")
}

test "scenes that nothing leads to are pointed out, and listed in the map's order" {
  map = map_of(["a", "d", "b", "c"].map(name => MapScene { name, lines: [(name, "Hello")] }))
  french = `{"a": "Salut", "d": "Salut", "b": "Salut", "c": "Salut"}`
  var screen = Screen.of_files(map, [("fr", french)], (80, 24))
  expect screen.after().contains("Even the original has no way to d, nor to 2 more.")
  expect screen.after().contains("fr: 1 of 4 scenes playable. No player meets a gap.")
  expect screen.row_with("│fr").starts_with("fr 25% 100% 1/4 ")
  expect panel_rows(screen.after("e"), 0)[1..]
    == ["a playable", "d no way in", "b no way in", "c no way in"]
}

fn model_percent(part: Int, whole: Int) -> Text {
  if part == whole { "100%" } else { "{100 * part / whole}%" }
}

// Returns each thing that the screen may say, since several gaps can be equally near.
fn model_gap_reports(drawn: Model) -> List<Text> {
  (choices, names) = drawn.nearest_gaps() else return ["No player meets a gap."]
  names.map(name => match choices {
    0 => "The opening, {name}, is unfinished."
    1 => "The nearest gap is 1 choice in, at {name}."
    else => "The nearest gap is {choices} choices in, at {name}."
  })
}

// Returns the number that comes two words before this text, as in "3 lines have", or else 0.
fn count_before(shown: Str, text: Str) -> Int? {
  (before, some(_)) = shown.cut_text(text) else return 0
  before.words().list().reversed()[2].to_int()
}

test "a language's shares, bar, counts and nearest gap are the model's" (drawn: Model) {
  var screen = Screen.of_model(drawn)
  shown = screen.after()
  (playable, finished, total) = drawn.line_counts()
  expect shown.starts_with("7 scenes, {total} line")
  expect shown.contains("playable lines: {playable} ")
  expect shown.contains(
    " {(drawn.counts_by_distance().size - 1).with_noun("choice", "choices")} in│"
  )

  (shares, some(bar)) = screen.row_with("│fr").cut_last(' ') else panic("French has no row")
  endings = drawn.list_of_endings()
  expect shares
    == "fr {model_percent(playable, total)} {model_percent(finished, total)} "
      + "{endings.count(ending => ending.is_playable)}/{endings.size}"
  if total > 0 {
    expect bar.count("█") == bar.char_count() * playable / total
    expect bar.count("█") + bar.count("▒") == bar.char_count() * finished / total
  }

  report = screen.row_with("fr: ")
  scenes = "fr: {drawn.scene_counts().0} of 7 scenes playable."
  expect model_gap_reports(drawn).map(gap => "{scenes} {gap}").has(report)
  expect count_before(shown, "wrong placeholders") == drawn.count_lines([:lost_name, :extra_name])
  expect count_before(shown, "the same as the original") == drawn.count_lines([:copied])
}
