import json
import ./model { Model }
import ./samples { one_line_file, one_line_map }
import ./story { Story }
import ./translation { Translation }

// Returns the sheet for the ending at this position in the list.
pub fn sheet_from(map: Str, translation: Str, at: Size = 0) -> Sheet {
  figures = Figures.of(Story.parse(map), Translation.parse(translation))
  Sheet.of("fr", false, figures, figures.endings[at])
}

// Returns the map of a story with one scene and one line.
pub fn map_of(scene: Text, id: Text, original: Text) -> Text {
  (name, lines) = (json.encode(scene), json.encode(Map.of_pairs([(id, original)])))
  "\{\"start\": {name}, \"scenes\": \{{name}: \{\"lines\": {lines}}}}"
}

fn name_for(ending: Str) -> Text {
  Sheet { language: "pt BR", ending, is_old: false, steps: [] }.file_name()
}

test "a sheet's name keeps the ending's letters, digits, - and _" {
  expect name_for("Good-end_2") == "pt BR-Good-end_2.txt"
  expect name_for("../a b\\c:\n\x00.json") == "pt BR-___a_b_c____json.txt"
  expect name_for("🌅—½") == "pt BR-___.txt" and name_for("") == "pt BR-.txt"
  for ending in ["рассвет", "夜明け", "فجر٢", "समाप्ति", "e\u{323}\u{302}"] {
    expect name_for(ending) == "pt BR-{ending}.txt"
  }

  expect name_for(" \u{301}") == "pt BR-__.txt"
}

test "no ending's name leads out of the folder, or makes a sheet look like a language" (
  ending: Text,
) {
  name = name_for(ending)
  expect name.ends_with(".txt") and name.count(".") == 1 and not name.contains("/")
}

test "each row of a text is indented, whichever kind of line break is before it" {
  line_break = each("\n", "\r\n", "\r")
  sheet = sheet_from(map_of("acte 2/fin_é", "x", "One{line_break}Two"), `{}`)
  expect sheet.file_name() == "fr-acte_2_fin_é.txt"
  expect sheet.text() == """
    fr: plan for acte 2/fin_é, 1 line to do

    1. acte 2/fin_é: 1 line to do, opens 0
    x: not translated
      One
      Two

    """
}

test "a damaged line has both of its texts, with their empty rows and all their length" {
  long = "word ".repeat(1000)
  sheet = sheet_from(one_line_map("\{n}\n\n{long}\n"), one_line_file("Un\n\tDeux"))
  expect sheet.text().lines()[3..]
    == [`a: missing {n}`, `  {n}`, "  ", "  {long}", "  ", "  → Un", "  \tDeux"]
}

test "a line break in a name, an id or a placeholder doesn't start a step or a line" {
  sheet = sheet_from(map_of("a\n\n2. b", "x\ny", "Hi"), `{"x\ny": "{c\nd}"}`)
  expect sheet.text().lines().filter(row => not row.starts_with("  "))
    == ["fr: plan for a", "", "1. a", "x"]
}

test "each ending's sheet has just the model's steps and lines" (drawn: Model) {
  for at, ending in drawn.list_of_endings() {
    if ending.steps.is_empty() { continue }
    expect sheet_from(drawn.map_file(), drawn.translation_file(), at).text() == drawn.sheet(ending)
  }
}
