import ./maps { one_line_file, one_line_map }
import ./model { Model }
import ./sheet_samples { sheet_from }

fn name_for(ending: Str) -> Text {
  Sheet { language: "pt BR", ending, is_old: false, steps: [] }.file_name()
}

test "a sheet's name keeps the ending's letters, digits, - and _" {
  expect name_for("Good-end_2") == "pt BR-Good-end_2.txt"
  expect name_for("../a b\\c:\n\x00.json") == "pt BR-___a_b_c____json.txt"
  expect name_for("🌅—½") == "pt BR-___.txt" and name_for("") == "pt BR-.txt"
  for ending in ["рассвет", "夜明け", "فجر٢", "समाप्ति", "e\u{323}\u{302}"] {
    expect name_for(ending) == "pt BR-{ending}.txt"
  }

  expect name_for(" \u{301}") == "pt BR-__.txt"
}

test "no ending's name leads out of the folder, or makes a sheet look like a language" (
  ending: Text,
) {
  name = name_for(ending)
  expect name.ends_with(".txt") and name.count(".") == 1 and not name.contains("/")
}

test "each row of a text is indented, whichever kind of line break is before it" {
  line_break = each("\n", "\r\n", "\r")
  sheet = sheet_from(one_line_map("One{line_break}Two", scene: "acte 2/fin_é", id: "x"), `{}`)
  expect sheet.file_name() == "fr-acte_2_fin_é.txt"
  expect sheet.text() == """
    fr: plan for acte 2/fin_é, 1 line to do

    1. acte 2/fin_é: 1 line to do, opens 0
    x: not translated
      One
      Two

    """
}

test "a damaged line has both of its texts, with their empty rows and all their length" {
  long = "word ".repeat(1000)
  sheet = sheet_from(one_line_map("\{n}\n\n{long}\n"), one_line_file("Un\n\tDeux"))
  expect sheet.text().lines()[3..]
    == [`a: missing {n}`, `  {n}`, "  ", "  {long}", "  ", "  → Un", "  \tDeux"]
}

test "a line break in a name, an id or a placeholder doesn't start a step or a line" {
  sheet = sheet_from(one_line_map("Hi", scene: "a\n\n2. b", id: "x\ny"), `{"x\ny": "{c\nd}"}`)
  expect sheet.text().lines().filter(row => not row.starts_with("  "))
    == ["fr: plan for a", "", "1. a", "x"]
}

test "each ending's sheet has just the model's steps and lines" (drawn: Model) {
  for at, ending in drawn.list_of_endings() {
    if ending.steps.is_empty() { continue }
    expect sheet_from(drawn.map_file(), drawn.translation_file(), at).text() == drawn.sheet(ending)
  }
}
