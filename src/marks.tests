import ./maps { MapScene, map_of, one_line_file, one_line_map }
import ./model { Model }
import ./samples { ferry_map, file_without }
import ./sheet_samples { file_for, sheet_from, without_mark }

fn is_untouched(contents: [u8], sheet: Sheet) -> Bool { find_obstacle(contents, sheet) is none }

fn is_work(contents: [u8], sheet: Sheet) -> Bool {
  find_obstacle(contents, sheet) == :someones_work
}

fn tower() -> Sheet {
  sheet_from(ferry_map, file_without(["t1", "t3"], [("f1", "Paie.")]))
}

test "a sheet is untouched whether or not it's marked as old, but only for its own plan" {
  expect is_untouched(marked(tower()), tower())
  expect is_untouched(marked(Sheet { ..tower(), is_old: true }), tower())
  for other in [Sheet { ..tower(), language: "de" }, Sheet { ..tower(), ending: "cave" }] {
    expect find_obstacle(marked(tower()), other) == :another_plan
  }
}

test "a sheet is still untouched once the translation has moved on" {
  ferry_line = each("", `Paie {fare}.`, `Paie {Fare}.`, "Paye.")
  later = sheet_from(ferry_map, file_without(["q1"], [("f1", ferry_line), ("t1", `{x}`)]), 1)
  expect is_untouched(marked(tower()), later)
}

test "other files aren't sheets" {
  expect is_work(each("", "\n", "\n\n", "  notes", ferry_map, file_without([])), tower())
  expect is_work([0xff, 0xfe], tower())
}

test "a sheet from before there were marks is someone's work" {
  expect is_work(tower().text(), tower())
}

test "a sheet that someone has worked in is no longer untouched" {
  (was, now) = each(
    ("fr: plan", "Anna's fr: plan"),
    ("fr: plan", "\u{feff}fr: plan"),
    ("for tower", "for tower (Anna)"),
    ("to do\n\n", "to do (OLD)\n\n"),
    ("2. tower", "2. tower (Anna)"),
    ("opens 3", "opens 3, Anna"),
    ("t1: not translated", "t1: done"),
    ("  Up.\n", "  Monte.\n"),
    ("  Up.\n", "  Up.\n  → Monte.\n"),
    ("→ Paie.", `→ Paie {fare}.`),
    ("t1: not translated\n  Up.\n", ""),
    ("  The end.\n", "  The end.\n\nAnna takes step 2.\n"),
  )

  text = file_for(tower())
  expect text.contains(was) and is_work(text.replace(was, now), tower())
}

test "another plan's sheet is someone's work once it's been written in" {
  expect is_work(file_for(tower()).replace("Up.", "Monte."), Sheet { ..tower(), ending: "cave" })
}

test "a note is noticed wherever it's typed" {
  (sheet, contents) = (tower(), marked(tower()))
  note = each("Anna", " ", "\n", "\n  Anna")
  for at in 0..=contents.size {
    expect (at, is_work(concat([contents[..at], note, contents[at..]]), sheet)) == (at, true)
  }
}

// The file has all of the sheet's text, and then a mark that shows it to be untouched.
fn is_text_and_mark(sheet: Sheet) -> Bool {
  without_mark(file_for(sheet)) == sheet.text() and is_untouched(marked(sheet), sheet)
}

test "every sheet for a generated story is saved as its text and a good mark" (drawn: Model) {
  for at, ending in drawn.list_of_endings() {
    if ending.steps.is_empty() { continue }
    expect is_text_and_mark(sheet_from(drawn.map_file(), drawn.translation_file(), at))
  }
}

test "the mark holds whatever is above it, even stray line breaks or another sheet's mark" {
  odd = each(
    "a, b: c",
    "1. a: plan for b (OLD)",
    "a\n\n  b\n",
    "a\r\nb\r",
    "a\n→ b",
    "\{a\nb}",
    file_for(tower()),
  )
  translation = one_line_file(each("", "\{x}\n\n→ y\r\n"), id: odd)
  expect is_text_and_mark(sheet_from(one_line_map(odd, scene: odd, id: odd), translation))

  alike_ids = map_of([MapScene { name: "s", lines: [("a", "One"), ("a: b", "Two")] }])
  expect is_text_and_mark(sheet_from(alike_ids, one_line_file("Un")))
}
