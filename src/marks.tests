import json
import ./maps { one_line_map }
import ./model { Model }
import ./samples { ferry_map, file_without }
import ./sheet_samples { file_for, sheet_from, without_mark }

fn is_untouched(contents: [u8], sheet: Sheet) -> Bool { find_obstacle(contents, sheet) is none }

fn is_work(contents: [u8], sheet: Sheet) -> Bool {
  find_obstacle(contents, sheet) == :someones_work
}

fn is_known_again(map: Str, translation: Str, at: Size = 0) -> Bool {
  sheet = sheet_from(map, translation, at)
  without_mark(file_for(sheet)) == sheet.text() and is_untouched(marked(sheet), sheet)
}

fn tower() -> Sheet {
  sheet_from(ferry_map, file_without(["t1", "t3"], [("f1", "Paie.")]))
}

test "a sheet is untouched whether or not it's marked as old, but only for its own plan" {
  expect is_untouched(marked(tower()), tower())
  expect is_untouched(marked(Sheet { ..tower(), is_old: true }), tower())
  for other in [Sheet { ..tower(), language: "de" }, Sheet { ..tower(), ending: "cave" }] {
    expect find_obstacle(marked(tower()), other) == :another_plan
  }
}

test "a sheet is still untouched once the translation has moved on" {
  ferry_line = each("", `Paie {fare}.`, `Paie {Fare}.`, "Paye.")
  later = sheet_from(ferry_map, file_without(["q1"], [("f1", ferry_line), ("t1", `{x}`)]), 1)
  expect is_untouched(marked(tower()), later)
}

test "other files aren't sheets" {
  expect is_work(each("", "\n", "\n\n", "  notes", ferry_map, file_without([])), tower())
  expect is_work([0xff, 0xfe], tower())
}

test "a sheet from before there were marks is someone's work" {
  expect is_work(tower().text(), tower())
}

test "a sheet that someone has worked in is no longer untouched" {
  (was, now) = each(
    ("fr: plan", "Anna's fr: plan"),
    ("fr: plan", "\u{feff}fr: plan"),
    ("for tower", "for tower (Anna)"),
    ("to do\n\n", "to do (OLD)\n\n"),
    ("2. tower", "2. tower (Anna)"),
    ("opens 3", "opens 3, Anna"),
    ("t1: not translated", "t1: done"),
    ("  Up.\n", "  Monte.\n"),
    ("  Up.\n", "  Up.\n  → Monte.\n"),
    ("→ Paie.", `→ Paie {fare}.`),
    ("t1: not translated\n  Up.\n", ""),
    ("  The end.\n", "  The end.\n\nAnna takes step 2.\n"),
  )

  text = file_for(tower())
  expect text.contains(was) and is_work(text.replace(was, now), tower())
}

test "another plan's sheet is someone's work once it's been written in" {
  expect is_work(file_for(tower()).replace("Up.", "Monte."), Sheet { ..tower(), ending: "cave" })
}

test "a note is noticed wherever it's typed" {
  (sheet, contents) = (tower(), marked(tower()))
  note = each("Anna", " ", "\n", "\n  Anna")
  for at in 0..=contents.size {
    expect (at, is_work(concat([contents[..at], note, contents[at..]]), sheet)) == (at, true)
  }
}

test "every sheet for a generated story is untouched" (drawn: Model) {
  for at, ending in drawn.list_of_endings() {
    if ending.steps.is_empty() { continue }
    expect is_known_again(drawn.map_file(), drawn.translation_file(), at)
  }
}

test "a sheet is untouched even if its names and texts look like parts of a sheet" {
  odd = each(
    "a, b: c",
    "1. a: plan for b (OLD)",
    "a\n\n  b\n",
    "a\r\nb\r",
    "a\n→ b",
    "\{a\nb}",
    file_for(tower()),
  )
  translated = each("", `{x}\n\n→ y\r\n`)
  expect is_known_again(
    one_line_map(odd, scene: odd, id: odd),
    "\{{json.encode(copy odd)}: \"{translated}\"}",
  )
}

test "a line isn't taken for an earlier one whose id begins like its own" {
  map = `{"start": "s", "scenes": {"s": {"lines": {"a": "One", "a: b": "Two"}}}}`
  expect is_known_again(map, `{"a": "Un"}`)
}
