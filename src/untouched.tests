import json
import ./model { Model }
import ./samples { ferry, ferry_map, file_without }
import ./sheets { map_of, sheet_from }

fn is_known_again(map: Str, translation: Str, at: Size = 0) -> Bool {
  sheet = sheet_from(map, translation, at)
  is_untouched_sheet(
    sheet.file_name(),
    sheet.text(),
    Story.parse(map),
    Translation.parse(translation),
  )
}

fn draft() -> Text { file_without(["t1", "t3"], [("f1", "Paie.")]) }

fn tower_sheet() -> Text { sheet_from(ferry_map, draft()).text() }

fn is_untouched(text: [u8], translation: Str = draft(), name: Str = "fr-tower.txt") -> Bool {
  is_untouched_sheet(name, text, ferry(), Translation.parse(translation))
}

test "a sheet is untouched whether or not it's marked as old, but only under its own name" {
  expect is_untouched(tower_sheet())
  expect is_untouched(tower_sheet().replace("to do\n\n", "to do (OLD)\n\n"))
  expect not is_untouched(tower_sheet(), name: "de-tower.txt")
}

test "a sheet is still untouched once the translation has moved on" {
  ferry_line = each("", `Paie {fare}.`, `Paie {Fare}.`)
  expect is_untouched(tower_sheet(), file_without(["q1"], [("f1", ferry_line), ("t1", `{x}`)]))
}

test "other files aren't sheets" {
  expect not is_untouched(each("", "\n", "\n\n", "  notes", ferry_map, file_without([])))
  expect not is_untouched([0xff, 0xfe])
}

test "a sheet that someone has worked in is no longer untouched" {
  (was, now) = each(
    ("fr: plan", "Anna's fr: plan"),
    ("for tower", "for tower (Anna)"),
    ("2. tower", "2. tower (Anna)"),
    ("opens 3", "opens 3, Anna"),
    ("t1: not translated", "t1: done"),
    ("  Up.\n", "  Monte.\n"),
    ("  Up.\n", "  Up.\n  → Monte.\n"),
    ("→ Paie.", `→ Paie {fare}.`),
    ("t1: not translated\n  Up.\n", ""),
    ("  The end.\n", "  The end.\n\nAnna takes step 2.\n"),
  )

  expect tower_sheet().contains(was) and not is_untouched(tower_sheet().replace(was, now))
}

test "a note is noticed wherever it's typed" {
  text = tower_sheet()
  note = each("Anna", " ", "\n", "\n  Anna")
  for at in 0..=text.size {
    expect (at, is_untouched(concat([text.bytes[..at], note, text.bytes[at..]]))) == (at, false)
  }
}

test "every sheet for a generated story is untouched" (drawn: Model) {
  for at, ending in drawn.list_of_endings() {
    if ending.steps.is_empty() { continue }
    expect is_known_again(drawn.map_file(), drawn.translation_file(), at)
  }
}

test "a sheet is untouched even if its names and texts look like parts of a sheet" {
  odd = each("a, b: c", "1. a: plan for b (OLD)", "a\n\n  b\n", "a\r\nb\r", "a\n→ b", "\{a\nb}")
  translated = each("", `{x}\n\n→ y\r\n`)
  expect is_known_again(map_of(odd, odd, odd), "\{{json.encode(copy odd)}: \"{translated}\"}")
}

test "a line isn't taken for an earlier one whose id begins like its own" {
  map = `{"start": "s", "scenes": {"s": {"lines": {"a": "One", "a: b": "Two"}}}}`
  expect is_known_again(map, `{"a": "Un"}`)
}
