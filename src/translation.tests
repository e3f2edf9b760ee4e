import ./json_file { Problem }

fn mismatch(take missing: List<Text>, take extra: List<Text>) -> Flaw {
  :placeholders(Mismatch { missing, extra })
}

test "a line that's left out, null or blank is untranslated" {
  french = Translation.parse(`{"null": null, "empty": "", "spaces": " \t\u00a0\u3000"}`)
  id = each("absent", "null", "empty", "spaces")
  expect find_flaw("Hello", french.text_of(id)) == :untranslated
}

test "a blank original needs no translation, but can't gain a placeholder" {
  expect find_flaw("", "") is none
  expect find_flaw("", `{name}`) == mismatch([], [`{name}`])
}

test "placeholders may move" {
  expect find_flaw(`{name} pays {0} coins`, `{0}枚、{name}が払う`) is none
}

test "a placeholder that's lost, added, repeated or altered is named" {
  expect find_flaw(`Hi {name}`, "Salut") == mismatch([`{name}`], [])
  expect find_flaw("Hi", `Salut {name}`) == mismatch([], [`{name}`])
  expect find_flaw(`{n} by {n}`, `{n} sur`) == mismatch([`{n}`], [])
  expect find_flaw(`{n}`, `{n} {n}`) == mismatch([], [`{n}`])
  for altered in [`{имя}`, `{Name}`, `{ name }`, `{{name}}`, `{name}}`] {
    expect find_flaw(`Hi {name}`, "Hoi {altered}") == mismatch([`{name}`], [altered])
  }

  for broken in [`{name`, `name}`, "\u{ff5b}name\u{ff5d}", "(name)"] {
    expect find_flaw(`Hi {name}`, "Hoi {broken}") == mismatch([`{name}`], [])
  }
}

test "placeholders are found side by side, and after a stray brace" {
  expect placeholders(`{a}{b:N0} :-} {oops {{c}} {`) == [`{a}`, `{b:N0}`, `{{c}}`]
}

type Piece = name | gold | doubled | word | space

table spelling(piece: Piece) -> Str {
  :name    => `{name}`
  :gold    => `{gold}`
  :doubled => `{{name}}`
  :word    => "né"
  :space   => " "
}

test "a line is finished when it's written and no placeholder's count has changed" (
  original: List<Piece>,
  translated: List<Piece>,
) {
  is_written = translated.any(piece => piece != :space) or original.all(piece => piece == :space)
  counts_agree = [Piece.name, :gold, :doubled].all(kind => {
    original.count(piece => piece == kind) == translated.count(piece => piece == kind)
  })

  flaw = find_flaw(original.map(spelling).join(""), translated.map(spelling).join(""))
  expect (flaw is none) == (is_written and counts_agree)
}

test "any text is a sound translation of itself" (text: Text) {
  expect find_flaw(text, text) is none
}

test "no part of a file passes for a whole one" {
  file = "\u{feff}\{\"a\": \"Déjà \{name}\",\n \"b\": null}".bytes
  expect Translation.parse(file).text_of("a") == `Déjà {name}`
  for size in 0..file.size { expect Translation.parse(file[..size]) fails Problem { .. } }
}

test "a file that isn't one text for each id is refused" {
  file = each(`{"a": "x", "a": "y"}`, `{"a": 1}`, `{"a": {"b": "x"}}`, `["x"]`, "null", `{} "x"}`)
  expect Translation.parse(file) fails Problem { .. }
}
