// The files in demo/, as they were when the tests were built.
pub const demo_map: [u8] = embed "../demo/story.json"
pub const demo_languages = embed "../demo/languages/"

pub fn demo_file(language: Str) -> Str {
  (_, contents) = demo_languages.first_where(((name, _)) => name == "{language}.json")
    else panic("the demo has no such language")
  contents.utf8() else panic("the demo is UTF-8")
}

// Puts back the name that de.json has lost from ferry.1.
pub fn german_with_ferry_mended() -> Text {
  demo_file("de").replace(`{fare} Münzen.`, `{fare} Münzen, {name}.`)
}
