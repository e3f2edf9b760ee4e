// A small story that several modules' tests share.
//
//     quay → market → cave
//       ↓
//     ferry → island → tower        attic, which nothing leads to
import json
import ./story { Story }
import ./translation { Translation }

pub const ferry_map = `{"title": "Ferry", "start": "quay", "scenes": {`
  + `"quay": {"lines": {"q1": "Hello, {name}."},`
  + `  "choices": [{"to": "market"}, {"id": "q2", "text": "Board", "to": "ferry"}]},`
  + `"market": {"lines": {"m1": "Eels!"}, "choices": [{"to": "cave"}]},`
  + `"ferry": {"lines": {"f1": "Pay {fare}.", "f2": "Sit."}, "choices": [{"to": "island"}]},`
  + `"cave": {"lines": {"c1": "Dark."}},`
  + `"island": {"lines": {"i1": "Sand.", "i2": "Gulls."}, "choices": [{"to": "tower"}]},`
  + `"tower": {"lines": {"t1": "Up.", "t2": "Up more.", "t3": "The end."}},`
  + `"attic": {"lines": {"a1": "Dust."}}}}`

pub fn ferry() -> Story { Story.parse(ferry_map) }

// Returns a translator's file that has every line but these. `changes` replaces or adds lines.
pub fn file_without(ids: [Str], changes: [(Str, Str)] = []) -> Text {
  var texts = Map<Text, Text>()
  for scene in ferry().scenes {
    for line in scene.lines {
      if not ids.has(line.id) { texts[line.id] = "¡{line.original}" }
    }
  }

  for (id, text) in changes { texts[id] = text }
  json.encode(texts)
}

pub fn translation_without(ids: [Str], changes: [(Str, Str)] = []) -> Translation {
  Translation.parse(file_without(ids, changes))
}
