// Writes the files for stories that a test makes up.
import json { Json }
import ./markup { PlaceholderStyle }

// Each line is an id and its original. `exits` names the scenes that its choices lead to.
pub data MapScene { name: Text, lines: List<(Text, Text)> = [], exits: List<Text> = [] }

data SceneJson is Json { lines: Map<Text, Text>, choices: List<ChoiceJson> }
data ChoiceJson is Json { to: Text }

// The first scene is the start. The map only has the other fields if they're given.
pub fn map_of(
  scenes: [MapScene],
  style: PlaceholderStyle? = none,
  endings: List<Text>? = none,
) -> Text {
  entries = Map.of(scenes, scene => {
    choices = scene.exits.map(to => ChoiceJson { to })
    (scene.name, SceneJson { lines: Map.of_pairs(scene.lines), choices })
  })

  var fields: List<Text> = [field("start", scenes[0].name)]
  if style is some(named) { fields.push(field("placeholders", copy named.name)) }
  if endings is some(names) { fields.push(field("endings", names)) }
  fields.push(field("scenes", entries))
  "\{{fields.join(", ")}}"
}

fn field<T: Json>(name: Str, value: T) -> Text { "{json.encode(copy name)}: {json.encode(value)}" }

// Returns the map of a story that has one scene, with one line.
pub fn one_line_map(
  original: Str,
  style: PlaceholderStyle? = none,
  scene: Str = "only",
  id: Str = "a",
) -> Text {
  map_of([MapScene { name: scene, lines: [(id, original)] }], style)
}

// Returns a translation of such a story.
pub fn one_line_file(text: Str, id: Str = "a") -> Text { "\{{field(id, copy text)}}" }
