// Stories that are written in a line, such as "a 0 → b c, b 3 → c, c 1". Each scene has five lines,
// and the number says how many are unfinished. The first scene is the start.
import json
import ./maps { MapScene, map_of }

data Sketch { name: Text, to_do: Int, exits: List<Text> }

fn read_sketch(sketch: Str) -> List<Sketch> {
  sketch.split(',').map(part => {
    words = part.words().map(word => copy word)
    to_do = words[1].to_int() else panic("a scene needs its number")
    Sketch { name: words[0], to_do, exits: copy words[min(3, words.size)..] }
  })
}

fn Sketch.lines_from(self, first: Int, text: Str) -> List<(Text, Text)> {
  List.filled_by(5 - first, at => ("{@name}.{first + at + 1}", copy text))
}

pub fn sketch_map(sketch: Str, endings: List<Text>? = none) -> Text {
  scenes = read_sketch(sketch).map(scene => {
    MapScene { name: scene.name, lines: scene.lines_from(0, "Hello"), exits: scene.exits }
  })

  map_of(scenes, endings: endings)
}

// A scene's unfinished lines are its first ones.
pub fn sketch_translation(sketch: Str) -> Text {
  lines = read_sketch(sketch).flat_map(scene => scene.lines_from(scene.to_do, "Salut"))
  json.encode(Map.of_pairs(lines))
}

pub const four_endings = "a 0 → w x y, v 0, w 0, x 2, y 1"

// The scenes s1 to s30 are in a chain, with two lines to do in each. y and z are after the last.
pub fn long_chain() -> Text {
  links = List.filled_by(29, at => "s{at + 1} 2 → s{at + 2}")
  "{links.join(", ")}, s30 2 → y z, y 1, z 2"
}
