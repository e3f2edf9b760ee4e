// The developer's map of scenes and choices, and how it's read from its file.
import json { Json }
import ./json_file { Problem }
import ./markup { PlaceholderStyle }
import ./routes { Routes }

// Something that a player reads. A translation refers to it by its id.
pub data Line { id: Text, original: Text }

// The labels of a scene's choices are among its lines, since a player has to read those too.
pub data Scene { name: Text, lines: List<Line>, is_ending: Bool }

// `routes` and `distances` number the scenes by their positions in `scenes`.
pub data Story {
  title: Text,
  style: PlaceholderStyle,
  scenes: List<Scene>,
  routes: Routes,
  line_ids: Set<Text>,
  distances: List<Int?>,
} where routes.exits.size == distances.size == scenes.size

data MapFile is Json {
  title: Text = "",
  placeholders: PlaceholderStyle = :braces,
  start: Text,
  endings: List<Text>?,
  scenes: Map<Text, SceneEntry>,
}

data SceneEntry is Json { lines: Map<Text, Text> = Map(), choices: List<ChoiceEntry> = [] }

// A choice with no label is a step that the game takes by itself.
data ChoiceEntry is Json { to: Text, id: Text?, text: Text? }
  where (id is none) == (text is none), "needs both an id and a text, or neither"

pub fn Story.parse(bytes: [u8]) -> Story {
  file = json_file.decode<MapFile>(bytes)
  var numbers = Map<Text, Size>()
  for name, _ in file.scenes { numbers[name] = numbers.size }

  start = numbers.get(file.start)
    else fail Problem { message: "it starts at \"{file.start}\", which isn't a scene" }

  endings = file.ending_names()
  var scenes = List<Scene>(), exits = List<List<Size>>()
  for name, entry in file.scenes {
    scenes.push(Scene { name, lines: entry.all_lines(), is_ending: endings.has(name) })
    exits.push(entry.choices.map(choice => numbers.get(choice.to)
      else fail Problem { message: "\"{name}\" leads to \"{choice.to}\", which isn't a scene" }))
  }

  line_ids = distinct_ids(scenes)
  routes = Routes { start, exits }
  Story {
    title: file.title,
    style: file.placeholders,
    scenes,
    line_ids,
    distances: routes.distances(),
    routes,
  }
}

pub spec fn Story.numbers(self) -> [Int] { range_list(0, @scenes.size) }

pub spec fn Story.size_of(self, number: Int) -> Int { @scenes.get(number)?.lines.size else 0 }

pub fn Story.line_count(self) -> Size { @line_ids.size }

// The endings are the scenes with no choices, unless the map names them.
fn MapFile.ending_names(self) -> Set<Text> {
  named =
    @endings else return Set.of(@scenes.keys().filter(name => @scenes[name].choices.is_empty()))

  var names = Set<Text>()
  for name in named {
    if not @scenes.has(name) {
      fail Problem { message: "it ends at \"{name}\", which isn't a scene" }
    }

    if not names.add(name) {
      fail Problem { message: "it names the ending \"{name}\" twice" }
    }
  }

  names
}

fn SceneEntry.all_lines(self) -> List<Line> {
  spoken = @lines.map((id, original) => Line { id, original })
  spoken + @choices.filter_map(choice => Line { id: try choice.id, original: try choice.text })
}

fn distinct_ids(scenes: [Scene]) -> Set<Text> {
  var seen = Set<Text>()
  for scene in scenes {
    for line in scene.lines {
      if not seen.add(line.id) {
        fail Problem { message: "two lines have the id \"{line.id}\"" }
      }
    }
  }

  seen
}
