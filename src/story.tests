const ferry = """
  \{"title": "Ferry", "start": "quay", "scenes": \{
    "deck": \{"lines": \{"deck.1": "Aboard."}, "choices": [\{"to": "quay"}]},
    "quay": \{
      "lines": \{"quay.1": "Hello."},
      "choices": [\{"id": "quay.go", "text": "Board", "to": "deck"}]
    }
  }}
  """

fn problem(map: Str) -> Text {
  _ = Story.parse(map) catch e { return e.message }
  "none"
}

test "a map gives the scenes in its order, with their choices' labels as lines" {
  story = Story.parse(ferry)
  expect story.title == "Ferry" and story.line_count() == 3
  expect story.routes == Routes { start: 1, exits: [[1], [0]] }
  expect story.scenes[1] == Scene {
    name: "quay",
    lines: [Line { id: "quay.1", original: "Hello." }, Line { id: "quay.go", original: "Board" }],
    is_ending: false,
  }
}

test "a map that doesn't hold together is refused" {
  expect problem(ferry.replace(`"start": "quay"`, `"start": "key"`))
    == `it starts at "key", which isn't a scene`
  expect problem(ferry.replace(`"to": "deck"`, `"to": "dock"`))
    == `"quay" leads to "dock", which isn't a scene`
  expect problem(ferry.replace("quay.go", "deck.1")) == `two lines have the id "deck.1"`
}

test "a slip that would lose lines is refused, with its place" {
  expect problem(ferry.replace(`"text": "Board", `, ""))
    == "line 5: scenes.quay.choices[0]: needs both an id and a text, or neither"
  expect problem(ferry.replace(`"lines"`, `"line"`))
    == "scenes.deck.line: line 2: line isn't allowed here. Did you mean lines?"
  expect problem(ferry.replace(`"deck": `, `"quay": `)) == "line 3: scenes.quay: appears twice"
  expect problem(ferry[..90]) == "line 2: must be JSON, but ends too soon"
}

fn with_style(value: Str) -> Text {
  ferry.replace(`"start"`, `"placeholders": ` + value + `, "start"`)
}

test "a map may name its style of placeholder, and has braces otherwise" {
  expect Story.parse(ferry).style == :braces
  for style in PlaceholderStyle.all {
    expect Story.parse(with_style("\"{style.name}\"")).style == style
  }
}

test "any other style is refused, with the field's name" {
  value = each(`"printf"`, `"Percent"`, `""`, "null", "1", `["percent"]`, `{"percent": []}`)
  expect problem(with_style(value)).starts_with("line 1: placeholders")
}

// Only b and d have no choices. The one in c has no label, and leads back to c.
fn with_endings(value: Str?) -> Text {
  field = if value is some(list) { "\"endings\": {list}, " } else { "" }
  scenes = `"a": {"choices": [{"to": "b"}]}, "b": {}, "c": {"choices": [{"to": "c"}]},`
  `{"start": "a", ` + field + `"scenes": {` + scenes + `"d": {"choices": []}}}`
}

fn endings_of(map: Str) -> List<Text> {
  Story.parse(map).scenes.filter(scene => scene.is_ending).map(scene => scene.name)
}

test "the endings are the scenes with no choices, unless the map names them all" {
  expect endings_of(with_endings(none)) == ["b", "d"]
  expect endings_of(with_endings("null")) == ["b", "d"]
  expect endings_of(with_endings(`["c", "a"]`)) == ["a", "c"]
  expect endings_of(with_endings("[]")) == []
}

test "an ending that's repeated, or isn't a scene, is refused by name" {
  expect problem(with_endings(`["b", "nowhere"]`)) == `it ends at "nowhere", which isn't a scene`
  expect problem(with_endings(`["b", "a", "b"]`)) == `it names the ending "b" twice`
  expect problem(with_endings(each(`"b"`, "[1]", "[null]"))).starts_with("line 1: endings")
}

test "no part of a map passes for a whole one" {
  for size in 0..ferry.size { expect Story.parse(ferry[..size]) fails Problem { .. } }
}
