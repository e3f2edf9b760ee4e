import ./demo { demo_file, demo_map, german_with_ferry_mended }
import ./figures { Figures }
import ./sketches { sketch_map, sketch_translation }
import ./translation { Translation }

// Returns each ending with its cost, and its steps as (scene, lines to do, lines opened).
fn plans_in(map: [u8], translation: [u8]) -> List<Text> {
  story = Story.parse(map)
  figures = Figures.of(story, Translation.parse(translation))
  figures.endings.map(ending => {
    steps = figures.planner.steps_to(ending.scene).map(step => {
      " ({story.scenes[step.scene].name}, {step.to_do}, {step.opens_lines})"
    })

    outlook = match ending.outlook {
      :work(cost, _) => "costs {cost}:"
      :playable => "is playable"
      :no_way_in => "has no way in"
    }

    "{ending.name} {outlook}{steps.join("")}"
  })
}

fn plans_of(sketch: Str, endings: List<Text>? = none) -> List<Text> {
  plans_in(sketch_map(sketch, endings), sketch_translation(sketch))
}

test "a plan takes the cheapest route, and then the one with fewer choices" {
  expect plans_of("a 0 → b c, b 3 → z, c 1 → d, d 1 → z, z 0") == ["z costs 2: (c, 1, 4) (d, 1, 9)"]
  expect plans_of("a 0 → b c, b 2 → z, c 1 → d, d 1 → z, z 0") == ["z costs 2: (b, 2, 8)"]
}

test "between equal routes, it takes the earlier-listed choice" {
  rest = "b 1 → d, c 1 → e, d 0 → z, e 0 → z, z 0"
  expect plans_of("a 0 → c b, {rest}") == ["z costs 1: (c, 1, 14)"]
  expect plans_of("a 0 → b c, {rest}") == ["z costs 1: (b, 1, 14)"]
}

test "lines off the route count for the first step that opens them, and no other" {
  expect plans_of("a 1 → b s, b 2 → z s a, s 0 → a, z 1")
    == ["z costs 4: (a, 1, 9) (b, 2, 3) (z, 1, 4)"]
}

test "each plan starts afresh, so two can count the same lines" {
  expect plans_of("a 0 → x y, x 1 → s, y 1 → s, s 0 → a", ["x", "y"])
    == ["x costs 1: (x, 1, 9)", "y costs 1: (y, 1, 9)"]
}

test "endings with work left come first, and the others have no steps" {
  expect plans_of("a 0 → w x y, v 0, w 0, x 2, y 1")
    == ["y costs 1: (y, 1, 4)", "x costs 2: (x, 2, 3)", "w is playable", "v has no way in"]
}

test "a route may go through a named ending, and the start may be one" {
  ring = "a 0 → b, b 1 → c, c 1 → a"
  expect plans_of(ring) == []
  expect plans_of(ring, ["c", "b"]) == ["b costs 1: (b, 1, 4)", "c costs 2: (b, 1, 4) (c, 1, 4)"]
  expect plans_of(ring, ["a"]) == ["a is playable"]
  expect plans_of("a 5") == ["a costs 5: (a, 5, 0)"]
}

test "the demo's plans" {
  expect plans_in(demo_map, demo_file("de"))
    == ["dark costs 1: (ferry, 1, 10)", "dawn costs 2: (ferry, 1, 10) (dawn, 1, 1)"]
  expect plans_in(demo_map, demo_file("es")) == [
    "dark costs 5: (lighthouse, 4, 0) (dark, 1, 0)",
    "dawn costs 6: (lighthouse, 4, 0) (dawn, 2, 0)",
  ]
  expect plans_in(demo_map, demo_file("fr"))
    == ["dawn costs 1: (quay, 1, 27)", "dark costs 2: (quay, 1, 27) (dark, 1, 0)"]
  expect plans_in(demo_map, german_with_ferry_mended())
    == ["dawn costs 1: (dawn, 1, 1)", "dark is playable"]
}
