import ./samples { ferry, translation_without }

fn ranked_without(ids: [Str]) -> List<(Text, Standing, Size, Size)> {
  story = ferry()
  gaps = rank(story, Survey.of(story, translation_without(ids)))
  gaps.map(gap => (gap.name, gap.standing, gap.opens_lines, gap.opens_scenes))
}

test "the scene that opens the most is first, and its own finished lines count" {
  expect ranked_without(["m1", "f1"])
    == [("ferry", :in_the_way, 6, 2), ("market", :in_the_way, 1, 1)]
}

test "a scene only opens what lies before the next unfinished one" {
  expect ranked_without(["f1", "i1"]) == [("ferry", :in_the_way, 1, 0), ("island", :behind, 0, 0)]
}

test "of the scenes that open nothing, those that a player would meet sooner come first" {
  expect ranked_without(["a1", "t1", "i1", "c1", "f1", "f2"]) == [
    ("ferry", :in_the_way, 0, 0),
    ("cave", :in_the_way, 0, 0),
    ("island", :behind, 0, 0),
    ("tower", :behind, 0, 0),
    ("attic", :cut_off, 0, 0),
  ]
}

test "between equals, the scene with less left to do comes first" {
  scenes = `"a": {"choices": [{"to": "b"}, {"to": "c"}]}, "b": {"lines": {"1": "x", "2": "x"}},`
  story = Story.parse(`{"start": "a", "scenes": {` + scenes + `"c": {"lines": {"3": "x"}}}}`)
  expect rank(story, Survey.of(story, translation_without([]))).map(gap => gap.name) == ["c", "b"]
}

test "a finished translation leaves nothing to rank" { expect ranked_without([]) == [] }
