import ./samples { ferry, ferry_map, translation_without }

fn cut_short() -> Problem { Problem { message: "it ends too soon" } }

fn Board.save(edit self, name: Str, without: [Str]) {
  @update_language(name, :good(Frozen.of(translation_without(without))))
}

// Returns the playable lines, and whether that figure is old.
fn Board.shown(self, name: Str) -> (Size?, Bool) {
  language = @languages.get(name) else panic("there's no such language")
  (language.figures?.lines.playable, @is_old(language))
}

fn two_languages() -> Board {
  var board = Board.new()
  board.update_story(:good(Frozen.of(ferry())))
  board.save("es", ["f1"])
  board.save("fr", ["q1"])
  board
}

test "a half-saved translation keeps its figures, marked as old, until it's whole again" {
  var board = two_languages()
  board.update_language("es", :bad(cut_short()))
  expect board.shown("es") == (4, true) and board.shown("fr") == (0, false)

  board.save("es", [])
  expect board.shown("es") == (11, false)
}

test "a half-saved map makes every language old, and translations are measured by the last one" {
  var board = two_languages()
  board.update_story(:bad(cut_short()))
  board.save("fr", [])
  expect board.shown("es") == (4, true) and board.shown("fr") == (11, true)
}

test "a new map is applied to the last good copy of a half-saved translation, which stays old" {
  var board = two_languages()
  board.update_language("es", :bad(cut_short()))
  shortcut = ferry_map.replace(`{"to": "cave"}`, `{"to": "tower"}`)
  board.update_story(:good(Frozen.of(Story.parse(shortcut))))
  expect board.shown("es") == (6, true) and board.shown("fr") == (0, false)
}

test "there are no figures until both files have been read" {
  var board = Board.new()
  board.save("es", [])
  board.update_language("fr", :bad(cut_short()))
  expect board.shown("es").0 is none

  board.update_story(:good(Frozen.of(ferry())))
  expect board.shown("es") == (11, false) and board.shown("fr").0 is none
}

test "the history has a point for each save that changed the count" {
  var board = two_languages()
  board.save("es", ["f1"])
  board.update_language("es", :bad(cut_short()))
  board.save("es", [])
  board.save("es", ["q1"])
  expect board.languages.get("es")?.history.map(tally => tally.playable) == [4, 11, 0]
}
