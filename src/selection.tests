// These go through the view, as keys and saves move the selection.
import ./keys { down, left, right, tab, up }
import ./screens { Screen, panel_rows }
import ./sketches { four_endings }

// The language

test "the selection stays with its language when another appears above it" {
  var screen = Screen.new()
  _ = screen.after(down)
  screen.save("de", [])
  expect screen.after().contains("fr: 0 of 7")
}

test "Left and Right change the language from any panel, and go back to its best scene" {
  var screen = Screen.new()
  screen.save("fr", ["q2", "m1"])
  expect screen.after("{tab}{down}{right}").contains("q2: not translated")
  expect screen.after("{tab}{left}").contains("f1: missing")
}

// The scene

test "Tab and the arrows choose a scene, which stays chosen until it's finished" {
  var screen = Screen.new()
  expect screen.after("{tab}{down}").contains("m1: not translated")
  screen.save("es", ["m1", "f1", "q1"])
  expect screen.after().contains("m1: not translated")
  expect screen.row_with("│market").starts_with("market 1 nothing yet")
  screen.save("es", ["f1", "q1"])
  expect screen.after().contains("q1: not translated")
  screen.save("es", [])
  expect screen.after().contains("Every line is finished.")
}

test "a chosen scene stays chosen after it has been the best for a while" {
  var screen = Screen.new()
  expect screen.after("{tab}{down}").contains("m1: not translated")
  screen.save("es", ["m1"])
  expect screen.after().contains("m1: not translated")
  screen.save("es", ["m1", "f1"])
  expect screen.after().contains("m1: not translated")
}

test "a scene that's finished while the ranking is hidden is no longer the chosen one" {
  var screen = Screen.new()
  expect screen.selected_after("{tab}{down}") == "es market"
  _ = screen.after("e")
  screen.save("es", ["f1"])
  _ = screen.after()
  screen.save("es", ["f1", "m1"])
  expect screen.selected_after("e") == "es ferry"
}

// What the screen has room for, or has been told to show, when a save is made.
type Sight = ranking | endings | one_row

test "a chosen scene lasts through just those saves that leave it unfinished, whatever is in sight" {
  ranked = [("ferry", "f1"), ("market", "m1"), ("tower", "t1"), ("attic", "a1")]
  ids = ranked.map(scene => scene.1)
  (chosen, sight) = (each(1..4), each(Sight.all))
  left_to_do = ids.filter(_ => each(false, true))

  var screen = Screen.new()
  screen.save("es", ids)
  expect screen.selected_after(tab + down.repeat(chosen)) == "es {ranked[chosen].0}"

  swap = if sight == :endings { "e" } else { "" }
  if sight == :one_row { screen.session.resize((80, 1)) }
  _ = screen.after(swap)
  screen.save("es", left_to_do)
  _ = screen.after()

  screen.save("es", ids)
  screen.session.resize((80, 24))
  selected = if left_to_do.has(ids[chosen]) { chosen } else { 0 }
  expect screen.selected_after(swap) == "es {ranked[selected].0}"
}

type Move = up | down | save(without: [Bool; 4])

test "the selected scene is the one that was moved to until it's finished, and else the best" (
  moves: [Move; 30],
) {
  var screen = Screen.new(), chosen: Text? = none
  screen.save("es", ["m1", "f1", "a1"])
  _ = screen.after(tab)
  for move in moves {
    if move is :save(without) {
      ids = List.filled_by(4, at => if without[at] { ["q1", "m1", "f1", "t1"][at] } else { "" })
      screen.save("es", ids + ["a1"])
    }

    ranked =
      screen.board.languages["es"].figures?.gaps.map(gap => gap.name) else panic("no figures")
    if not ranked.any(name => name == chosen) { chosen = none }
    was = ranked.find_where(name => name == chosen) else 0
    (key, at) = match move {
      :up => (up, max(was - 1, 0))
      :down => (down, min(was + 1, ranked.size - 1))
      :save(_) => ("", was)
    }

    if at != was {
      chosen = if at == 0 { none } else { ranked[at] }
    }

    expect screen.selected_after(key) == "es {ranked[at]}"
  }
}

// The ending

test "the chosen ending stays selected through a save, a change of language and e" {
  var screen = Screen.of_sketch(four_endings)
  expect screen.row_with("│de").contains(" 1/4 ")
  expect panel_rows(screen.after("e"), 0)[1..] == ["y 1 1", "x 2 1", "w playable", "v no way in"]
  expect screen.selected_after("{tab}{down}") == "de x"

  screen.save_sketch("de", four_endings.replace("x 2", "x 0"))
  expect screen.row_with("│de").contains(" 2/4 ")
  expect panel_rows(screen.after(), 0)[1..] == ["y 1 1", "w playable", "x playable", "v no way in"]
  expect screen.selected_after() == "de x"
  expect screen.selected_after(right) == "fr x"
  expect screen.selected_after("ee") == "fr x"
}

type ToDo = Int where 0 <= it <= 2

type EndingMove =
  | up
  | down
  | swap
  | language
  | save(to_do: [ToDo; 3])
  | name(has_x: Bool, has_y: Bool)

test "the selected ending is the one that was moved to while it's an ending, and else the top" (
  moves: [EndingMove; 30],
) {
  var screen = Screen.of_sketch(four_endings), chosen: Text? = none
  var language = "de", is_shown = true
  _ = screen.after("{tab}e")
  for move in moves {
    match move {
      :swap => is_shown = not is_shown
      :language => language = if language == "de" { "fr" } else { "de" }
      // v is never finished, since an empty ranking would hand the focus to the languages.
      :save([w, x, y]) => screen.save_sketch(language, "a 0, v 1, w {w}, x {x}, y {y}")
      :name(has_x, has_y) => {
        names: List<Text> = ["v", "w", "x", "y"]
        kept = names.filter(name => (has_x or name != "x") and (has_y or name != "y"))
        screen.save_map(four_endings, kept)
      }
      :up | :down => {}
    }

    figures = screen.board.languages[language].figures else panic("no figures")
    listed = figures.endings.map(ending => ending.name)
    if not listed.any(name => name == chosen) { chosen = none }
    was = listed.find_where(name => name == chosen) else 0
    (key, at) = match move {
      :up => (up, max(was - 1, 0))
      :down => (down, min(was + 1, listed.size - 1))
      :swap => ("e", was)
      :language => (right, was)
      :save(_) | :name(_, _) => ("", was)
    }

    shown = screen.selected_after(key)
    if is_shown and at != was { chosen = listed[at] }
    if is_shown { expect shown == "{language} {listed[at]}" }
  }
}
