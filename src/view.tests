import ./json_file { Problem }
import ./keys { down, tab }
import ./marks { Obstacle }
import ./screens { Clutter, Screen, panel_rows }

// Keys

test "e swaps the ranking for the endings and back, from any panel" {
  var screen = Screen.new()
  ranking = screen.after(tab.repeat(each(0..3)))
  expect ranking.contains("Finish next") and ranking.contains("e endings   g graphs   q quit")

  endings = screen.after("e")
  expect panel_rows(endings, 0)
    == ["Ending To do Steps", "cave 1 1", "tower 1 1", "attic no way in"]
  expect not endings.contains("Finish next") and endings.contains("e ranking")
  expect screen.after("e") == ranking
}

test "after e, the arrows move in the new list, unless they were moving among the languages" {
  var screen = Screen.new()
  tabs = each(0..3)
  _ = screen.after(tab.repeat(tabs))
  expect screen.selected_after("e{down}") == if tabs == 0 { "fr cave" } else { "es tower" }
  expect screen.selected_after("e{down}") == if tabs == 0 { "fr quay" } else { "es market" }
}

test "g hides the charts and brings them back, and a low screen has none" {
  var screen = Screen.new(), low = Screen.new((80, 16))
  screen.save("es", [])
  expect screen.row_with("playable lines") == "opening 3 choices in playable lines: 2 → 11"
  expect not screen.after("g").contains("Save by save")
  expect screen.after("g").contains("Save by save")
  expect not low.after().contains("Save by save") and low.after().contains("Finish next")
}

test "the key line fits a screen that's too narrow for charts" {
  var screen = Screen.new((60, 24))
  expect screen.after().contains("e endings   q quit")
}

test "the key line has w while the endings are shown, unless it would push another key off" {
  var screen = Screen.new()
  expect not screen.after().contains("w sheet")
  expect screen.after("e").lines().last()
    == "↑↓ move   ←→ language   Tab next panel   e ranking   w sheet   g graphs   q quit"
  screen.session.resize((each(60, 70, 79), 24))
  expect screen.after().contains("q quit")
}

// What stays in sight when room is short

test "a narrow screen still has the scenes' names, and their lines below" {
  var screen = Screen.new((44, 24))
  expect screen.row_with("│ferry") == "ferry 1 6 lines"
  expect screen.row_with("│f1") == `f1: missing {fare}, extra {tarifa}`
}

test "a small pane has the ranking before it has a scene's lines" {
  var screen = Screen.new((60, 16))
  expect screen.row_with("│ferry") == "ferry 1 6 lines"
}

test "a long misspelled id doesn't take the room of the ranking or the charts" {
  var screen = Screen.new()
  screen.save("es", ["f1"], [("The original's words, used as an id. ".repeat(30), "x")])
  expect screen.row_with("│ferry").starts_with("ferry 1 6 lines")
  expect screen.after().contains("Save by save")
}

test "the last good ranking stays while both the map and the translation are half saved" {
  var screen = Screen.new()
  screen.save("es", [], [("f1", "Paga."), ("f2", "Sit."), ("ferry.3", "Ya.")])
  screen.save("it", [])
  problem = Problem {
    message: "line 12: must be JSON, but has a syntax error at line 12, column 3",
  }

  screen.board.update_story(:bad(problem))
  screen.board.update_language("es", :bad(problem))
  expect screen.row_with("│ferry").starts_with("ferry 1 6 lines")
}

test "no screen is so small that it shows old figures without their mark" {
  var screen = Screen.new()
  screen.board.update_language("fr", :bad(Problem { message: "it's empty" }))
  rows = each(6, 12, 24)
  for columns in 1..=min_wide_columns {
    screen.session.resize((columns, rows))
    row = screen.row_with("91%")
    if not row.is_empty() { expect (columns, row.contains("OLD")) == (columns, true) }
  }
}

test "whatever else there is to say, the best scene shows at 80 by 24, and is the last panel to go" (
  clutter: Clutter,
) {
  var screen = Screen.new()
  screen.clutter(clutter)
  is_old = clutter.map_problem is not none or clutter.file_problem is not none
  for columns in [30, 69, 70, 80, 130] {
    for rows in 1..=30 {
      screen.session.resize((columns, rows))
      shown = screen.after()
      has_others = shown.contains("Save by save") or shown.contains(" ferry ─")
      if has_others or (columns >= 80 and rows >= 24) {
        expect (columns, rows, shown.contains("│ferry ")) == (columns, rows, true)
      }

      if ["%", "es: ", "│ferry "].any(figure => shown.contains(figure)) {
        expect (columns, rows, shown.contains("OLD")) == (columns, rows, is_old)
      }
    }
  }
}

test "whatever else there is to say, the top ending shows at 80 by 24, with its first step" (
  clutter: Clutter,
) {
  var screen = Screen.new()
  screen.save("es", ["f1"])
  screen.clutter(clutter)
  shown = screen.after("e")
  expect shown.contains("│tower ") and shown.contains("│1. ferry: 1 line to do, opens 6")
  expect shown.contains("OLD")
    == (clutter.map_problem is not none or clutter.file_problem is not none)
}

test "whatever else there is to say, w's message shows at 80 by 24, with the selection and keys" (
  clutter: Clutter,
) {
  var screen = Screen.new()
  screen.save("es", ["f1"])
  screen.clutter(clutter)
  screen.outcome = :in_the_way(each(Obstacle.all))
  for (keys, selected) in [("w", "│ferry "), ("ew", "│tower ")] {
    shown = screen.after(keys)
    expect shown.contains("No sheet was") and shown.contains(selected) and shown.contains("q quit")
  }
}

// The screen as a whole

test "only the selected names are reversed, and never a bar" {
  var screen = Screen.new()
  expect screen.selected_after(down) == "fr quay"
}

test "control characters in a file never reach the terminal" {
  var screen = Screen.new()
  screen.save("\x1b[2J", [], [("f1", "\x1b[31m\x07"), ("\x1b]0;x", "x")])
  expect screen.after().contains("f1: missing") and not screen.after().contains("\x1b")
}

type Step = input(u8) | save(is_spanish: Bool, without: [Bool; 3]) | resize(u8, u8) | forget(Bool)

test "no mix of keys, clicks, saves and sizes breaks the screen" (steps: List<Step>) {
  var screen = Screen.new()
  _ = screen.after()
  for step in steps.first_items(20) {
    match step {
      :input(choice) => {
        events = screen.session.active_events()
        screen.session.send_event(events[choice % events.size])
      }
      :save(is_spanish, without) => {
        ids = List.filled_by(3, at => if without[at] { ["q1", "f1", "a1"][at] } else { "" })
        screen.save(if is_spanish { "es" } else { "fr" }, ids)
      }
      :resize(columns, rows) => screen.session.resize((Int(columns), Int(rows) % 50))
      :forget(is_spanish) => screen.board.forget_language(if is_spanish { "es" } else { "fr" })
    }

    _ = screen.after()
  }
}
