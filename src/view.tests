import ./json_file { Problem }
import ./keys { down, end, right, shift_tab, tab }
import ./maps { one_line_file, one_line_map }
import ./marks { Obstacle }
import ./markup { PlaceholderStyle }
import ./model { Model, ModelEnding, ModelGap }
import ./screens { Clutter, Screen, panel_rows }
import ./sketches { long_chain }

test "no screen is so small that it shows old figures without their mark" {
  var screen = Screen.new()
  screen.board.update_language("fr", :bad(Problem { message: "it's empty" }))
  rows = each(6, 12, 24)
  for columns in 1..=min_wide_columns {
    screen.session.resize((columns, rows))
    row = screen.row_with("91%")
    if not row.is_empty() { expect (columns, row.contains("OLD")) == (columns, true) }
  }
}

test "the best scene is selected, with what's wrong with its lines" {
  var screen = Screen.new()
  expect screen.row_with("│ferry").starts_with("ferry 1 6 lines")
  expect screen.row_with("│market").starts_with("market 1 1 line")
  expect screen.after().contains("Opens 6 finished lines, and 2 more scenes.")
  expect screen.after().contains(`f1: missing {fare}, extra {tarifa}`)
  expect screen.after().contains(`Pay {fare}.`) and screen.after().contains(`→ Paga {tarifa}.`)
}

test "a stray brace is pointed out" {
  var screen = Screen.new()
  screen.save("es", [], [("f1", `Paga {fare} {coins`)])
  expect screen.after().contains(`f1: stray {`)
  expect screen.after().contains("1 line has wrong placeholders.")
}

// Returns what the scene's panel says to mend in a story of one line.
fn advice(original: Str, translated: Str, style: PlaceholderStyle? = none) -> Text {
  file = one_line_file(translated)
  var screen = Screen.of_files(one_line_map(original, style), [("pl", file)], (400, 24))
  expect screen.after().contains("1 line has wrong placeholders.")
  panel_rows(screen.after(), 1)[1].trim_prefix("a: ")
}

test "the panel names each branch that's at fault, and what's wrong in it" {
  original = `{n, plural, one {{who} has one} other {{who} has #}}`
  expect advice(original, `{n, plural, one {{who} ma jedną} few {ma #} other {{who} ma #}}`)
    == `in branch few of {n, plural, …}: missing {who}`
  expect advice(original, `%s {n, plural, one {} other {{who} ma}}`, :percent)
    == `extra %s; in branch one of {n, plural, …}: no words, missing {who}; `
      + `in branch other of {n, plural, …}: missing #`
  expect advice(`{g, select, male {He} other {They}}`, `{g, select, homme {Il} other {Iel}}`)
    == `in {g, select, …}: missing male {…}, extra homme {…}`
  expect advice(
    `{g, select, other {{n, plural, other {%s %d}}}}`,
    `{g, select, other {{n, plural, one {%d %s} other {%s %d}}}}`,
    :percent,
  )
    == `in branch one of {n, plural, …} in branch other of {g, select, …}: `
      + "missing %1$s %2$d, extra %1$d %2$s"
}

test "the panel names what README.md's limits refuse" {
  expect advice("100%complete", "terminé", :percent) == "missing %c"
  expect advice(
    `{n, plural, one {a coin} other {{n} coins}}`,
    `{n, plural, one {{n} pièce} other {{n} pièces}}`,
  ) == `in branch one of {n, plural, …}: extra {n}`
}

test "the panel says which label keeps a plural from being one" {
  (translated, reason) = each(
    (`{n, plural, un {# pièce} other {# pièces}}`, "un isn't one of a plural's labels"),
    (`{n, plural, one {a} one {b} other {#}}`, "it has two branches labeled one"),
    (`{n, plural, one {# pièce}}`, "it needs a branch labeled other"),
  )

  expect advice(`{n, plural, one {a coin} other {# coins}}`, translated)
    == `missing {n, plural, …}, ` + "extra {translated} ({reason})"
}

test "control characters in a file never reach the terminal" {
  var screen = Screen.new()
  screen.save("\x1b[2J", [], [("f1", "\x1b[31m\x07"), ("\x1b]0;x", "x")])
  expect screen.after().contains("f1: missing") and not screen.after().contains("\x1b")
}

type Step = input(u8) | save(is_spanish: Bool, without: [Bool; 3]) | resize(u8, u8) | forget(Bool)

test "no mix of keys, clicks, saves and sizes breaks the screen" (steps: List<Step>) {
  var screen = Screen.new()
  _ = screen.after()
  for step in steps.first_items(20) {
    match step {
      :input(choice) => {
        events = screen.session.active_events()
        screen.session.send_event(events[choice % events.size])
      }
      :save(is_spanish, without) => {
        ids = List.filled_by(3, at => if without[at] { ["q1", "f1", "a1"][at] } else { "" })
        screen.save(if is_spanish { "es" } else { "fr" }, ids)
      }
      :resize(columns, rows) => screen.session.resize((Int(columns), Int(rows) % 50))
      :forget(is_spanish) => screen.board.forget_language(if is_spanish { "es" } else { "fr" })
    }

    _ = screen.after()
  }
}

test "g hides the charts and brings them back, and a low screen has none" {
  var screen = Screen.new(), low = Screen.new((80, 16))
  screen.save("es", [])
  expect screen.row_with("playable lines") == "opening 3 choices in playable lines: 2 → 11"
  expect not screen.after("g").contains("Save by save")
  expect screen.after("g").contains("Save by save")
  expect not low.after().contains("Save by save") and low.after().contains("Finish next")
}

test "only the selected names are reversed, and never a bar" {
  var screen = Screen.new()
  expect screen.selected_after(down) == "fr quay"
}

test "a narrow screen still has the scenes' names, and their lines below" {
  var screen = Screen.new((44, 24))
  expect screen.row_with("│ferry") == "ferry 1 6 lines"
  expect screen.row_with("│f1") == `f1: missing {fare}, extra {tarifa}`
}

test "a long misspelled id doesn't take the room of the ranking or the charts" {
  var screen = Screen.new()
  screen.save("es", ["f1"], [("The original's words, used as an id. ".repeat(30), "x")])
  expect screen.row_with("│ferry").starts_with("ferry 1 6 lines")
  expect screen.after().contains("Save by save")
}

test "the last good ranking stays while both the map and the translation are half saved" {
  var screen = Screen.new()
  screen.save("es", [], [("f1", "Paga."), ("f2", "Sit."), ("ferry.3", "Ya.")])
  screen.save("it", [])
  problem = Problem {
    message: "line 12: must be JSON, but has a syntax error at line 12, column 3",
  }

  screen.board.update_story(:bad(problem))
  screen.board.update_language("es", :bad(problem))
  expect screen.row_with("│ferry").starts_with("ferry 1 6 lines")
}

test "a small pane has the ranking before it has a scene's lines" {
  var screen = Screen.new((60, 16))
  expect screen.row_with("│ferry") == "ferry 1 6 lines"
}

test "whatever else there is to say, the best scene shows at 80 by 24, and is the last panel to go" (
  clutter: Clutter,
) {
  var screen = Screen.new()
  screen.clutter(clutter)
  is_old = clutter.map_problem is not none or clutter.file_problem is not none
  for columns in [30, 69, 70, 80, 130] {
    for rows in 1..=30 {
      screen.session.resize((columns, rows))
      shown = screen.after()
      has_others = shown.contains("Save by save") or shown.contains(" ferry ─")
      if has_others or (columns >= 80 and rows >= 24) {
        expect (columns, rows, shown.contains("│ferry ")) == (columns, rows, true)
      }

      if ["%", "es: ", "│ferry "].any(figure => shown.contains(figure)) {
        expect (columns, rows, shown.contains("OLD")) == (columns, rows, is_old)
      }
    }
  }
}

// Returns what the ranking says that the scene opens, and what its own panel says.
fn model_gain(gap: ModelGap) -> (Text, Text) {
  if gap.distance is none { return ("no way in", "No way leads here from the start.") }
  if not gap.is_in_the_way {
    return ("nothing yet", "It's behind another unfinished scene.")
  }

  lines = gap.opens_lines.with_noun("line", "lines")
  scenes = match gap.opens_scenes {
    0 => "no other scene"
    else => gap.opens_scenes.with_noun("more scene", "more scenes")
  }

  (lines, "Opens {lines.replace(" ", " finished ")}, and {scenes}.")
}

test "the ranking's rows, and each scene's panel, are the model's" (drawn: Model) {
  var screen = Screen.of_model(drawn)
  ranked = drawn.ranking()
  rows = ranked.map(gap => "{gap.name} {gap.line_ids.size} {model_gain(gap).0}")
  expect panel_rows(screen.after(), 0)
    == if rows.is_empty() { ["Every line is finished."] } else { ["Scene To do Opens up"] + rows }

  for at, gap in ranked {
    details = panel_rows(screen.after(if at == 0 { tab } else { down }), 1)
    expect details[0] == model_gain(gap).1
    expect details.filter(row => row.contains(":")).map(row => copy row.cut(':').0) == gap.line_ids
  }
}

test "e swaps the ranking for the endings and back, from any panel" {
  var screen = Screen.new()
  ranking = screen.after(tab.repeat(each(0..3)))
  expect ranking.contains("Finish next") and ranking.contains("e endings   g graphs   q quit")

  endings = screen.after("e")
  expect panel_rows(endings, 0)
    == ["Ending To do Steps", "cave 1 1", "tower 1 1", "attic no way in"]
  expect not endings.contains("Finish next") and endings.contains("e ranking")
  expect screen.after("e") == ranking
}

test "the key line fits a screen that's too narrow for charts" {
  var screen = Screen.new((60, 24))
  expect screen.after().contains("e endings   q quit")
}

test "after e, the arrows move in the new list, unless they were moving among the languages" {
  var screen = Screen.new()
  tabs = each(0..3)
  _ = screen.after(tab.repeat(tabs))
  expect screen.selected_after("e{down}") == if tabs == 0 { "fr cave" } else { "es tower" }
  expect screen.selected_after("e{down}") == if tabs == 0 { "fr quay" } else { "es market" }
}

test "a map with no endings says so, and a finished translation still has its list" {
  var screen = Screen.of_sketch("a 0 → b, b 0 → a")
  expect screen.row_with("│de").starts_with("de 100% 100% 0/0 ")
  expect panel_rows(screen.after("e"), 0) == ["The map has no endings."]
  screen.save_map("a 0 → b, b 0")
  expect panel_rows(screen.after(), 0) == ["Ending To do Steps", "b playable"]
}

test "the plan beside an ending has its steps, each with its lines and what to mend" {
  var screen = Screen.new((80, 40))
  screen.save("es", ["t1", "t3"], [("f1", `Paga {tarifa}.`)])
  expect panel_rows(screen.after("e"), 1) == [
    "1. ferry: 1 line to do, opens 3",
    `f1: missing {fare}, extra {tarifa}`,
    `Pay {fare}.`,
    `→ Paga {tarifa}.`,
    "2. tower: 2 lines to do, opens 1",
    "t1: not translated",
    "Up.",
    "t3: not translated",
    "The end.",
  ]

  expect screen.after().contains(" Plan for tower ")
  expect panel_rows(screen.after("{tab}{down}"), 1) == ["It's playable, so there's nothing to do."]
  expect panel_rows(screen.after(down), 1) == ["No way leads here from the start."]
}

test "the arrows reach every step of a long plan, and each of its lines" {
  var screen = Screen.of_sketch(long_chain(), each((80, 24), (80, 12), (44, 24)))
  var seen = screen.after("e{tab}{tab}")
  for _ in 0..160 { seen += screen.after(down) }
  for step in 1..=30 {
    expect seen.contains("│{step}. s{step}: 2 lines to do, opens 3")
    for line in 1..=2 { expect seen.contains("│s{step}.{line}: not translated") }
  }

  expect seen.contains("│31. y: 1 line to do, opens 4") and seen.contains("│y.1: not translated")
}

test "a plan keeps its place through a save, and starts at the top for another ending or language" {
  var screen = Screen.of_sketch(long_chain())
  expect screen.after("e{tab}{tab}{end}").contains("│31. y: 1 line to do")
  screen.save_sketch("de", long_chain().replace("s30 2", "s30 3"))
  expect screen.after().contains("│s30.3: not translated")

  expect screen.after(right).contains("│1. s1: ") and screen.session.focused_name() == "steps"
  expect screen.after("{end}{shift_tab}{down}").contains("│1. s1: ")
  expect screen.after("{tab}{end}").contains("│31. z: 2 lines to do")
}

test "whatever else there is to say, the top ending shows at 80 by 24, with its first step" (
  clutter: Clutter,
) {
  var screen = Screen.new()
  screen.save("es", ["f1"])
  screen.clutter(clutter)
  shown = screen.after("e")
  expect shown.contains("│tower ") and shown.contains("│1. ferry: 1 line to do, opens 6")
  expect shown.contains("OLD")
    == (clutter.map_problem is not none or clutter.file_problem is not none)
}

fn model_ending_row(ending: ModelEnding) -> Text {
  if ending.is_playable { return "{ending.name} playable" }
  cost = ending.cost else return "{ending.name} no way in"
  "{ending.name} {cost} {ending.steps.size}"
}

test "the list of endings, and each one's plan, are the model's" (drawn: Model) {
  var screen = Screen.of_model(drawn)
  screen.session.resize((120, 100))
  listed = drawn.list_of_endings()
  rows = listed.map(model_ending_row)
  expect panel_rows(screen.after("e"), 0)
    == if rows.is_empty() { ["The map has no endings."] } else { ["Ending To do Steps"] + rows }

  for at, ending in listed {
    var expected = List<Text>()
    for before, step in ending.steps {
      to_do = step.line_ids.size.with_noun("line", "lines")
      expected.push("{before + 1}. {step.name}: {to_do} to do, opens {step.opens_lines}")
      expected.extend(step.line_ids)
    }

    plan = panel_rows(screen.after(if at == 0 { tab } else { down }), 1)
    named = plan.filter(row => row.contains(":"))
    expect named.map(row => if row.contains("to do") { row } else { copy row.cut(':').0 })
      == expected
  }
}

test "the key line has w while the endings are shown, unless it would push another key off" {
  var screen = Screen.new()
  expect not screen.after().contains("w sheet")
  expect screen.after("e").lines().last()
    == "↑↓ move   ←→ language   Tab next panel   e ranking   w sheet   g graphs   q quit"
  screen.session.resize((each(60, 70, 79), 24))
  expect screen.after().contains("q quit")
}

test "whatever else there is to say, w's message shows at 80 by 24, with the selection and keys" (
  clutter: Clutter,
) {
  var screen = Screen.new()
  screen.save("es", ["f1"])
  screen.clutter(clutter)
  screen.outcome = :in_the_way(each(Obstacle.all))
  for (keys, selected) in [("w", "│ferry "), ("ew", "│tower ")] {
    shown = screen.after(keys)
    expect shown.contains("No sheet was") and shown.contains(selected) and shown.contains("q quit")
  }
}
