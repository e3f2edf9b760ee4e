// These go through the view.
import ./keys { down, end, right, shift_tab, tab }
import ./model { Model, ModelEnding }
import ./screens { Screen, panel_rows }
import ./sketches { long_chain }

test "a map with no endings says so, and a finished translation still has its list" {
  var screen = Screen.of_sketch("a 0 → b, b 0 → a")
  expect screen.row_with("│de").starts_with("de 100% 100% 0/0 ")
  expect panel_rows(screen.after("e"), 0) == ["The map has no endings."]
  screen.save_map("a 0 → b, b 0")
  expect panel_rows(screen.after(), 0) == ["Ending To do Steps", "b playable"]
}

test "the plan beside an ending has its steps, each with its lines and what to mend" {
  var screen = Screen.new((80, 40))
  screen.save("es", ["t1", "t3"], [("f1", `Paga {tarifa}.`)])
  expect panel_rows(screen.after("e"), 1) == [
    "1. ferry: 1 line to do, opens 3",
    `f1: missing {fare}, extra {tarifa}`,
    `Pay {fare}.`,
    `→ Paga {tarifa}.`,
    "2. tower: 2 lines to do, opens 1",
    "t1: not translated",
    "Up.",
    "t3: not translated",
    "The end.",
  ]

  expect screen.after().contains(" Plan for tower ")
  expect panel_rows(screen.after("{tab}{down}"), 1) == ["It's playable, so there's nothing to do."]
  expect panel_rows(screen.after(down), 1) == ["No way leads here from the start."]
}

test "the arrows reach every step of a long plan, and each of its lines" {
  var screen = Screen.of_sketch(long_chain(), each((80, 24), (80, 12), (44, 24)))
  var seen = screen.after("e{tab}{tab}")
  for _ in 0..160 { seen += screen.after(down) }
  for step in 1..=30 {
    expect seen.contains("│{step}. s{step}: 2 lines to do, opens 3")
    for line in 1..=2 { expect seen.contains("│s{step}.{line}: not translated") }
  }

  expect seen.contains("│31. y: 1 line to do, opens 4") and seen.contains("│y.1: not translated")
}

test "a plan keeps its place through a save, and starts at the top for another ending or language" {
  var screen = Screen.of_sketch(long_chain())
  expect screen.after("e{tab}{tab}{end}").contains("│31. y: 1 line to do")
  screen.save_sketch("de", long_chain().replace("s30 2", "s30 3"))
  expect screen.after().contains("│s30.3: not translated")

  expect screen.after(right).contains("│1. s1: ") and screen.session.focused_name() == "steps"
  expect screen.after("{end}{shift_tab}{down}").contains("│1. s1: ")
  expect screen.after("{tab}{end}").contains("│31. z: 2 lines to do")
}

fn model_ending_row(ending: ModelEnding) -> Text {
  if ending.is_playable { return "{ending.name} playable" }
  cost = ending.cost else return "{ending.name} no way in"
  "{ending.name} {cost} {ending.steps.size}"
}

test "the list of endings, and each one's plan, are the model's" (drawn: Model) {
  var screen = Screen.of_model(drawn)
  screen.session.resize((120, 100))
  listed = drawn.list_of_endings()
  rows = listed.map(model_ending_row)
  expect panel_rows(screen.after("e"), 0)
    == if rows.is_empty() { ["The map has no endings."] } else { ["Ending To do Steps"] + rows }

  for at, ending in listed {
    var expected = List<Text>()
    for before, step in ending.steps {
      to_do = step.line_ids.size.with_noun("line", "lines")
      expected.push("{before + 1}. {step.name}: {to_do} to do, opens {step.opens_lines}")
      expected.extend(step.line_ids)
    }

    plan = panel_rows(screen.after(if at == 0 { tab } else { down }), 1)
    named = plan.filter(row => row.contains(":"))
    expect named.map(row => if row.contains("to do") { row } else { copy row.cut(':').0 })
      == expected
  }
}
