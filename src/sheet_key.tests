// These go through the view, which is given a stand-in for the code that saves sheets.
import ./json_file { Problem }
import ./keys { ctrl_l, down, enter, left, right, tab, up }
import ./model { Model }
import ./screens { Screen }
import ./sketches { four_endings, long_chain }

// Which sheet is written

test "w writes the selected plan from any panel, and names its sheet until the next key" {
  var screen = Screen.of_sketch(four_endings)
  before = screen.after("{tab}e{down}{right}" + tab.repeat(each(0..3)))
  expect screen.after("w").contains("Wrote fr-x.txt")
  expect screen.sheets.map(sheet => copy sheet.text().lines()[0])
    == ["fr: plan for x, 2 lines to do"]

  screen.save_sketch("fr", four_endings)
  expect screen.after(ctrl_l).contains("Wrote fr-x.txt")
  expect screen.after("z") == before
  expect not screen.after("w" + each(down, right, tab, "e", "g", enter)).contains("Wrote")
}

test "each w takes the plan that's selected at that moment, however quickly keys follow" {
  var screen = Screen.of_sketch(four_endings)
  _ = screen.after("{tab}ew{down}w{right}w{up}")
  expect screen.sheets.map(sheet => sheet.file_name()) == ["de-y.txt", "de-x.txt", "fr-x.txt"]
}

test "a sheet is marked as old if its language's file or the map can't be read" {
  var screen = Screen.new()
  screen.board.update_language("fr", :bad(Problem { message: "it's empty" }))
  _ = screen.after("ew{right}w{right}")
  screen.board.update_story(:bad(Problem { message: "it's empty" }))
  _ = screen.after("w")
  expect screen.sheets.map(sheet => (sheet.language[..], sheet.is_old))
    == [("es", false), ("fr", true), ("es", true)]
}

test "the sheet that w writes for each ending is the model's" (drawn: Model) {
  var screen = Screen.of_model(drawn)
  listed = drawn.list_of_endings()
  _ = screen.after("e{tab}" + "w{down}".repeat(listed.size))
  expect screen.sheets.map(sheet => sheet.text())
    == listed.filter(ending => not ending.steps.is_empty()).map(ending => drawn.sheet(ending))
}

// What the screen says and keeps

test "w says why there's no sheet, unless a plan with steps is selected" {
  var screen = Screen.of_sketch(four_endings)
  expect screen.after("w").contains("No sheet was written: press e first")
  expect screen.after("{tab}e{down}{down}w").contains("No sheet was written: w is playable")
  expect screen.after("{down}w").contains("No sheet was written: no way leads to v")

  screen.save_map(four_endings, List<Text>())
  expect screen.after("w").contains("No sheet was written: the map has no endings.")
  screen.board.update_language("it", :bad(Problem { message: "it's empty" }))
  expect screen.after("{left}w").contains("No sheet was written: it has no figures yet.")
  for name in ["de", "fr", "it"] { screen.board.forget_language(name) }
  expect screen.after("w").contains("No sheet was written: there are no translations yet.")
  expect screen.sheets.is_empty()
}

test "a sheet that wasn't written is never said to be" {
  var screen = Screen.new()
  screen.outcome = :failed(:full)
  expect screen.after("ew")
    .contains("The sheet couldn't be written: the disk is full (es-cave.txt)")
  screen.outcome = :in_the_way(:someones_work)
  expect screen.after("w").contains("No sheet was written: it might replace someone's work.")
  expect screen.after().contains("es-cave.txt") and not screen.after().contains("Wrote")
  screen.outcome = :in_the_way(:another_plan)
  expect screen.after("w").contains("No sheet was written: it would replace another plan's sheet.")
  expect screen.after().contains("es-cave.txt") and not screen.after().contains("Wrote")
}

test "w leaves a long plan where it was scrolled to" {
  var screen = Screen.of_sketch(long_chain())
  before = screen.after("e{tab}{tab}" + down.repeat(each(20, 200)))
  _ = screen.after("w")
  expect screen.after("z") == before and screen.session.focused_name() == "steps"
}
