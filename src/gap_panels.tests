// These go through the view.
import ./keys { down, tab }
import ./maps { one_line_file, one_line_map }
import ./markup { PlaceholderStyle }
import ./model { Model, ModelGap }
import ./screens { Screen, panel_rows }

// The ranking

test "the best scene is selected, with what's wrong with its lines" {
  var screen = Screen.new()
  expect screen.row_with("│ferry").starts_with("ferry 1 6 lines")
  expect screen.row_with("│market").starts_with("market 1 1 line")
  expect screen.after().contains("Opens 6 finished lines, and 2 more scenes.")
  expect screen.after().contains(`f1: missing {fare}, extra {tarifa}`)
  expect screen.after().contains(`Pay {fare}.`) and screen.after().contains(`→ Paga {tarifa}.`)
}

// Returns what the ranking says that the scene opens, and what its own panel says.
fn model_gain(gap: ModelGap) -> (Text, Text) {
  if gap.distance is none { return ("no way in", "No way leads here from the start.") }
  if not gap.is_in_the_way {
    return ("nothing yet", "It's behind another unfinished scene.")
  }

  lines = gap.opens_lines.with_noun("line", "lines")
  scenes = match gap.opens_scenes {
    0 => "no other scene"
    else => gap.opens_scenes.with_noun("more scene", "more scenes")
  }

  (lines, "Opens {lines.replace(" ", " finished ")}, and {scenes}.")
}

test "the ranking's rows, and each scene's panel, are the model's" (drawn: Model) {
  var screen = Screen.of_model(drawn)
  ranked = drawn.ranking()
  rows = ranked.map(gap => "{gap.name} {gap.line_ids.size} {model_gain(gap).0}")
  expect panel_rows(screen.after(), 0)
    == if rows.is_empty() { ["Every line is finished."] } else { ["Scene To do Opens up"] + rows }

  for at, gap in ranked {
    details = panel_rows(screen.after(if at == 0 { tab } else { down }), 1)
    expect details[0] == model_gain(gap).1
    expect details.filter(row => row.contains(":")).map(row => copy row.cut(':').0) == gap.line_ids
  }
}

// What to mend in a line

// Returns what the scene's panel says to mend in a story of one line.
fn advice(original: Str, translated: Str, style: PlaceholderStyle? = none) -> Text {
  file = one_line_file(translated)
  var screen = Screen.of_files(one_line_map(original, style), [("pl", file)], (400, 24))
  expect screen.after().contains("1 line has wrong placeholders.")
  panel_rows(screen.after(), 1)[1].trim_prefix("a: ")
}

test "a stray brace is pointed out" {
  var screen = Screen.new()
  screen.save("es", [], [("f1", `Paga {fare} {coins`)])
  expect screen.after().contains(`f1: stray {`)
  expect screen.after().contains("1 line has wrong placeholders.")
}

test "the panel names each branch that's at fault, and what's wrong in it" {
  original = `{n, plural, one {{who} has one} other {{who} has #}}`
  expect advice(original, `{n, plural, one {{who} ma jedną} few {ma #} other {{who} ma #}}`)
    == `in branch few of {n, plural, …}: missing {who}`
  expect advice(original, `%s {n, plural, one {} other {{who} ma}}`, :percent)
    == `extra %s; in branch one of {n, plural, …}: no words, missing {who}; `
      + `in branch other of {n, plural, …}: missing #`
  expect advice(`{g, select, male {He} other {They}}`, `{g, select, homme {Il} other {Iel}}`)
    == `in {g, select, …}: missing male {…}, extra homme {…}`
  expect advice(
    `{g, select, other {{n, plural, other {%s %d}}}}`,
    `{g, select, other {{n, plural, one {%d %s} other {%s %d}}}}`,
    :percent,
  )
    == `in branch one of {n, plural, …} in branch other of {g, select, …}: `
      + "missing %1$s %2$d, extra %1$d %2$s"
}

test "the panel says which label keeps a plural from being one" {
  (translated, reason) = each(
    (`{n, plural, un {# pièce} other {# pièces}}`, "un isn't one of a plural's labels"),
    (`{n, plural, one {a} one {b} other {#}}`, "it has two branches labeled one"),
    (`{n, plural, one {# pièce}}`, "it needs a branch labeled other"),
  )

  expect advice(`{n, plural, one {a coin} other {# coins}}`, translated)
    == `missing {n, plural, …}, ` + "extra {translated} ({reason})"
}

test "the panel names what README.md's limits refuse" {
  expect advice("100%complete", "terminé", :percent) == "missing %c"
  expect advice(
    `{n, plural, one {a coin} other {{n} coins}}`,
    `{n, plural, one {{n} pièce} other {{n} pièces}}`,
  ) == `in branch one of {n, plural, …}: extra {n}`
}
