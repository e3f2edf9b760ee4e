// The ranking of unfinished scenes, beside the lines that are left to do in the selected one.
import extra/term_ui as ui
import extra/tui { Style }
import ./looks { muted }
import ./ranking { Gap }
import ./selection { Selection }
import ./widgets { list_with_details, unfinished_line }

const columns = [
  ui.TableColumn { title: "Scene" },
  ui.TableColumn { title: "To do", width: :fixed(5), align: :right },
  ui.TableColumn { title: "Opens up", width: :fixed(13), align: :right },
]

pub fn show(gaps: [Gap], edit selection: Selection, is_wide: Bool) {
  if gaps.is_empty() {
    ui.panel("Finish next", height: :fill, () => ui.text("Every line is finished."))
    return
  }

  list_with_details(is_wide, has_details => panels(gaps, edit selection, has_details))
}

fn panels(gaps: [Gap], edit selection: Selection, has_details: Bool) {
  was = selection.gap_among(gaps)
  var selected = was
  ui.panel("Finish next", width: :weighted(5), () => {
    selected = ui.table_list("scenes", columns, gaps.size, was, (row, column) => {
      gap_cell(gaps[row], column, is_selected: row == was)
    })
  })

  gap = gaps[selected]
  if has_details {
    ui.panel(gap.name, width: :weighted(6), () => ui.component(gap.name, () => details(gap)))
  }

  if selected != was { selection.choose_gap(gaps, selected) }
}

fn gap_cell(gap: Gap, column: Size, is_selected: Bool) {
  style = if gap.standing is :in_the_way { Style {} } else { muted }
  match column {
    0 => ui.label(gap.name, style: Style { ..style, reverse: is_selected })
    1 => ui.label("{gap.lines.size}", style: style, align: :right)
    else => ui.label(short_gain(gap), style: style, align: :right)
  }
}

fn short_gain(gap: Gap) -> Text {
  match gap.standing {
    :in_the_way => gap.opens_lines.with_noun("line", "lines")
    :behind => "nothing yet"
    :cut_off => "no way in"
  }
}

fn long_gain(gap: Gap) -> Text {
  lines = gap.opens_lines.with_noun("finished line", "finished lines")
  match gap.standing {
    :in_the_way if gap.opens_scenes == 0 => "Opens {lines}, and no other scene."
    :in_the_way => "Opens {lines}, and {gap.opens_scenes.with_noun("more scene", "more scenes")}."
    :behind => "It's behind another unfinished scene."
    :cut_off => "No way leads here from the start."
  }
}

fn details(gap: Gap) {
  ui.text(long_gain(gap), style: muted)
  ui.scroll_list("lines", gap.lines.size, at => unfinished_line(gap.lines[at]))
}
