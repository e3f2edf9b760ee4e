// The ranking of unfinished scenes, beside the lines that are left to do in the selected one.
import extra/term_ui as ui
import extra/tui { Style }
import ./ranking { Gap }
import ./survey { UnfinishedLine }
import ./wording

const muted = Style { dim: true }

const columns = [
  ui.TableColumn { title: "Scene" },
  ui.TableColumn { title: "To do", width: :fixed(5), align: :right },
  ui.TableColumn { title: "Opens up", width: :fixed(13), align: :right },
]

// The ranking needs a border, a header and one scene. The lines are left out unless it has those.
const min_panel_rows = 4

// `scene` names the selected scene. While it's none, the selection stays on the best one.
pub fn show(gaps: [Gap], edit scene: Text?, is_wide: Bool) {
  if gaps.is_empty() {
    ui.panel("Finish next", height: :fill, () => ui.text("Every line is finished."))
    return
  }

  lay_out(is_wide, has_details => panels(gaps, edit scene, has_details))
}

// Puts a list beside or above its details. `draw` is told whether there's room for those.
pub fn lay_out(is_wide: Bool, draw: fn(Bool)) {
  ui.with_size((_, rows) => {
    if is_wide {
      ui.row(height: :fill, () => draw(rows >= min_panel_rows))
    } else {
      draw(rows >= 2 * min_panel_rows)
    }
  })
}

fn panels(gaps: [Gap], edit scene: Text?, has_details: Bool) {
  was = gaps.find_where(gap => gap.name == scene) else 0
  var selected = was
  ui.panel("Finish next", width: :weighted(5), () => {
    selected = ui.table_list("scenes", columns, gaps.size, was, (row, column) => {
      gap_cell(gaps[row], column, is_selected: row == was)
    })
  })

  gap = gaps[selected]
  if has_details {
    ui.panel(gap.name, width: :weighted(6), () => ui.component(gap.name, () => details(gap)))
  }

  if selected != was {
    scene = if selected == 0 { none } else { gap.name }
  }
}

fn gap_cell(gap: Gap, column: Size, is_selected: Bool) {
  style = if gap.standing is :in_the_way { Style {} } else { muted }
  match column {
    0 => ui.label(gap.name, style: Style { ..style, reverse: is_selected })
    1 => ui.label("{gap.lines.size}", style: style, align: :right)
    else => ui.label(short_gain(gap), style: style, align: :right)
  }
}

fn short_gain(gap: Gap) -> Text {
  match gap.standing {
    :in_the_way => gap.opens_lines.with_noun("line", "lines")
    :behind => "nothing yet"
    :cut_off => "no way in"
  }
}

fn long_gain(gap: Gap) -> Text {
  lines = gap.opens_lines.with_noun("finished line", "finished lines")
  match gap.standing {
    :in_the_way if gap.opens_scenes == 0 => "Opens {lines}, and no other scene."
    :in_the_way => "Opens {lines}, and {gap.opens_scenes.with_noun("more scene", "more scenes")}."
    :behind => "It's behind another unfinished scene."
    :cut_off => "No way leads here from the start."
  }
}

fn details(gap: Gap) {
  ui.text(long_gain(gap), style: muted)
  ui.scroll_list("lines", gap.lines.size, at => unfinished_line(gap.lines[at]))
}

pub fn unfinished_line(line: UnfinishedLine) {
  is_damaged = line.flaw is :placeholders(_)
  ui.text(wording.line_heading(line), style: Style { color: if is_damaged { :red } else { :cyan } })

  ui.column(padding: (2, 0), () => {
    for text in wording.line_texts(line) { ui.text(text) }
  })
}
