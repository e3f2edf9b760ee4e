// The list of endings, beside the plan for the selected one.
import extra/term_ui as ui
import extra/tui { Style }
import ./endings { Ending }
import ./figures { Figures }

const muted = Style { dim: true }

const columns = [
  ui.TableColumn { title: "Ending" },
  ui.TableColumn { title: "To do", width: :fixed(9), align: :right },
  ui.TableColumn { title: "Steps", width: :fit, align: :right },
]

// `chosen` names the selected ending. While it's none, the selection stays on the top one.
pub fn show(figures: Figures, edit chosen: Text?) {
  if figures.endings.is_empty() {
    ui.panel("Endings", height: :fill, () => ui.text("The map has no endings."))
    return
  }

  _ = ending_list(figures.endings, edit chosen)
}

// Returns the position of the selected ending.
fn ending_list(listed: [Ending], edit chosen: Text?) -> Size {
  was = listed.find_where(ending => ending.name == chosen) else 0
  var selected = was
  ui.panel("Endings", width: :weighted(5), () => {
    selected = ui.table_list("endings", columns, listed.size, was, (row, column) => {
      ending_cell(listed[row], column, is_selected: row == was)
    })
  })

  if selected != was { chosen = listed[selected].name }
  selected
}

fn ending_cell(ending: Ending, column: Size, is_selected: Bool) {
  (to_do, steps, style) = match ending.outlook {
    :work(cost, steps) => ("{cost}", "{steps}", Style {})
    :playable => ("playable", "", Style { color: :green })
    :no_way_in => ("no way in", "", muted)
  }

  match column {
    0 => ui.label(ending.name, style: Style { ..style, reverse: is_selected })
    1 => ui.label(to_do, style: style, align: :right)
    else => ui.label(steps, style: style, align: :right)
  }
}
