// The list of endings, beside the plan for the selected one.
import extra/term_ui as ui
import extra/tui { Style }
import ./endings { Ending }
import ./figures { Figures, PlannedGap }
import ./looks { bold, muted }
import ./selection { Selection }
import ./widgets { list_with_details, unfinished_line }
import ./wording

const columns = [
  ui.TableColumn { title: "Ending" },
  ui.TableColumn { title: "To do", width: :fixed(9), align: :right },
  ui.TableColumn { title: "Steps", width: :fit, align: :right },
]

pub fn show(language: Str, figures: Figures, edit selection: Selection, is_wide: Bool) {
  if figures.endings.is_empty() {
    ui.panel("Endings", height: :fill, () => ui.text("The map has no endings."))
    return
  }

  list_with_details(is_wide, has_plan => {
    ending = figures.endings[ending_list(figures.endings, edit selection)]
    if has_plan {
      ui.panel("Plan for {ending.name}", width: :weighted(6), () => plan(language, figures, ending))
    }
  })
}

// Returns the position of the selected ending.
fn ending_list(listed: [Ending], edit selection: Selection) -> Size {
  was = selection.ending_among(listed)
  var selected = was
  ui.panel("Endings", width: :weighted(5), () => {
    selected = ui.table_list("endings", columns, listed.size, was, (row, column) => {
      ending_cell(listed[row], column, is_selected: row == was)
    })
  })

  if selected != was { selection.choose_ending(listed[selected]) }
  selected
}

fn ending_cell(ending: Ending, column: Size, is_selected: Bool) {
  (to_do, steps, style) = match ending.outlook {
    :work(cost, steps) => ("{cost}", "{steps}", Style {})
    :playable => ("playable", "", Style { color: :green })
    :no_way_in => ("no way in", "", muted)
  }

  match column {
    0 => ui.label(ending.name, style: Style { ..style, reverse: is_selected })
    1 => ui.label(to_do, style: style, align: :right)
    else => ui.label(steps, style: style, align: :right)
  }
}

fn plan(language: Str, figures: Figures, ending: Ending) {
  match ending.outlook {
    :playable => ui.text("It's playable, so there's nothing to do.", style: muted)
    :no_way_in => ui.text("No way leads here from the start.", style: muted)
    :work(_, _) => {
      step_list(figures.plan_for(ending))
      if ui.has_changed("plan", "{language}/{ending.name}") { ui.scroll_to("steps", 0) }
    }
  }
}

// The list has an item for each line, so that only those in sight are drawn however long a step is.
fn step_list(steps: [PlannedGap]) {
  var first_items = List<Size>(), count: Size = 0
  first_items.reserve(steps.size)
  for step in steps {
    first_items.push(count)
    count += step.gap.lines.size
  }

  ui.scroll_list("steps", count, item => {
    at = first_items.partition_point(first => first <= item) - 1
    step = steps[at]
    gap = step.gap
    if item == first_items[at] {
      ui.text(wording.step_heading(at + 1, gap.name, gap.lines, step.opens_lines), style: bold)
    }

    unfinished_line(gap.lines[item - first_items[at]])
  })
}
