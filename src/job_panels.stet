// The ranking of unfinished scenes, beside the lines that are left to do in the selected one.
import extra/term_ui as ui
import extra/tui { Style }
import ./ranking { Job }
import ./survey { UnfinishedLine }
import ./wording

const muted = Style { dim: true }

const columns = [
  ui.TableColumn { title: "Scene" },
  ui.TableColumn { title: "To do", width: :fixed(5), align: :right },
  ui.TableColumn { title: "Opens up", width: :fixed(13), align: :right },
]

// The ranking needs a border, a header and one scene. The lines are left out unless it has those.
const min_panel_rows = 4

// `scene` names the selected scene. While it's none, the selection stays on the best one.
pub fn show(jobs: [Job], edit scene: Text?, is_wide: Bool) {
  if jobs.is_empty() {
    ui.panel("Finish next", height: :fill, () => ui.text("Every line is finished."))
    return
  }

  lay_out(is_wide, has_details => panels(jobs, edit scene, has_details))
}

// Puts a list beside or above its details. `draw` is told whether there's room for those.
pub fn lay_out(is_wide: Bool, draw: fn(Bool)) {
  ui.with_size((_, rows) => {
    if is_wide {
      ui.row(height: :fill, () => draw(rows >= min_panel_rows))
    } else {
      draw(rows >= 2 * min_panel_rows)
    }
  })
}

fn panels(jobs: [Job], edit scene: Text?, has_details: Bool) {
  was = jobs.find_where(job => job.name == scene) else 0
  var selected = was
  ui.panel("Finish next", width: :weighted(5), () => {
    selected = ui.table_list("scenes", columns, jobs.size, was, (row, column) => {
      job_cell(jobs[row], column, is_selected: row == was)
    })
  })

  job = jobs[selected]
  if has_details {
    ui.panel(job.name, width: :weighted(6), () => ui.component(job.name, () => details(job)))
  }

  if selected != was {
    scene = if selected == 0 { none } else { job.name }
  }
}

fn job_cell(job: Job, column: Size, is_selected: Bool) {
  style = if job.standing is :in_the_way { Style {} } else { muted }
  match column {
    0 => ui.label(job.name, style: Style { ..style, reverse: is_selected })
    1 => ui.label("{job.lines.size}", style: style, align: :right)
    else => ui.label(short_gain(job), style: style, align: :right)
  }
}

fn short_gain(job: Job) -> Text {
  match job.standing {
    :in_the_way => job.opens_lines.with_noun("line", "lines")
    :behind => "nothing yet"
    :cut_off => "no way in"
  }
}

fn long_gain(job: Job) -> Text {
  lines = job.opens_lines.with_noun("finished line", "finished lines")
  match job.standing {
    :in_the_way if job.opens_scenes == 0 => "Opens {lines}, and no other scene."
    :in_the_way => "Opens {lines}, and {job.opens_scenes.with_noun("more scene", "more scenes")}."
    :behind => "It's behind another unfinished scene."
    :cut_off => "No way leads here from the start."
  }
}

fn details(job: Job) {
  ui.text(long_gain(job), style: muted)
  ui.scroll_list("lines", job.lines.size, at => unfinished_line(job.lines[at]))
}

pub fn unfinished_line(line: UnfinishedLine) {
  is_damaged = line.flaw is :placeholders(_)
  ui.text(wording.line_heading(line), style: Style { color: if is_damaged { :red } else { :cyan } })

  ui.column(padding: (2, 0), () => {
    for text in wording.line_texts(line) { ui.text(text) }
  })
}
