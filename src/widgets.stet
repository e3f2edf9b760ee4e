// The pieces of the screen that several of its parts share.
import extra/term_ui as ui
import extra/tui { Style }
import ./survey { UnfinishedLine }
import ./wording

// A list needs a border, a header and one item. Its details are left out unless it has those.
const min_panel_rows = 4

// Puts a list beside or above its details. `draw` is told whether there's room for those.
pub fn list_with_details(is_wide: Bool, draw: fn(Bool)) {
  ui.with_size((_, rows) => {
    if is_wide {
      ui.row(height: :fill, () => draw(rows >= min_panel_rows))
    } else {
      draw(rows >= 2 * min_panel_rows)
    }
  })
}

// A message can quote any amount of a file, so it's cut off before it takes the ranking's room.
pub fn message(text: Str, style: Style, is_wide: Bool) {
  ui.column(height: :at_most(if is_wide { 2 } else { 4 }), () => ui.text(text, style: style))
}

pub fn unfinished_line(line: UnfinishedLine) {
  is_damaged = line.flaw is :placeholders(_)
  ui.text(wording.line_heading(line), style: Style { color: if is_damaged { :red } else { :cyan } })

  ui.column(padding: (2, 0), () => {
    for text in wording.line_texts(line) { ui.text(text) }
  })
}
