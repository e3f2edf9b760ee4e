// The table of languages, with a row of figures for each.
import extra/term_ui as ui
import extra/tui { Style }
import ./board { Board }
import ./figures { Figures }
import ./graphs { draw_bar, percent }
import ./looks { alarm, bold }

// The OLD mark comes before the figures, since a narrow screen cuts columns off from the right.
table Column | title: Str | width: ui.Length | align: ui.Align {
  language   | "Language" | :at_most(20)     | :left
  old_mark   | ""         | :fixed(3)        | :left
  playable   | "Playable" | :fixed(8)        | :right
  finished   | "Finished" | :fixed(8)        | :right
  endings    | "Endings"  | :fit             | :right
  bar        | "Lines"    | :fill            | :left
}

const columns = Column.all.map(column => {
  ui.TableColumn { title: column.title, width: column.width, align: column.align }
})

// Returns the language that's selected once the user has had the chance to move.
pub fn show(board: Board, current: Str, max_rows: Size) -> Text {
  names = board.language_names()
  was = names.find_where(name => name == current) else panic("the language is on the board")
  var selected = was
  ui.panel("Languages", () => {
    height = ui.Length.fixed(min(names.size, max_rows) + 1)
    selected = ui.table_list("languages", columns, names.size, was, height: height, (row, at) => {
      cell(board, names[row], Column.all[at], is_selected: row == was)
    })
  })

  // These work from any panel.
  if ui.is_pressed(:right) { selected = (selected + 1) % names.size }
  if ui.is_pressed(:left) { selected = (selected + names.size - 1) % names.size }
  names[selected]
}

fn cell(board: Board, name: Str, column: Column, is_selected: Bool) {
  language = board.languages[name]
  is_old = board.is_old(language)
  match (column, language.figures) {
    (:language, _) => ui.label(name, style: Style { reverse: is_selected })
    (:bar, none) => ui.label("no figures yet")
    (_, none) => ui.label("")
    (:old_mark, some(_)) => ui.label(if is_old { "OLD" } else { "" }, style: alarm)
    (:playable, some(figures)) =>
      ui.label(percent(figures.lines.playable, figures.lines.total), style: bold, align: :right)
    (:finished, some(figures)) =>
      ui.label(percent(figures.lines.finished, figures.lines.total), align: :right)
    (:endings, some(figures)) => ui.label(playable_endings(figures), align: :right)
    (:bar, some(figures)) =>
      ui.canvas(height: :fixed(1), (edit frame) => draw_bar(edit frame, figures.lines, is_old))
  }
}

fn playable_endings(figures: Figures) -> Text {
  "{figures.endings.count(ending => ending.outlook is :playable)}/{figures.endings.size}"
}
