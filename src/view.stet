// Lays out the screen, and says what each key does that doesn't belong to a list.
import extra/term_ui as ui
import ./board { Board }
import ./figures { Figures }
import ./gap_panels
import ./graphs
import ./language_table
import ./looks { muted }
import ./plan_panels
import ./reports { heading, language_report }
import ./selection { Selection }
import ./sheet_key { Notice }
import ./sheet_writer { Outcome }
import ./sheets { Sheet }
import ./tallies { Tally }
import ./widgets { message }

// All that the view keeps from one key to the next.
pub type State {
  selection: Selection = Selection.new(),
  shows_endings: Bool = false,
  hides_charts: Bool = false,
  // What came of `w`, until the next key.
  notice: Notice? = none,
}

pub fn State.new() -> State { State {} }

// On a narrower screen, the legend and the charts are left out, and the panels are stacked.
const min_wide_columns = 70

// On a narrower screen, `w` would push other keys off the key line.
const min_columns_for_all_keys = 80

// On a lower screen, the ranking needs the room.
const min_rows_for_charts = 22

// When messages take up rows, the charts shrink so as to leave the ranking this many, and then go.
const rows_kept_for_ranking = 6
const min_chart_height = 4

pub fn show(board: Board, edit state: State, write: fn(Sheet) -> Outcome) {
  state.selection.forget_what_is_gone(board)

  // Any key clears the notice, apart from Ctrl-L. That only asks for the same screen to be drawn
  // again, as someone would who couldn't read the notice.
  ui.intercept_keys(event => {
    if event is not :key(:char('l'), :ctrl) { state.notice = none }
    false
  })

  ui.with_size((columns, rows) => panels(board, edit state, columns, rows))
  handle_keys(board, edit state, write)
  if state.notice is some(notice) {
    ui.with_size(height: :fit, (columns, _) => {
      message(notice.text, notice.style, is_wide: columns >= min_wide_columns)
    })
  }

  key_line(state.shows_endings)
}

fn handle_keys(board: Board, edit state: State, write: fn(Sheet) -> Outcome) {
  if ui.is_pressed(:char('e')) { state.swap_lists() }
  if ui.is_pressed(:char('g')) { state.hides_charts = not state.hides_charts }
  if ui.is_pressed(:char('q')) { ui.quit() }
  if ui.is_pressed(:char('w')) {
    state.notice = sheet_key.press(board, state.selection, state.shows_endings, write)
  }
}

fn State.swap_lists(edit self) {
  @shows_endings = not @shows_endings
  if not ui.has_focus("languages") {
    ui.focus(if @shows_endings { "endings" } else { "scenes" })
  }
}

// Draws all that's above the notice and the key line.
fn panels(board: Board, edit state: State, columns: Size, rows: Size) {
  is_wide = columns >= min_wide_columns
  heading(board, is_wide)
  was = state.selection.language_on(board) else {
    ui.text("There are no translations yet. Save one in the folder, with a name such as fr.json.")
    return
  }

  name = language_table.show(board, was, max_rows: max(rows / 6, 2))
  state.selection.choose_language(name)
  language = board.languages[name]
  language_report(board, name, language, is_wide)
  figures = language.figures else return

  wants_charts = not state.hides_charts and is_wide and rows >= min_rows_for_charts
  ui.with_size((_, rows_left) => {
    height = min(min(rows / 4 + 1, 12), rows_left - rows_kept_for_ranking)
    if wants_charts and height >= min_chart_height {
      charts(figures, language.history, board.is_old(language), height)
    }

    lower_panels(name, figures, edit state, is_wide)
  })
}

fn charts(figures: Figures, history: [Tally], is_old: Bool, height: Size) {
  ui.row(height: :fixed(height), () => {
    ui.panel("Along the story", width: :weighted(5), () => {
      ui.canvas((edit frame) => graphs.draw_distances(edit frame, figures.by_distance, is_old))
    })

    ui.panel("Save by save", width: :weighted(6), () => {
      ui.canvas((edit frame) => graphs.draw_history(edit frame, history, is_old))
    })
  })
}

fn lower_panels(language: Str, figures: Figures, edit state: State, is_wide: Bool) {
  if state.shows_endings {
    plan_panels.show(language, figures, edit state.selection, is_wide)
  } else {
    gap_panels.show(figures.gaps, edit state.selection, is_wide)
  }
}

// A narrow screen has no charts to hide, and no room to say so.
fn key_line(shows_endings: Bool) {
  ui.with_size(height: :fixed(1), (columns, _) => {
    swap = if shows_endings { "e ranking" } else { "e endings" }
    hide = if columns >= min_wide_columns { "g graphs   " } else { "" }
    sheet = if shows_endings and columns >= min_columns_for_all_keys { "w sheet   " } else { "" }
    keys = "↑↓ move   ←→ language   Tab next panel   {swap}   {sheet}{hide}q quit"
    ui.label(keys, style: muted)
  })
}
