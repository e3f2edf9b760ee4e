// What the screen shows, and what each key does.
import extra/term_ui as ui
import ./board { Board, Language }
import ./figures { Figures, Tally }
import ./gap_panels
import ./graphs
import ./language_table
import ./looks { alarm, bold, muted, warning }
import ./plan_panels
import ./selection { Selection }
import ./sheet_key { Notice }
import ./sheet_writer { Outcome }
import ./sheets { Sheet }
import ./story { Story }
import ./widgets { message }

// All that the view keeps from one key to the next.
pub type State {
  selection: Selection = Selection.new(),
  shows_endings: Bool = false,
  hides_charts: Bool = false,
  // What came of `w`, until the next key.
  notice: Notice? = none,
}

pub fn State.new() -> State { State {} }

// On a narrower screen, the legend and the charts are left out, and the panels are stacked.
const min_wide_columns = 70

// On a narrower screen, `w` would push other keys off the key line.
const min_columns_for_all_keys = 80

// On a lower screen, the ranking needs the room.
const min_rows_for_charts = 22

// When messages take up rows, the charts shrink so as to leave the ranking this many, and then go.
const rows_kept_for_ranking = 6
const min_chart_height = 4

pub fn show(board: Board, edit state: State, write: fn(Sheet) -> Outcome) {
  state.selection.forget_what_is_gone(board)
  ui.intercept_keys(event => {
    if event is not :key(:char('l'), :ctrl) { state.notice = none }
    false
  })

  ui.with_size((columns, rows) => {
    is_wide = columns >= min_wide_columns
    heading(board, is_wide)
    if state.selection.language_on(board) is some(was) {
      name = language_table.show(board, was, max_rows: max(rows / 6, 2))
      state.selection.choose_language(name)
      language = board.languages[name]
      language_report(board, name, language, is_wide)
      if language.figures is some(figures) {
        wants_charts = not state.hides_charts and is_wide and rows >= min_rows_for_charts
        ui.with_size((_, rows_left) => {
          height = min(min(rows / 4 + 1, 12), rows_left - rows_kept_for_ranking)
          if wants_charts and height >= min_chart_height {
            charts(figures, language.history, board.is_old(language), height)
          }

          lower_panels(name, figures, edit state, is_wide)
        })
      }
    } else {
      ui.text("There are no translations yet. Save one in the folder, with a name such as fr.json.")
    }
  })

  if ui.is_pressed(:char('e')) { state.swap_lists() }
  if ui.is_pressed(:char('g')) { state.hides_charts = not state.hides_charts }
  if ui.is_pressed(:char('q')) { ui.quit() }
  if ui.is_pressed(:char('w')) {
    state.notice = sheet_key.press(board, state.selection, state.shows_endings, write)
  }

  if state.notice is some(notice) {
    ui.with_size(height: :fit, (columns, _) => {
      message(notice.text, notice.style, is_wide: columns >= min_wide_columns)
    })
  }

  key_line(state.shows_endings)
}

fn State.swap_lists(edit self) {
  @shows_endings = not @shows_endings
  if not ui.has_focus("languages") {
    ui.focus(if @shows_endings { "endings" } else { "scenes" })
  }
}

fn lower_panels(language: Str, figures: Figures, edit state: State, is_wide: Bool) {
  if state.shows_endings {
    plan_panels.show(language, figures, edit state.selection, is_wide)
  } else {
    gap_panels.show(figures.gaps, edit state.selection, is_wide)
  }
}

// A narrow screen has no charts to hide, and no room to say so.
fn key_line(shows_endings: Bool) {
  ui.with_size(height: :fixed(1), (columns, _) => {
    swap = if shows_endings { "e ranking" } else { "e endings" }
    hide = if columns >= min_wide_columns { "g graphs   " } else { "" }
    sheet = if shows_endings and columns >= min_columns_for_all_keys { "w sheet   " } else { "" }
    keys = "↑↓ move   ←→ language   Tab next panel   {swap}   {sheet}{hide}q quit"
    ui.label(keys, style: muted)
  })
}

fn heading(board: Board, is_wide: Bool) {
  ui.row(() => {
    ui.label(
      if board.story is some(story) { describe(story) } else { "" },
      style: bold,
      width: :fill,
    )
    if is_wide { ui.styled_text(graphs.legend(), wraps: false, width: :fit) }
  })

  if board.story is some(story) and story.distances.find(none) is some(first) {
    count = story.distances.count(distance => distance is none)
    others = if count > 1 { ", nor to {count - 1} more" } else { "" }
    ui.label("Even the original has no way to {story.scenes[first].name}{others}.", style: warning)
  }

  if board.story_problem is some(problem) {
    prefix = if board.story is none { "Waiting for the map" } else { "OLD: can't read the map" }
    message("{prefix}: {problem.message}", alarm, is_wide)
  }

  if board.folder_problem is some(problem) {
    message("Can't look for translations: {problem.message}", alarm, is_wide)
  }
}

fn describe(story: Story) -> Text {
  scenes = story.scenes.size.with_noun("scene", "scenes")
  size = "{scenes}, {story.line_count().with_noun("line", "lines")}"
  if story.title.is_empty() { size } else { "{story.title}: {size}" }
}

fn language_report(board: Board, name: Str, language: Language, is_wide: Bool) {
  if language.problem is some(problem) {
    prefix = if language.figures is none { "Can't read" } else { "OLD: can't read" }
    message("{prefix} {name}.json: {problem.message}", alarm, is_wide)
  }

  story = board.story else return
  figures = language.figures else return
  message("{name}: {how_far(story, figures)}", bold, is_wide)
  remarks = list_remarks(figures)
  if not remarks.is_empty() { message(remarks.join(" "), warning, is_wide) }
}

fn how_far(story: Story, figures: Figures) -> Text {
  playable = "{figures.scenes.playable.with_commas()} of {figures.scenes.total.with_noun("scene", "scenes")} playable."
  reached = figures.gaps.filter_map(gap => (try story.distances[gap.scene], gap.name))
  (choices, scene) =
    reached.min_by(((distance, _)) => distance) else return "{playable} No player meets a gap."
  if choices == 0 { return "{playable} The opening, {scene}, is unfinished." }
  "{playable} The nearest gap is {choices.with_noun("choice", "choices")} in, at {scene}."
}

fn list_remarks(figures: Figures) -> List<Text> {
  var remarks = List<Text>()
  if figures.damaged_lines > 0 {
    remarks.push("{figures.damaged_lines.with_noun("line has", "lines have")} wrong placeholders.")
  }

  if figures.copied_lines > 0 {
    remarks.push(
      "{figures.copied_lines.with_noun("line is", "lines are")} the same as the original."
    )
  }

  if figures.unknown_ids.first() is some(id) {
    others = figures.unknown_ids.size - 1
    remarks.push("The map has no line {id}{if others > 0 { ", nor {others} more" } else { "" }}.")
  }

  remarks
}

fn charts(figures: Figures, history: [Tally], is_old: Bool, height: Size) {
  ui.row(height: :fixed(height), () => {
    ui.panel("Along the story", width: :weighted(5), () => {
      ui.canvas((edit frame) => graphs.draw_distances(edit frame, figures.by_distance, is_old))
    })

    ui.panel("Save by save", width: :weighted(6), () => {
      ui.canvas((edit frame) => graphs.draw_history(edit frame, history, is_old))
    })
  })
}
