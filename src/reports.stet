// What the screen says in sentences: about the story, and about the selected language.
import extra/term_ui as ui
import ./board { Board, Language }
import ./figures { Figures }
import ./graphs
import ./looks { alarm, bold, warning }
import ./story { Story }
import ./widgets { message }

pub fn heading(board: Board, is_wide: Bool) {
  ui.row(() => {
    ui.label(
      if board.story is some(story) { describe(story) } else { "" },
      style: bold,
      width: :fill,
    )
    if is_wide { ui.styled_text(graphs.legend(), wraps: false, width: :fit) }
  })

  if board.story is some(story) and story.distances.find(none) is some(first) {
    count = story.distances.count(distance => distance is none)
    others = if count > 1 { ", nor to {count - 1} more" } else { "" }
    ui.label("Even the original has no way to {story.scenes[first].name}{others}.", style: warning)
  }

  if board.story_problem is some(problem) {
    prefix = if board.story is none { "Waiting for the map" } else { "OLD: can't read the map" }
    message("{prefix}: {problem.message}", alarm, is_wide)
  }

  if board.folder_problem is some(problem) {
    message("Can't look for translations: {problem.message}", alarm, is_wide)
  }
}

fn describe(story: Story) -> Text {
  scenes = story.scenes.size.with_noun("scene", "scenes")
  size = "{scenes}, {story.line_count().with_noun("line", "lines")}"
  if story.title.is_empty() { size } else { "{story.title}: {size}" }
}

pub fn language_report(board: Board, name: Str, language: Language, is_wide: Bool) {
  if language.problem is some(problem) {
    prefix = if language.figures is none { "Can't read" } else { "OLD: can't read" }
    message("{prefix} {name}.json: {problem.message}", alarm, is_wide)
  }

  story = board.story else return
  figures = language.figures else return
  message("{name}: {how_far(story, figures)}", bold, is_wide)
  remarks = list_remarks(figures)
  if not remarks.is_empty() { message(remarks.join(" "), warning, is_wide) }
}

fn how_far(story: Story, figures: Figures) -> Text {
  playable = "{figures.scenes.playable.with_commas()} of {figures.scenes.total.with_noun("scene", "scenes")} playable."
  reached = figures.gaps.filter_map(gap => (try story.distances[gap.scene], gap.name))
  (choices, scene) =
    reached.min_by(((distance, _)) => distance) else return "{playable} No player meets a gap."
  if choices == 0 { return "{playable} The opening, {scene}, is unfinished." }
  "{playable} The nearest gap is {choices.with_noun("choice", "choices")} in, at {scene}."
}

fn list_remarks(figures: Figures) -> List<Text> {
  var remarks = List<Text>()
  if figures.damaged_lines > 0 {
    remarks.push("{figures.damaged_lines.with_noun("line has", "lines have")} wrong placeholders.")
  }

  if figures.copied_lines > 0 {
    remarks.push(
      "{figures.copied_lines.with_noun("line is", "lines are")} the same as the original."
    )
  }

  if figures.unknown_ids.first() is some(id) {
    others = figures.unknown_ids.size - 1
    remarks.push("The map has no line {id}{if others > 0 { ", nor {others} more" } else { "" }}.")
  }

  remarks
}
