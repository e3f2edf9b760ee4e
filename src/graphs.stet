// Draws tallies. Each part has its own mark as well as its own color, so color isn't needed.
import extra/tui { Frame, Run, Style }
import ./looks { muted }
import ./tallies { Tally }

pub table Part | mark: Str | title: Str    | style: Style {
  playable     | "█"       | "playable"    | Style { color: :green }
  locked       | "▒"       | "locked away" | Style { color: :yellow }
  unfinished   | "·"       | "unfinished"  | muted
}

// Returns the share of `steps` that stands for `part` of `whole`. It rounds down, so that all the
// steps are only reached when nothing is left.
fn share(part: Size, whole: Size, steps: u16) -> Int {
  require part <= whole
  claim if whole > 0 { result * whole <= part * steps < (result + 1) * whole }
  claim if steps > 0 { (result == steps) == (part == whole) }

  if whole == 0 { Int(steps) } else { Int(i128(part) * steps / whole) }
}

pub fn percent(part: Size, whole: Size) -> Text {
  require part <= whole

  rounded = share(part, whole, 100)
  if rounded == 0 and part > 0 { "<1%" } else { "{rounded}%" }
}

// Returns the part that one of a bar's cells shows. The first cell shows even a little progress.
fn part_at(tally: Tally, cell: Int, cells: u16) -> Part {
  if cell < share(tally.playable, tally.total, cells) { return :playable }
  if cell == 0 and cells > 1 and tally.playable > 0 { return :playable }
  if cell < share(tally.finished, tally.total, cells) { return :locked }
  :unfinished
}

pub fn draw_bar(edit frame: Frame, tally: Tally, is_old: Bool) {
  for column in 0..frame.columns {
    part = part_at(tally, column, u16(frame.columns))
    frame.put(column, 0, part.mark, style_of(part, is_old))
  }
}

// Old figures lose their colors.
fn style_of(part: Part, is_old: Bool) -> Style {
  if is_old { muted } else { part.style }
}

// Shows how each stretch of the story is doing, from the opening to the farthest scene.
pub fn draw_distances(edit frame: Frame, by_distance: [Tally], is_old: Bool) {
  if frame.columns == 0 { return }
  stretches = by_distance.chunks(max(by_distance.size.ceil_div(frame.columns), 1)).map(add_up)
  draw_chart(edit frame, stretches, frame.columns, is_old)

  farthest = " {(by_distance.size - 1).with_noun("choice in", "choices in")}"
  frame.put(0, frame.rows - 1, "opening", muted)
  frame.put(frame.columns - farthest.size, frame.rows - 1, farthest, muted)
}

// Grows from the left, and then shows as many of the latest saves as fit.
pub fn draw_history(edit frame: Frame, history: [Tally], is_old: Bool) {
  shown = history.last_items(frame.columns)
  first = shown.first() else return
  draw_chart(edit frame, shown, min(frame.columns, spaced_bar_width * shown.size), is_old)

  change = if shown.size > 1 { " → {shown[shown.size - 1].playable.with_commas()}" } else { "" }
  frame.put(0, frame.rows - 1, "playable lines: {first.playable.with_commas()}{change}", muted)
}

fn add_up(tallies: [Tally]) -> Tally {
  var sum = Tally {}
  for tally in tallies { sum = sum.plus(tally) }
  sum
}

// Bars that have this many columns each give up one as a space.
const spaced_bar_width = 3

// Spreads the tallies across `width` columns as upright bars. The last row is left for labels.
fn draw_chart(edit frame: Frame, tallies: [Tally], width: Size, is_old: Bool) {
  if frame.rows < 2 { return }
  height = u8.of(frame.rows - 1) else panic("the view keeps charts low")
  has_spaces = width >= spaced_bar_width * tallies.size
  for column in 0..width {
    at = column * tallies.size / width
    if has_spaces and (column + 1) * tallies.size / width > at { continue }
    for level in 0..height {
      (mark, part) = upright_cell(tallies[at], level, height)
      frame.put(column, height - 1 - level, mark, style_of(part, is_old))
    }
  }
}

const eighths = ["▁", "▂", "▃", "▄", "▅", "▆", "▇", "█"]

// A chart has few rows, so the top of the playable part is drawn in eighths of one.
fn upright_cell(tally: Tally, level: u8, height: u8) -> (Str, Part) {
  if tally.total == 0 { return (" ", :unfinished) }
  playable = max(share(tally.playable, tally.total, u16(height) * 8), min(tally.playable, 1))
  filled = playable - Int(level) * 8
  if filled > 0 { return (eighths[min(filled, 8) - 1], :playable) }
  part: Part = if level < share(tally.finished, tally.total, height) {
    :locked
  } else {
    :unfinished
  }

  (part.mark, part)
}

pub fn legend() -> List<Run> {
  Part.all.flat_map(part => [
    Run { text: part.mark, style: part.style },
    Run { text: " {part.title}  " },
  ])
}
