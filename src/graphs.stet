// Draws tallies. Each part has its own mark as well as its own color, so color isn't needed.
import extra/tui { Frame, Run, Style }
import ./figures { Tally }

pub table Part | mark: Str | title: Str    | style: Style {
  playable     | "█"       | "playable"    | Style { color: :green }
  locked       | "▒"       | "locked away" | Style { color: :yellow }
  unfinished   | "·"       | "unfinished"  | Style { dim: true }
}

// Returns the share of `steps` that stands for `part` of `whole`. It rounds down, so that all the
// steps are only reached when nothing is left.
fn share(part: Size, whole: Size, steps: u16) -> Int {
  require part <= whole

  if whole == 0 { Int(steps) } else { Int(i128(part) * steps / whole) }
}

pub fn percent(part: Size, whole: Size) -> Text {
  require part <= whole

  rounded = share(part, whole, 100)
  if rounded == 0 and part > 0 { "<1%" } else { "{rounded}%" }
}

// Returns the part that one of a bar's cells shows. The first cell shows even a little progress.
fn part_at(tally: Tally, cell: Int, cells: u16) -> Part {
  if cell < share(tally.playable, tally.total, cells) { return :playable }
  if cell == 0 and cells > 1 and tally.playable > 0 { return :playable }
  if cell < share(tally.finished, tally.total, cells) { return :locked }
  :unfinished
}

pub fn draw_bar(edit frame: Frame, tally: Tally, is_old: Bool) {
  for column in 0..frame.columns {
    draw_cell(edit frame, column, 0, part_at(tally, column, u16(frame.columns)), is_old)
  }
}

// Old figures lose their colors.
fn draw_cell(edit frame: Frame, column: Int, row: Int, part: Part, is_old: Bool) {
  frame.put(column, row, part.mark, if is_old { Style { dim: true } } else { part.style })
}

pub fn legend() -> List<Run> {
  Part.all.flat_map(part => [
    Run { text: part.mark, style: part.style },
    Run { text: " {part.title}  " },
  ])
}
