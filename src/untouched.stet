// Tells a sheet that a meter wrote from one that someone has written in, or from any other file.
//
// A sheet has no room for a checksum. So it's read back as a plan, with its names and originals
// taken from the map and its flaws found afresh, and that plan has to give the very same text.
import ./markup { Style }
import ./sheets { Sheet, SheetStep, plain_breaks }
import ./story { Line, Scene, Story }
import ./survey { UnfinishedLine }
import ./translation { Translation, find_flaw }
import ./wording

pub fn is_untouched_sheet(
  file_name: Str,
  contents: [u8],
  story: Story,
  translation: Translation,
) -> Bool {
  text = contents.utf8() else return false
  sheet = read_sheet(text, story) else return false
  sheet.file_name() == file_name
    and sheet.text() == text
    and not sheet.steps.any(
      step => step.lines.any(line => is_reworded(line, translation, story.style))
    )
}

// The sheet quotes other words than the translation has, though the line still has the same fault.
fn is_reworded(line: UnfinishedLine, translation: Translation, style: Style) -> Bool {
  now = plain_breaks(translation.text_of(line.id))
  line.flaw is :placeholders(_)
    and line.translated != now
    and find_flaw(line.original, now, style) == line.flaw
}

fn read_sheet(text: Str, story: Story) -> Sheet? {
  scenes = Map.of(story.scenes, scene => (plain_breaks(scene.name), scene))
  blocks = text.trim_suffix("\n").split_text("\n\n").map(read_entries)
  title = try (try blocks.first()).first()
  (language, rest) = title.cut_text(": plan for ")
  ending = try scenes.get(try before_last(try rest, ", "))

  var steps = List<SheetStep>()
  for entries in blocks[1..] { steps.push(try read_step(entries, scenes, story.style)) }
  Sheet { language, ending: ending.name, is_old: title.ends_with(" (OLD)"), steps }
}

// Joins each indented row to the one above it, without the indent.
fn read_entries(block: Str) -> List<Text> {
  var entries = List<Text>()
  for row in block.split('\n') {
    if row.strip_prefix("  ") is some(further) and not entries.is_empty() {
      entries[entries.size - 1].add("\n{further}")
    } else {
      entries.push(row)
    }
  }

  entries
}

fn read_step(entries: [Text], scenes: Map<Text, Scene>, style: Style) -> SheetStep? {
  heading = try entries.first()
  scene = try scenes.get(try before_last(try heading.cut(' ').1, ": "))
  opens_lines = try (try heading.cut_last(' ').1).replace(",", "").to_int()

  var lines = List<UnfinishedLine>()
  for line in scene.lines {
    entry = entries.get(lines.size + 1) else break
    if read_line(entry, line, style) is some(unfinished) { lines.push(unfinished) }
  }

  SheetStep { scene: scene.name, opens_lines, lines }
}

// Returns none unless the entry is about this line, and the line is unfinished.
fn read_line(entry: Str, line: Line, style: Style) -> UnfinishedLine? {
  rest = try entry.strip_prefix(plain_breaks("{line.id}: "))
  original = plain_breaks(line.original)
  translated = rest.cut_text("\n{original}\n→ ").1 else ""
  flaw = try find_flaw(original, translated, style)
  unfinished = UnfinishedLine { id: line.id, original, translated, flaw }
  if entry.starts_with(plain_breaks(wording.line_heading(unfinished))) { unfinished } else { none }
}

fn before_last(text: Str, separator: Str) -> Text? {
  parts = text.split_text(separator)
  if parts.size < 2 { none } else { parts[..parts.size - 1].join(separator) }
}
