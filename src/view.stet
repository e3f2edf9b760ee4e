// What the screen shows, and what each key does.
import extra/term_ui as ui
import extra/tui { Style }
import ./story { Story }

pub fn show(story: Story) {
  ui.label(heading(story), style: Style { bold: true })
  ui.spacer()
  if ui.is_pressed(:char('q'), help: "quit") { ui.quit() }
  ui.key_help()
}

fn heading(story: Story) -> Text {
  scenes = story.scenes.size.with_noun("scene", "scenes")
  size = "{scenes}, {story.line_count().with_noun("line", "lines")}"
  if story.title.is_empty() { size } else { "{story.title}: {size}" }
}
