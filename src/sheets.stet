// A plan as a work sheet: what's on it, its file's name and its text.
import unicode
import ./endings { Ending }
import ./figures { Figures }
import ./plans { Step }
import ./ranking { Gap }
import ./survey { UnfinishedLine }
import ./wording

pub data Sheet { language: Text, ending: Text, is_old: Bool, steps: List<SheetStep> }
pub data SheetStep { scene: Text, opens_lines: Int, lines: List<UnfinishedLine> }

pub fn Sheet.of(language: Str, is_old: Bool, figures: Figures, ending: Ending) -> Sheet {
  claim result.language == language and result.ending == ending.name and result.is_old == is_old
  claim sets_out(result.steps, figures.planner.steps_to(ending.scene), figures.gaps)

  steps = figures.plan_for(ending).map(step => {
    SheetStep { scene: step.gap.name, opens_lines: step.opens_lines, lines: step.gap.lines }
  })

  Sheet { language, ending: ending.name, is_old, steps }
}

// The sheet has just these steps, in order, each with its own scene's name and unfinished lines.
spec fn sets_out(on_sheet: [SheetStep], steps: [Step], gaps: [Gap]) -> Bool {
  on_sheet.size == steps.size and every at, step in steps {
    on_sheet[at].opens_lines == step.opens_lines and any gap in gaps {
      gap.scene == step.scene and gap.name == on_sheet[at].scene and gap.lines == on_sheet[at].lines
    }
  }
}

pub fn Sheet.file_name(self) -> Text {
  var name = "{@language}-", is_in_letter = false
  for char in @ending.chars {
    // An accent or a vowel sign is part of the letter before it.
    is_mark = unicode.category(char) is :nonspacing_mark | :spacing_mark
    is_in_letter = unicode.is_letter(char) or (is_in_letter and is_mark)
    name.push_char(if is_in_letter or unicode.is_digit(char) or char == '-' { char } else { '_' })
  }

  name + ".txt"
}

pub fn Sheet.text(self) -> Text {
  to_do = @steps.sum(step => step.lines.size).with_noun("line", "lines")
  age = if @is_old { " (OLD)" } else { "" }
  var text = entry("{@language}: plan for {@ending}, {to_do} to do{age}")
  for at, step in @steps {
    text.add("\n")
    text.add(entry(wording.step_heading(at + 1, step.scene, step.lines, step.opens_lines)))
    for line in step.lines { text.add(line_entry(line)) }
  }

  text
}

fn line_entry(line: UnfinishedLine) -> Text {
  texts = wording.line_texts(line).map(text => "  " + entry(text))
  entry(wording.line_heading(line)) + texts.join("")
}

// Every row after the first is indented, so that none can pass for a step or a line of its own.
fn entry(words: Str) -> Text { plain_breaks(words).replace("\n", "\n  ") + "\n" }

fn plain_breaks(words: Str) -> Text { words.replace("\r\n", "\n").replace("\r", "\n") }
