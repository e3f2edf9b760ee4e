// The words for a plan's steps and for unfinished lines, wherever they're shown.
import ./markup { find_label_slip }
import ./survey { UnfinishedLine }
import ./translation { Flaw, Mismatch }

pub fn step_heading(number: Int, scene: Str, lines: [UnfinishedLine], opens_lines: Int) -> Text {
  to_do = lines.size.with_noun("line", "lines")
  "{number}. {scene}: {to_do} to do, opens {opens_lines.with_commas()}"
}

pub fn line_heading(line: UnfinishedLine) -> Text { "{line.id}: {describe(line.flaw)}" }

// The original, and then the translation if it's there to be mended.
pub fn line_texts(line: UnfinishedLine) -> List<Text> {
  if line.flaw is :placeholders(_) {
    [line.original, "→ {line.translated}"]
  } else {
    [line.original]
  }
}

fn describe(flaw: Flaw) -> Text {
  :placeholders(mismatches) = flaw else return "not translated"
  mismatches.map(describe_mismatch).join("; ")
}

fn describe_mismatch(mismatch: Mismatch) -> Text {
  var parts = List<Text>()
  if mismatch.is_blank { parts.push("no words") }
  if not mismatch.missing.is_empty() { parts.push("missing {mismatch.missing.join(" ")}") }
  if not mismatch.extra.is_empty() {
    parts.push("extra {mismatch.extra.map(describe_extra).join(" ")}")
  }

  if not mismatch.strays.is_empty() { parts.push("stray {mismatch.strays}") }
  place = if mismatch.place.is_empty() { "" } else { "in {mismatch.place}: " }
  place + parts.join(", ")
}

// A plural with a wrong label isn't a plural at all, so it's among the extras, and needs
// explaining.
fn describe_extra(placeholder: Str) -> Text {
  slip = find_label_slip(placeholder) else return placeholder
  reason = match slip {
    :unknown(label) => "{label} isn't one of a plural's labels"
    :repeated(label) => "it has two branches labeled {label}"
    :no_other => "it needs a branch labeled other"
  }

  "{placeholder} ({reason})"
}
