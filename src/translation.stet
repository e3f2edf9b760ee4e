// A translator's file, and the rule for when one of its lines is finished.
import unicode
import ./json_file

// The translated text for each line's id. A null stands for a line that's still to do.
pub data Translation { texts: Map<Text, Text?> }

pub fn Translation.parse(bytes: [u8]) -> Translation {
  Translation { texts: json_file.decode<Map<Text, Text?>>(bytes) }
}

// A line that's left out reads as a blank one.
pub fn Translation.text_of(self, id: Str) -> Str {
  claim match @texts.get(id) {
    some(some(text)) => result == text
    else => result.is_empty()
  }

  if @texts.get(id) is some(some(text)) { text } else { "" }
}

// What keeps a line from being finished.
pub type Flaw = untranslated | placeholders(Mismatch)

pub data Mismatch { missing: List<Text>, extra: List<Text> }

// Returns none if the line is finished.
pub fn find_flaw(original: Str, translated: Str) -> Flaw? {
  // A line is finished exactly when it's written and has each placeholder as often as the original.
  claim (result is none)
    == ((is_blank(original) or not is_blank(translated))
      and is_permutation(placeholders(original), placeholders(translated)))

  if is_blank(translated) and not is_blank(original) { return :untranslated }
  mismatch = compare(placeholders(original), placeholders(translated))
  if mismatch.missing.is_empty() and mismatch.extra.is_empty() { return none }
  :placeholders(mismatch)
}

fn is_blank(text: Str) -> Bool { unicode.trim_where(text, is_invisible).is_empty() }

fn is_invisible(char: Char) -> Bool {
  char.is_space() or unicode.is_default_ignorable(char) or unicode.category(char) is :control
}

// Order is ignored, since languages put their words in different orders.
fn compare(wanted: [Text], found: [Text]) -> Mismatch {
  claim (result.missing.is_empty() and result.extra.is_empty()) == is_permutation(wanted, found)

  var missing = copy wanted, extra = List<Text>()
  for done, placeholder in found {
    invariant every other: Text {
      wanted.count_of(other) + extra.count_of(other)
        == found[..done].count_of(other) + missing.count_of(other)
    }

    invariant every other: Text { extra.count_of(other) == 0 or missing.count_of(other) == 0 }

    if missing.find(placeholder) is some(at) { missing.remove(at) } else { extra.push(placeholder) }
  }

  Mismatch { missing, extra }
}

data Span { from: Size, to: Size }

// Returns each piece of text that's in an outermost pair of braces, along with all the braces on
// either side, so that {name} doesn't pass for {name}}. Any other brace is plain text.
fn placeholders(text: Str) -> List<Text> {
  // For each { that has no partner yet, `unclosed` holds where its run of braces starts.
  var spans = List<Span>(), unclosed = List<Size>(), run_start: Size = 0
  for at, byte in text.bytes {
    if byte == '{' {
      if text.get(at - 1) != '{' { run_start = at }
      unclosed.push(run_start)
    } else if byte == '}' {
      if unclosed.pop() is some(from) {
        while spans.last() is some(inner) and inner.from >= from { _ = spans.pop() }
        spans.push(Span { from, to: at + 1 })
      } else if edit spans.last() is some(span) and span.to == at {
        span.to += 1
      }
    }
  }

  spans.map(span => copy text[span.from..span.to])
}
