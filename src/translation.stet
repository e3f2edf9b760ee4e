// A translator's file, and the rule for when one of its lines is finished.
import unicode
import ./json_file
import ./markup { Markup, Style, without_position }

// The translated text for each line's id. A null stands for a line that's still to do.
pub data Translation { texts: Map<Text, Text?> }

pub fn Translation.parse(bytes: [u8]) -> Translation {
  Translation { texts: json_file.decode<Map<Text, Text?>>(bytes) }
}

// A line that's left out reads as a blank one.
pub fn Translation.text_of(self, id: Str) -> Str {
  claim match @texts.get(id) {
    some(some(text)) => result == text
    else => result.is_empty()
  }

  if @texts.get(id) is some(some(text)) { text } else { "" }
}

// What keeps a line from being finished.
pub type Flaw = untranslated | placeholders(Mismatch)

// `strays` has the translation's partnerless braces, if there are more than the original's.
pub data Mismatch { missing: List<Text>, extra: List<Text>, strays: Text = "" }

// Returns none if the line is finished.
pub fn find_flaw(original: Str, translated: Str, style: Style) -> Flaw? {
  // A line is finished exactly when it's written, has each placeholder as often as the original,
  // and has no more partnerless braces.
  claim (result is none)
    == ((is_blank(original) or not is_blank(translated))
      and keeps_markup(Markup.of(original, style), Markup.of(translated, style)))

  if is_blank(translated) and not is_blank(original) { return :untranslated }
  wanted = Markup.of(original, style)
  found = Markup.of(translated, style)
  var mismatch = compare_placeholders(wanted, found)
  if found.strays.size > wanted.strays.size { mismatch.strays = found.strays }
  if mismatch.is_empty() { none } else { :placeholders(mismatch) }
}

spec fn keeps_markup(wanted: Markup, found: Markup) -> Bool {
  is_permutation(wanted.placeholders, found.placeholders)
    and found.strays.size <= wanted.strays.size
}

fn Mismatch.is_empty(self) -> Bool {
  @missing.is_empty() and @extra.is_empty() and @strays.is_empty()
}

fn is_blank(text: Str) -> Bool { unicode.trim_where(text, is_invisible).is_empty() }

fn is_invisible(char: Char) -> Bool {
  char.is_space() or unicode.is_default_ignorable(char) or unicode.category(char) is :control
}

// Losing one %s moves all those after it, which would hide the one to mend. So positions are left
// out of the answer, unless they're all that's wrong or one of the lines gives them.
fn compare_placeholders(wanted: Markup, found: Markup) -> Mismatch {
  claim result.is_empty() == is_permutation(wanted.placeholders, found.placeholders)

  exact = compare(wanted.placeholders, found.placeholders)
  if exact.is_empty() or wanted.gives_positions or found.gives_positions { return exact }
  bare = compare(exact.missing.map(without_position), exact.extra.map(without_position))
  if bare.is_empty() { exact } else { bare }
}

// Order is ignored, since languages put their words in different orders.
fn compare(wanted: [Text], found: [Text]) -> Mismatch {
  claim result.is_empty() == is_permutation(wanted, found)

  var missing = copy wanted, extra = List<Text>()
  for done, placeholder in found {
    invariant every other: Text {
      wanted.count_of(other) + extra.count_of(other)
        == found[..done].count_of(other) + missing.count_of(other)
    }

    invariant every other: Text { extra.count_of(other) == 0 or missing.count_of(other) == 0 }

    if missing.find(placeholder) is some(at) { missing.remove(at) } else { extra.push(placeholder) }
  }

  Mismatch { missing, extra }
}
