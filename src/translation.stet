// A translator's file, and the rule for when one of its lines is finished.
import unicode
import ./json_file
import ./markup { Branches, Heading, Markup, PlaceholderStyle, shows_number, without_position }

// The translated text for each line's id. A null stands for a line that's still to do.
pub data Translation { texts: Map<Text, Text?> }

pub fn Translation.parse(bytes: [u8]) -> Translation {
  Translation { texts: json_file.decode<Map<Text, Text?>>(bytes) }
}

// A line that's left out reads as a blank one.
pub fn Translation.text_of(self, id: Str) -> Str {
  claim match @texts.get(id) {
    some(some(text)) => result == text
    else => result.is_empty()
  }

  if @texts.get(id) is some(some(text)) { text } else { "" }
}

// What keeps a line from being finished.
pub type Flaw = untranslated | placeholders(List<Mismatch>)

// What's wrong in one part of a line.
pub data Mismatch {
  // Such as "branch few of {n, plural, …}". It's empty for what's outside the branches.
  place: Text = "",
  is_blank: Bool = false,
  missing: List<Text> = [],
  extra: List<Text> = [],
  // The translation's partnerless braces, if there are more than the original's.
  strays: Text = "",
}

// A whole line or one of its branches, beside the part of the original that it translates.
data Passage { place: Text = "", original: Text, translated: Text, needs_number: Bool = false }

// The rule for a line, and for each of its branches at any depth. A branch is always shorter than
// its line, and saying so here shows that the recursion ends.
spec fn is_finished(original: Str, translated: Str, style: PlaceholderStyle) -> Bool {
  decreases translated.size

  wanted = Markup.of(original, style)
  found = Markup.of(translated, style)
  (is_blank(original) or not is_blank(translated))
    and keeps_markup(wanted, found)
    and keeps_labels(wanted, found)
    and every heading, branches in found.branchings {
      if wanted.branchings.get(heading) is some(originals) {
        every label, words in branches.words {
          words.size < translated.size
            and is_finished(originals.words_for(label), words, style)
            and keeps_number(heading, label, originals.words_for(label), words, style)
        }
      }
    }
}

spec fn keeps_markup(wanted: Markup, found: Markup) -> Bool {
  is_permutation(wanted.placeholders, found.placeholders)
    and (every heading: Heading {
      wanted.branchings.has(heading) == found.branchings.has(heading)
    })
    and found.strays.size <= wanted.strays.size
}

spec fn keeps_labels(wanted: Markup, found: Markup) -> Bool {
  every heading, branches in found.branchings {
    if heading.kind == :select and wanted.branchings.get(heading) is some(originals) {
      every label: Text { originals.words.has(label) == branches.words.has(label) }
    }
  }
}

spec fn keeps_number(
  heading: Heading,
  label: Str,
  original: Str,
  words: Str,
  style: PlaceholderStyle,
) -> Bool {
  if heading.kind != :select and label == "other" and shows_number(original, style) {
    shows_number(words, style)
  } else {
    true
  }
}

spec fn Passage.is_sound(self, style: PlaceholderStyle) -> Bool {
  is_finished(@original, @translated, style)
    and (not @needs_number or shows_number(@translated, style))
}

spec fn Passage.is_copy(self, style: PlaceholderStyle) -> Bool {
  @original == @translated and (not @needs_number or shows_number(@original, style))
}

// Returns none if the line is finished.
pub fn find_flaw(original: Str, translated: Str, style: PlaceholderStyle) -> Flaw? {
  claim (result is none) == is_finished(original, translated, style)

  // A line that's the same as its original is always finished.
  claim if original == translated { result is none }

  if is_left_blank(original, translated) { return :untranslated }

  // Branches wait in a list, since a file could nest them too deeply for recursion.
  var mismatches = List<Mismatch>(), pending: List<Passage> = [Passage { original, translated }]
  while pending.pop() is some(passage) {
    invariant is_finished(original, translated, style)
      == (mismatches.is_empty() and every waiting in pending { waiting.is_sound(style) })

    invariant if original == translated {
      mismatches.is_empty() and every waiting in pending { waiting.is_copy(style) }
    }

    wanted = Markup.of(passage.original, style)
    found = Markup.of(passage.translated, style)
    mismatch = passage.mismatch(wanted, found, style)
    if not mismatch.is_empty() { mismatches.push(mismatch) }
    mismatches += label_mismatches(passage.place, wanted, found)

    // The last to be added is the first to be taken. So the branches go in backward, for their
    // mismatches to be listed in the order that the translator wrote them.
    pending += pair_branches(passage.place, wanted, found, style).reversed()
  }

  if mismatches.is_empty() { none } else { :placeholders(mismatches) }
}

// Returns what's wrong with the passage, apart from what's in its branching placeholders.
fn Passage.mismatch(self, wanted: Markup, found: Markup, style: PlaceholderStyle) -> Mismatch {
  claim result.is_empty()
    == ((is_blank(@original) or not is_blank(@translated))
      and keeps_markup(wanted, found)
      and (not @needs_number or shows_number(@translated, style)))

  exact = compare_placeholders(wanted, found)
  var missing = exact.missing + without_partner(wanted, found)
  if @needs_number and not shows_number(@translated, style) { missing.push("#") }
  Mismatch {
    place: @place,
    is_blank: is_left_blank(@original, @translated),
    missing,
    extra: exact.extra + without_partner(found, wanted),
    strays: if found.strays.size > wanted.strays.size { found.strays } else { "" },
  }
}

fn without_partner(these: Markup, those: Markup) -> List<Text> {
  claim result.is_empty() == every heading, _ in these.branchings { those.branchings.has(heading) }

  these.branchings.keys().filter(heading => not those.branchings.has(heading)).map(describe)
}

// A select has to keep its labels. The other kinds needn't, since languages count differently.
fn label_mismatches(place: Str, wanted: Markup, found: Markup) -> List<Mismatch> {
  claim result.is_empty() == keeps_labels(wanted, found)

  var mismatches = List<Mismatch>()
  for heading, branches in found.branchings {
    originals = wanted.branchings.get(heading) else continue
    if heading.kind != :select { continue }
    mismatch = Mismatch {
      place: inside(place, describe(heading)),
      missing: labels_only_in(originals, branches),
      extra: labels_only_in(branches, originals),
    }

    if not mismatch.is_empty() { mismatches.push(mismatch) }
  }

  mismatches
}

fn labels_only_in(these: Branches, those: Branches) -> List<Text> {
  claim result.is_empty() == every label, _ in these.words { those.words.has(label) }

  these.words.keys().filter(label => not those.words.has(label)).map(label => "{label} \{…}")
}

// Sets each translated branch beside the original's with its label, or else the original's other.
fn pair_branches(
  place: Str,
  wanted: Markup,
  found: Markup,
  style: PlaceholderStyle,
) -> List<Passage> {
  claim (every passage in result { passage.is_sound(style) })
    == every heading, branches in found.branchings {
      if wanted.branchings.get(heading) is some(originals) {
        every label, words in branches.words {
          is_finished(originals.words_for(label), words, style)
            and keeps_number(heading, label, originals.words_for(label), words, style)
        }
      }
    }

  claim if identical(wanted, found) {
    every passage in result { passage.is_copy(style) }
  }

  var passages = List<Passage>()
  for heading, branches in found.branchings {
    originals = wanted.branchings.get(heading) else continue
    for label, translated in branches.words {
      original = originals.words_for(label)
      passages.push(Passage {
        place: inside(place, "branch {label} of {describe(heading)}"),
        original,
        translated,
        needs_number: heading.kind != :select
          and label == "other"
          and shows_number(original, style),
      })
    }
  }

  passages
}

fn describe(heading: Heading) -> Text {
  nth = if heading.nth > 1 { " no. {heading.nth}" } else { "" }
  "\{{heading.name}, {heading.kind.name}, …}{nth}"
}

fn inside(outer: Str, inner: Str) -> Text {
  if outer.is_empty() { inner } else { "{inner} in {outer}" }
}

fn Mismatch.is_empty(self) -> Bool {
  not @is_blank and @missing.is_empty() and @extra.is_empty() and @strays.is_empty()
}

fn is_left_blank(original: Str, translated: Str) -> Bool {
  is_blank(translated) and not is_blank(original)
}

fn is_blank(text: Str) -> Bool { unicode.trim_where(text, is_invisible).is_empty() }

fn is_invisible(char: Char) -> Bool {
  char.is_space() or unicode.is_default_ignorable(char) or unicode.category(char) is :control
}

// Losing one %s moves all those after it, which would hide the one to mend. So positions are left
// out of the answer, unless they're all that's wrong or one of the lines gives them.
fn compare_placeholders(wanted: Markup, found: Markup) -> Mismatch {
  claim (result.missing.is_empty() and result.extra.is_empty())
    == is_permutation(wanted.placeholders, found.placeholders)

  exact = compare(wanted.placeholders, found.placeholders)
  if exact.is_empty() or wanted.gives_positions or found.gives_positions { return exact }
  bare = compare(exact.missing.map(without_position), exact.extra.map(without_position))
  if bare.is_empty() { exact } else { bare }
}

// Order is ignored, since languages put their words in different orders.
fn compare(wanted: [Text], found: [Text]) -> Mismatch {
  claim (result.missing.is_empty() and result.extra.is_empty()) == is_permutation(wanted, found)

  var missing = copy wanted, extra = List<Text>()
  for done, placeholder in found {
    invariant every other: Text {
      wanted.count_of(other) + extra.count_of(other)
        == found[..done].count_of(other) + missing.count_of(other)
    }

    invariant every other: Text { extra.count_of(other) == 0 or missing.count_of(other) == 0 }

    if missing.find(placeholder) is some(at) { missing.remove(at) } else { extra.push(placeholder) }
  }

  Mismatch { missing, extra }
}
