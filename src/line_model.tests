// A slow model of when a line is finished, written from the rules in README.md. It tries every
// piece of a text against them, and calls nothing of the code's.
import ./markup { PlaceholderStyle }

fn partner_of(text: Str, open: Size) -> Size? {
  if text[open] != '{' { return none }
  for close in open..text.size {
    between = text.bytes[open..=close]
    if between.count(byte => byte == '{') == between.count(byte => byte == '}') { return close }
  }

  none
}

fn is_number(text: Str) -> Bool { text != "" and text.bytes.all(byte => byte.is_digit()) }

fn is_between(text: Str, open: Str, close: Str, barred: Str) -> Bool {
  inside = text.strip_prefix(open)?.strip_suffix(close) else return false
  inside != "" and not inside.bytes.any(byte => barred.has(byte))
}

// Flags, a width, a precision, a length and a letter.
fn is_format(text: Str) -> Bool {
  letter = text.bytes.last() else return false
  "sdiufx@ceEgGoX".has(letter) and ["", "h", "hh", "l", "ll", "L", "z"].any(length => {
    text[..text.size - 1].strip_suffix(length) is some(layout) and is_layout(layout)
  })
}

fn is_layout(text: Str) -> Bool {
  (start, precision) = text.cut('.')
  width = start.trim_start_chars(ascii_set("-+0#"))
  (width == "" or is_number(width)) and is_number(precision else "0")
}

fn is_bare_percent(text: Str) -> Bool { text.starts_with("%") and is_format(text[1..]) }

fn is_in_style(text: Str, style: PlaceholderStyle) -> Bool {
  match style {
    :braces => false
    :brackets => is_between(text, "[", "]", `[]{}`)
    :percent => is_bare_percent(text)
      or (text.starts_with("%")
        and cuts(text).any(at => at > 0 and is_format(text[at..]) and is_address(text[1..at])))
  }
}

fn is_address(text: Str) -> Bool {
  is_between(text, "(", ")", "()") or is_number(text.strip_suffix("$") else "")
}

fn cuts(text: Str) -> List<Int> {
  List.filled_by(text.size + 1, at => at).filter(at => text.is_boundary(at))
}

table escape(style: PlaceholderStyle) -> Str? {
  :braces   => none
  :percent  => "%%"
  :brackets => "[["
}

// Returns the placeholders of a text that has none in braces.
fn in_style(text: Str, style: PlaceholderStyle) -> List<Text> {
  if text == "" { return [] }
  if escape(style) is some(plain) and text.starts_with(plain) { return in_style(text[2..], style) }
  for to in cuts(text) {
    if is_in_style(text[..to], style) { return [copy text[..to]] + in_style(text[to..], style) }
  }

  in_style(text[cuts(text)[1]..], style)
}

data ModelBranching { text: Text, name: Text, kind: Text, branches: List<(Text, Text)> }

fn is_word(text: Str) -> Bool {
  text != "" and not text.bytes.any(byte => " \t\n,\{}".has(byte))
}

fn branches_of(text: Str) -> List<(Text, Text)>? {
  if text.trim() == "" { return [] }
  open = try text.find('{')
  close = try partner_of(text, open)
  [(copy text[..open].trim(), copy text[open + 1..close])] + try branches_of(text[close + 1..])
}

fn as_branching(text: Str) -> ModelBranching? {
  [name, kind, rest] =
    text[1..text.size - 1].split_n(',', 3).map(part => part.trim()) else return none
  if not is_word(name) or not ["plural", "selectordinal", "select"].has(kind) { return none }
  branches = try branches_of(rest)
  labels = branches.map(branch => branch.0)
  for label in labels {
    is_count = ["zero", "one", "two", "few", "many", "other"].has(label)
      or is_number(label.strip_prefix("=") else "")
    if not is_word(label) or not (is_count or kind == "select") { return none }
    if labels.count(each => each == label) > 1 { return none }
  }

  if labels.has("other") { ModelBranching { text, name, kind, branches } } else { none }
}

// Returns the placeholders that have to match exactly, and the branching ones.
fn as_written(text: Str, style: PlaceholderStyle) -> (List<Text>, List<ModelBranching>) {
  for open in 0..text.size {
    close = partner_of(text, open) else continue
    if as_branching(text[open..=close]) is some(branching) {
      (exact, branchings) = as_written(text[close + 1..], style)
      return (in_style(text[..open], style) + exact, [branching] + branchings)
    }

    var from = open, to = close + 1
    while text.get(from - 1) == '{' { from -= 1 }
    while text.get(to) == '}' { to += 1 }
    (exact, branchings) = as_written(text[to..], style)
    return (in_style(text[..from], style) + [copy text[from..to]] + exact, branchings)
  }

  (in_style(text, style), [])
}

pub fn model_placeholders(text: Str, style: PlaceholderStyle = :braces) -> List<Text> {
  all = as_written(text, style).0
  List.filled_by(all.size, at => {
    position = all[..=at].count(is_bare_percent)
    if is_bare_percent(all[at]) { "%{position}${all[at][1..]}" } else { all[at] }
  })
}

// Returns the braces that are left once every pair has been struck out.
pub fn model_strays(text: Str) -> Text {
  var braces = text.bytes.filter(byte => byte is '{' | '}').into_text() else panic("it's ASCII")
  while braces.contains(`{}`) { braces = braces.replace(`{}`, "") }
  braces
}

fn ModelBranching.words(self, label: Str) -> Text {
  branch = @branches.first_where(branch => branch.0 == label) else return @words("other")
  branch.1
}

fn ModelBranching.labels(self) -> List<Text> { @branches.map(branch => branch.0).sorted() }

// A # that's part of another placeholder doesn't show the number, but one in a select's branch
// does.
fn has_number(text: Str, style: PlaceholderStyle) -> Bool {
  (exact, branchings) = as_written(text, style)
  taken = exact + branchings.map(branching => branching.text)
  text.count("#") > taken.sum(placeholder => placeholder.count("#"))
    or branchings.any(branching => {
      branching.kind == "select" and branching.branches.any(branch => has_number(branch.1, style))
    })
}

fn are_partners(
  original: ModelBranching,
  translated: ModelBranching,
  style: PlaceholderStyle,
) -> Bool {
  fits_kind = if original.kind == "select" {
    original.labels() == translated.labels()
  } else {
    has_number(translated.words("other"), style) or not has_number(original.words("other"), style)
  }

  (original.name, original.kind) == (translated.name, translated.kind)
    and fits_kind
    and translated.branches.all(((label, words)) => {
      model_is_finished(original.words(label), words, style)
    })
}

// The sort is stable, so those with the same name and kind stay in order.
fn sorted_branchings(text: Str, style: PlaceholderStyle) -> List<ModelBranching> {
  as_written(text, style).1.sorted_by(branching => (branching.name[..], branching.kind[..]))
}

pub fn model_is_finished(original: Str, translated: Str, style: PlaceholderStyle) -> Bool {
  wanted = sorted_branchings(original, style)
  found = sorted_branchings(translated, style)
  (original.is_blank() or not translated.is_blank())
    and model_strays(translated).size <= model_strays(original).size
    and model_placeholders(original, style).sorted()
      == model_placeholders(translated, style).sorted()
    and wanted.size == found.size
    and List
      .filled_by(found.size, at => are_partners(wanted[at], found[at], style))
      .all(fits => fits)
}
