// Finds the parts of a line that the game reads, and a translation has to keep.

// Which placeholders a game has besides those in braces: none, those like %s, or those like [name].
pub type PlaceholderStyle = braces | percent | brackets

pub type Kind = plural | selectordinal | select

// Which branching placeholder of a line this is. `nth` counts those with its name and kind, from 1.
pub data Heading { name: Text, kind: Kind, nth: Size }

// The words of a branching placeholder, by label.
pub data Branches { words: Map<Text, Text> } where words.has("other")

pub fn Branches.words_for(self, label: Str) -> Str {
  // The rule for a finished line calls this too, so it needs a claim of its own.
  claim if @words.has(label) { result == @words[label] } else { result == @words["other"] }

  @words.get(label) else @words["other"]
}

// What a line has outside any branch. Each branch is read in its turn, as a line of its own.
pub data Markup {
  // Each of these has to survive exactly. A bare %s is listed with its position, as %1$s.
  placeholders: List<Text> = [],
  branchings: Map<Heading, Branches> = Map(),
  // Whether there's a # that isn't part of a placeholder.
  has_number_sign: Bool = false,
  // The braces that have no partner.
  strays: Text = "",
  // How many percent placeholders have neither a position nor a name.
  bare_count: Size = 0,
  // Whether the line itself gives any of them a position.
  gives_positions: Bool = false,
}

const special_signs = ascii_set("#%[")  // Only these can mean anything outside braces.
const digits = ascii_set("0123456789")
const flags = ascii_set("-+0#")
const lengths = ["hh", "h", "ll", "l", "L", "z"]  // The first that fits is taken.
const conversions = ascii_set("sdiufx@ceEgGoX")
const parentheses = ascii_set("()")
const brackets_and_braces = ascii_set(`[]{}`)
const separators = ascii_set(" \t\n\x0b\x0c\r,\{}")
const plural_labels = ["zero", "one", "two", "few", "many", "other"]

pub fn Markup.of(text: Str, style: PlaceholderStyle) -> Markup {
  // A branch is shorter than its line, so the branches within branches come to an end.
  claim result.has_branches_under(text.size)

  (pairs, strays) = pair_braces(text)
  var markup = Markup { strays }, done: Size = 0
  var counts = Map<(Text, Kind), Int>()
  for pair in pairs {
    markup.read_words(text[done..pair.from], style)
    done = pair.to
    if parse_branching(text[pair.from..pair.to]) is some(parsed) and parsed.label_slip() is none {
      edit nth = counts.get_or_insert((parsed.name, parsed.kind), 0)
      nth += 1
      heading = Heading { name: parsed.name, kind: parsed.kind, nth }
      markup.branchings[heading] = Branches { words: Map.of_pairs(parsed.branches) }
    } else {
      // It takes the braces on either side, so that {name} doesn't pass for {name}}.
      from = text[..pair.from].trim_end_chars(`{`).size
      markup.placeholders.push(text[from..text.bytes.skip(pair.to, `}`)])
    }
  }

  markup.read_words(text[done..], style)
  markup
}

pub spec fn Markup.has_branches_under(self, size: Int) -> Bool {
  every _, branches in @branchings {
    every _, words in branches.words { words.size < size }
  }
}

// Says whether a plural's branch has a # for its number. One in a select's branch will do, but one
// in a further plural is that plural's own.
pub fn shows_number(branch: Str, style: PlaceholderStyle) -> Bool {
  var pending: List<Text> = [branch]
  while pending.pop() is some(text) {
    markup = Markup.of(text, style)
    if markup.has_number_sign { return true }
    for heading, branches in markup.branchings {
      if heading.kind == :select { pending += branches.words.values() }
    }
  }

  false
}

// Returns %s for %1$s, and any other placeholder as it is.
pub fn without_position(placeholder: Str) -> Text {
  rest = placeholder.strip_prefix("%")?.trim_start_chars(digits).strip_prefix("$")
  if rest is some(format) { "%{format}" } else { placeholder }
}

data Span { from: Size, to: Size }

// Returns each pair of braces that's in no other pair, and the braces that have no partner.
fn pair_braces(text: Str) -> (List<Span>, Text) {
  var pairs = List<Span>(), unclosed = List<Size>(), strays = ""
  for at, byte in text.bytes {
    if byte == '{' {
      unclosed.push(at)
    } else if byte == '}' and unclosed.pop() is some(from) {
      while pairs.last() is some(inner) and inner.from > from { _ = pairs.pop() }
      pairs.push(Span { from, to: at + 1 })
    } else if byte == '}' {
      strays.push('}')
    }
  }

  (pairs, strays + `{`.repeat(unclosed.size))
}

// Something of the form {NAME, KIND, LABEL {words} …}, whose labels may still be wrong.
data Branching { name: Text, kind: Kind, branches: List<(Text, Text)> }

fn parse_branching(placeholder: Str) -> Branching? {
  claim if result is some(parsed) {
    every branch in parsed.branches { branch.1.size < placeholder.size }
  }

  inside = try placeholder.strip_prefix(`{`)?.strip_suffix(`}`)
  (name, some(after_name)) = inside.cut(',') else return none
  (kind_name, some(body)) = after_name.cut(',') else return none
  var branching = Branching {
    name: try one_word(name),
    kind: try Kind.from_name(kind_name.trim()),
    branches: [],
  }

  var done: Size = 0
  for pair in pair_braces(body).0 {
    label = try one_word(body[done..pair.from])
    branching.branches.push((label, body[pair.from + 1..pair.to - 1]))
    done = pair.to
  }

  if body[done..].trim().is_empty() { branching } else { none }
}

fn one_word(text: Str) -> Str? {
  word = text.trim()
  if word.is_empty() or word.bytes.find_in(separators) is not none { none } else { word }
}

pub type LabelSlip = unknown(Text) | repeated(Text) | no_other

// If only its labels keep a placeholder from being a branching one, says what's wrong with them.
pub fn find_label_slip(placeholder: Str) -> LabelSlip? {
  parse_branching(placeholder)?.label_slip()
}

fn Branching.label_slip(self) -> LabelSlip? {
  var seen = Set<Text>()
  for (label, _) in @branches {
    if @kind != :select and not is_plural_label(label) { return :unknown(label) }
    if not seen.add(label) { return :repeated(label) }
  }

  if seen.has("other") { none } else { :no_other }
}

fn is_plural_label(label: Str) -> Bool {
  number = label.strip_prefix("=") else return plural_labels.has(label)
  not number.is_empty() and number.trim_chars(digits).is_empty()
}

// Reads a stretch of the line that's outside the placeholders in braces.
fn Markup.read_words(edit self, words: Str, style: PlaceholderStyle) {
  var at: Size = 0
  while words.bytes[at..].find_in(special_signs) is some(skipped) {
    at += skipped
    if words[at] == '#' { @has_number_sign = true }
    size = match (style, words[at]) {
      (:percent, '%') | (:brackets, '[') if words.get(at + 1) == words[at] => 2  // It's an escape.
      (:percent, '%') => @read_percent(words[at..]) else 1
      (:brackets, '[') => @read_bracket(words[at..]) else 1
      else => 1
    }

    at += size
  }
}

// Each of these two adds the placeholder that the text starts with, if any, and returns its size.
fn Markup.read_percent(edit self, text: Str) -> Size? {
  after_digits = text.bytes.skip(1, digits)
  has_position = after_digits > 1 and text.get(after_digits) == '$'
  has_name = text.get(1) == '('
  var at: Size = 1
  if has_position { at = after_digits + 1 }
  if has_name { at = try enclosed_end(text, 2, ')', parentheses) }
  at = text.bytes.skip(text.bytes.skip(at, flags), digits)
  if text.get(at) == '.' and digits.has(try text.get(at + 1)) {
    at = text.bytes.skip(at + 1, digits)
  }

  if lengths.first_where(length => text[at..].starts_with(length)) is some(length) {
    at += length.size
  }

  if not conversions.has(try text.get(at)) { return none }

  written = text[..=at]
  if has_position { @gives_positions = true }
  if has_position or has_name {
    @placeholders.push(written)
  } else {
    @bare_count += 1
    @placeholders.push("%{@bare_count}${written[1..]}")
  }

  written.size
}

fn Markup.read_bracket(edit self, text: Str) -> Size? {
  end = try enclosed_end(text, 1, ']', brackets_and_braces)
  @placeholders.push(text[..end])
  end
}

// Returns the position after `close`, if one or more bytes that aren't barred lead up to it.
fn enclosed_end(text: Str, from: Size, close: u8, barred: AsciiSet) -> Size? {
  size = try text.bytes[from..].find_in(barred)
  if size > 0 and text[from + size] == close { from + size + 1 } else { none }
}
