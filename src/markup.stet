// Finds the parts of a line that the game reads, and a translation has to keep.

// Which placeholders a game has besides those in braces: none, those like %s, or those like [name].
pub type Style = braces | percent | brackets

pub data Markup {
  // Each of these has to survive exactly. A bare %s is listed with its position, as %1$s.
  placeholders: List<Text> = [],
  // The braces that have no partner.
  strays: Text = "",
  // How many percent placeholders have neither a position nor a name.
  bare_count: Size = 0,
  // Whether the line itself gives any of them a position.
  gives_positions: Bool = false,
}

const digits = ascii_set("0123456789")
const flags = ascii_set("-+0#")
const conversions = ascii_set("sdiufx@")
const parentheses = ascii_set("()")
const brackets_and_braces = ascii_set(`[]{}`)

pub fn Markup.of(text: Str, style: Style) -> Markup {
  (pairs, strays) = pair_braces(text)
  var markup = Markup { strays }, done: Size = 0
  for pair in pairs {
    // A placeholder takes the braces on either side, so that {name} doesn't pass for {name}}.
    from = text[..pair.from].trim_end_chars(`{`).size
    markup.read_words(text[done..from], style)
    done = text.bytes.skip(pair.to, `}`)
    markup.placeholders.push(text[from..done])
  }

  markup.read_words(text[done..], style)
  markup
}

// Returns %s for %1$s, and any other placeholder as it is.
pub fn without_position(placeholder: Str) -> Text {
  rest = placeholder.strip_prefix("%")?.trim_start_chars(digits).strip_prefix("$")
  if rest is some(format) { "%{format}" } else { placeholder }
}

data Span { from: Size, to: Size }

// Returns each pair of braces that's in no other pair, and the braces that have no partner.
fn pair_braces(text: Str) -> (List<Span>, Text) {
  var pairs = List<Span>(), unclosed = List<Size>(), strays = ""
  for at, byte in text.bytes {
    if byte == '{' {
      unclosed.push(at)
    } else if byte == '}' and unclosed.pop() is some(from) {
      while pairs.last() is some(inner) and inner.from > from { _ = pairs.pop() }
      pairs.push(Span { from, to: at + 1 })
    } else if byte == '}' {
      strays.push('}')
    }
  }

  (pairs, strays + `{`.repeat(unclosed.size))
}

// Reads a stretch of the line that's outside the placeholders in braces.
fn Markup.read_words(edit self, words: Str, style: Style) {
  var at: Size = 0
  while at < words.size {
    size = match (style, words[at]) {
      (:percent, '%') | (:brackets, '[') if words.get(at + 1) == words[at] => 2  // It's an escape.
      (:percent, '%') => @read_percent(words[at..]) else 1
      (:brackets, '[') => @read_bracket(words[at..]) else 1
      else => 1
    }

    at += size
  }
}

// Each of these two adds the placeholder that the text starts with, if any, and returns its size.
fn Markup.read_percent(edit self, text: Str) -> Size? {
  after_digits = text.bytes.skip(1, digits)
  has_position = after_digits > 1 and text.get(after_digits) == '$'
  has_name = text.get(1) == '('
  var at: Size = 1
  if has_position { at = after_digits + 1 }
  if has_name { at = try enclosed_end(text, 2, ')', parentheses) }
  at = text.bytes.skip(text.bytes.skip(at, flags), digits)
  if text.get(at) == '.' and digits.has(try text.get(at + 1)) {
    at = text.bytes.skip(at + 1, digits)
  }

  if not conversions.has(try text.get(at)) { return none }

  written = text[..=at]
  if has_position { @gives_positions = true }
  if has_position or has_name {
    @placeholders.push(written)
  } else {
    @bare_count += 1
    @placeholders.push("%{@bare_count}${written[1..]}")
  }

  written.size
}

fn Markup.read_bracket(edit self, text: Str) -> Size? {
  end = try enclosed_end(text, 1, ']', brackets_and_braces)
  @placeholders.push(text[..end])
  end
}

// Returns the position after `close`, if one or more bytes that aren't barred lead up to it.
fn enclosed_end(text: Str, from: Size, close: u8, barred: AsciiSet) -> Size? {
  size = try text.bytes[from..].find_in(barred)
  if size > 0 and text[from + size] == close { from + size + 1 } else { none }
}
