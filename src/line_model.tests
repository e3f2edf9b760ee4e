// A slow model of when a line is finished, written from the rules in README.md. It tries every
// piece of a text against them, and calls nothing of the code's.
import ./markup { Style }

fn partner_of(text: Str, open: Size) -> Size? {
  if text[open] != '{' { return none }
  for close in open..text.size {
    between = text.bytes[open..=close]
    if between.count(byte => byte == '{') == between.count(byte => byte == '}') { return close }
  }

  none
}

fn is_number(text: Str) -> Bool { text != "" and text.bytes.all(byte => byte.is_digit()) }

fn is_between(text: Str, open: Str, close: Str, barred: Str) -> Bool {
  inside = text.strip_prefix(open)?.strip_suffix(close) else return false
  inside != "" and not inside.bytes.any(byte => barred.has(byte))
}

// Flags, a width, a precision and a letter.
fn is_format(text: Str) -> Bool {
  letter = text.bytes.last() else return false
  if not "sdiufx@".has(letter) { return false }
  (start, precision) = text[..text.size - 1].cut('.')
  width = start.trim_start_chars(ascii_set("-+0#"))
  (width == "" or is_number(width)) and is_number(precision else "0")
}

fn is_bare_percent(text: Str) -> Bool { text.starts_with("%") and is_format(text[1..]) }

fn is_in_style(text: Str, style: Style) -> Bool {
  match style {
    :braces => false
    :brackets => is_between(text, "[", "]", `[]{}`)
    :percent => is_bare_percent(text)
      or (text.starts_with("%")
        and cuts(text).any(at => at > 0 and is_format(text[at..]) and is_address(text[1..at])))
  }
}

fn is_address(text: Str) -> Bool {
  is_between(text, "(", ")", "()") or is_number(text.strip_suffix("$") else "")
}

fn cuts(text: Str) -> List<Int> {
  List.filled_by(text.size + 1, at => at).filter(at => text.is_boundary(at))
}

table escape(style: Style) -> Str? {
  :braces   => none
  :percent  => "%%"
  :brackets => "[["
}

// Returns the placeholders of a text that has none in braces.
fn in_style(text: Str, style: Style) -> List<Text> {
  if text == "" { return [] }
  if escape(style) is some(plain) and text.starts_with(plain) { return in_style(text[2..], style) }
  for to in cuts(text) {
    if is_in_style(text[..to], style) { return [copy text[..to]] + in_style(text[to..], style) }
  }

  in_style(text[cuts(text)[1]..], style)
}

fn as_written(text: Str, style: Style) -> List<Text> {
  for open in 0..text.size {
    close = partner_of(text, open) else continue
    var from = open, to = close + 1
    while text.get(from - 1) == '{' { from -= 1 }
    while text.get(to) == '}' { to += 1 }
    return in_style(text[..from], style) + [copy text[from..to]] + as_written(text[to..], style)
  }

  in_style(text, style)
}

pub fn model_placeholders(text: Str, style: Style = :braces) -> List<Text> {
  all = as_written(text, style)
  List.filled_by(all.size, at => {
    position = all[..=at].count(is_bare_percent)
    if is_bare_percent(all[at]) { "%{position}${all[at][1..]}" } else { all[at] }
  })
}

// Returns the braces that are left once every pair has been struck out.
pub fn model_strays(text: Str) -> Text {
  var braces = text.bytes.filter(byte => byte is '{' | '}').into_text() else panic("it's ASCII")
  while braces.contains(`{}`) { braces = braces.replace(`{}`, "") }
  braces
}

pub fn model_is_finished(original: Str, translated: Str, style: Style) -> Bool {
  (original.is_blank() or not translated.is_blank())
    and model_strays(translated).size <= model_strays(original).size
    and model_placeholders(original, style).sorted()
      == model_placeholders(translated, style).sorted()
}
