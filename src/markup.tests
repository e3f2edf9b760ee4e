import ./line_model { model_placeholders }

fn placeholders(text: Str, style: PlaceholderStyle = :braces) -> List<Text> {
  Markup.of(text, style).placeholders
}

test "placeholders are found side by side, and after a stray brace" {
  expect placeholders(`{a}{b:N0} :-} {oops {{c}} {`) == [`{a}`, `{b:N0}`, `{{c}}`]
}

test "a percent placeholder may have each of its parts, and only bare ones are numbered" {
  expect placeholders("%s %3$i %(gold)-+0#5.2f%05u %(é é)x %@", :percent)
    == ["%1$s", "%3$i", "%(gold)-+0#5.2f", "%2$05u", "%(é é)x", "%3$@"]
  expect placeholders("%%s %%%d % d %.f %lk %S %()s %(a(b))s %$s %1$(a)s %", :percent) == ["%1$d"]
}

test "a bracket placeholder has something in it, and no bracket or brace" {
  expect placeholders(`[a b][é] [] [[c] [[[d]] [e[f] [g{] [`, :brackets)
    == ["[a b]", "[é]", "[d]", "[f]"]
}

test "a style isn't looked for inside a placeholder in braces, or across one" {
  expect placeholders(`{a:%d} %{b}s %d`, :percent) == [`{a:%d}`, `{b}`, "%1$d"]
  expect placeholders(`{a[0]} [b{c}d]`, :brackets) == [`{a[0]}`, `{c}`]
}

// Returns every text that's made of up to this many of the parts.
fn short_texts(parts: [Str], most: Size) -> List<Text> {
  var texts: List<Text> = [""]
  for _ in 0..most {
    texts = [""] + texts.flat_map(text => parts.map(part => text + part))
  }

  texts
}

test "every short text of braces and letters has the model's placeholders" {
  for text in short_texts([`{`, `}`, "é"], 9) {
    expect (text, placeholders(text)) == (text, model_placeholders(text))
  }
}

test "every short text of brackets has the model's placeholders" {
  for text in short_texts(["[", "]", `{`, `}`, "é"], 6) {
    expect (text, placeholders(text, :brackets)) == (text, model_placeholders(text, :brackets))
  }
}

test "every short text after a percent sign has the model's placeholders" {
  for rest in short_texts(["%", "0", "2", "$", "(", ")", "-", ".", "s"], 5) {
    text = "%{rest}"
    expect (text, placeholders(text, :percent)) == (text, model_placeholders(text, :percent))
  }
}

test "every length and every character after it has the model's placeholders, and their numbers" {
  start = each("%", "%2$", "%(n)", "%-#5.2")
  for length in short_texts(["h", "l", "L", "z", "j"], 3) {
    for last in u8(' ')..=u8('~') {
      text = "{start}{length}{Char(last)} %s"
      expect (text, placeholders(text, :percent)) == (text, model_placeholders(text, :percent))
    }
  }
}
